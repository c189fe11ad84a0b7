// What the screen shows, and what each key does.
import extra/term_ui as ui
import ./products { Catalog }

// This runs again after every key, so it changes the state only inside a handler.
pub fn show(catalog: Catalog) {
  ui.panel("Products", height: :fill, () => {
    for _, product in catalog { ui.label(product.name) }
  })

  if ui.is_pressed(:char('q'), help: "quit") { ui.quit() }
  ui.key_help()
}
