// The boxes that open over the main screen.
import unicode
import extra/term_ui as ui
import extra/tui { Style }
import ./app { App, Notice, Search }
import ./arrangement { Block }
import ./layout { Layout }
import ./picture { band_style, starred_name }
import ./products { Product }
import ./supply

const dim = Style { dim: true }

pub fn show(edit app: App) {
  dialog = app.dialog else return
  match dialog {
    :add_product(search) => add_product(edit app, search)
  }
}

pub fn notice_text(notice: Notice) {
  match notice {
    :done(text) => ui.text(text, style: Style { color: :green })
    :refused(text) => ui.text(text, style: Style { color: :red, bold: true })
  }
}

// The last lines of a dialog: why its action was refused, if it was, and its keys.
fn footer(edit app: App) {
  if ui.is_pressed(:escape, help: "close") { app.dialog = none }
  if app.notice is some(notice) { notice_text(notice) }
  ui.key_help()
}

fn add_product(edit app: App, take search: Search) {
  ui.dialog("add", "Add a product to shelf {app.selected.shelf + 1}", width: :fixed(70), () => {
    is_chosen = ui.text_input("search", edit search.words, placeholder: "Type a name or a code")
    if ui.has_changed("words", search.words) { search.selected = 0 }

    found = matching_products(app.layout, search.words)
    search.selected = ui.list(
      "found",
      found.size,
      search.selected,
      takes_focus: false,
      height: :fixed(10),
      index => { product_row(app.layout, found[index]) },
    )

    app.dialog = :add_product(search)
    if is_chosen and found.get(search.selected) is some(product) {
      if app.place(Block { code: product.code, facings: 1 }) { app.dialog = none }
    }

    ui.label("Enter places the highlighted product.", style: dim)
    footer(edit app)
  })
}

// The products with every one of these words in their name or code. Those that aren't on a shelf
// yet come first.
fn matching_products(layout: Layout, words: Str) -> List<read Product> {
  wanted = unicode.lower(words)
  var found = List<read Product>()
  for code, product in layout.catalog.value {
    text = unicode.lower("{code} {product.name}")
    if wanted.words().all(word => text.contains(word)) { found.push(product) }
  }

  found.sort_by(product => layout.stock(product.code) > 0)
  found
}

fn product_row(layout: Layout, product: Product) {
  ui.row(gap: 1, () => {
    ui.label(starred_name(product), width: :fill)
    ui.label("{product.width}×{product.height}×{product.depth} mm", style: dim)
    if layout.stock(product.code) == 0 {
      ui.label("not placed", align: :right, width: :fixed(10))
    } else {
      cover = supply.supply_in(layout, product)
      ui.label(cover.days_text(), style: band_style(cover.band), align: :right, width: :fixed(10))
    }
  })
}
