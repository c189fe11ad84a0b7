// Runs the view with no terminal, for the tests of each screen.
import extra/term_ui as ui
import ./app { App }
import ./arrangement { Shelf }
import ./demo { demo_plan, demo_products }
import ./layout { Layout }
import ./plan { Plan }
import ./products { Catalog }
import ./samples
import ./view

pub const escape = "\x1b"
pub const clear_field = "\x15"
pub const up = "\x1b[A"
pub const down = "\x1b[B"
pub const right = "\x1b[C"
pub const left = "\x1b[D"
pub const page_up = "\x1b[5~"
pub const page_down = "\x1b[6~"

pub data Screen { app: App, session: ui.Session, text: Text = "" }

pub fn Screen.new(take shelves: List<Shelf>, size: (Int, Int) = (80, 24)) -> Screen {
  Screen.of_plan(
    samples.catalog(),
    Plan { bay: samples.bay, last_week: shelves, this_week: shelves },
    size,
  )
}

pub fn Screen.of(layout: Layout, size: (Int, Int) = (80, 24)) -> Screen {
  plan = Plan { bay: layout.bay, last_week: layout.shelves, this_week: layout.shelves }
  Screen.of_plan(layout.catalog, plan, size)
}

pub fn Screen.of_plan(catalog: Frozen<Catalog>, plan: Plan, size: (Int, Int) = (80, 24)) -> Screen {
  app = App(catalog, plan) catch e { panic("the sample shelves: {e}") }
  var screen = Screen { app, session: ui.Session.new(size) }
  screen.press("")
  screen
}

pub fn Screen.demo(size: (Int, Int) = (80, 24)) -> Screen {
  plan = Plan.from_json(demo_plan) catch e { panic("{e}") }
  Screen.of_plan(samples.catalog_of(demo_products.utf8_lossy()), plan, size)
}

pub fn Screen.press(edit self, keys: Str) {
  @session.send_keys(keys)
  frame = @session.render((edit provider) => with ui.View = edit provider { view.show(edit @app) })
  @text = frame.text()
}

pub fn Screen.shows(self, text: Str) -> Bool { @text.contains(text) }

// The words inside a dialog that's 76 columns wide, unwrapped and without the scroll bar.
pub fn Screen.dialog_words(self) -> Text {
  var text = ""
  for line in @text.lines() {
    for character in line.pad_end(80).char_list()[3..76] { text.push_char(character) }
    text.push(' ')
  }

  text.replace("┃", " ").words().list().join(" ")
}

pub fn Screen.blocks(self) -> Text { samples.blocks_text(@app.layout.shelves) }

pub fn Screen.levels(self) -> List<Int> {
  @app.layout.shelves.map(shelf => Int(shelf.fitting.level))
}
