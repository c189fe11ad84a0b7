// Runs the view with no terminal, for the tests of each screen.
import extra/term_ui as ui
import ./app { App }
import ./arrangement { Shelf }
import ./plan { Plan }
import ./samples
import ./view

pub const escape = "\x1b"
pub const up = "\x1b[A"
pub const down = "\x1b[B"
pub const right = "\x1b[C"
pub const left = "\x1b[D"

pub data Screen { app: App, session: ui.Session, text: Text = "" }

pub fn Screen.new(take shelves: List<Shelf>, size: (Int, Int) = (80, 24)) -> Screen {
  plan = Plan { bay: samples.bay, last_week: shelves, this_week: shelves }
  app = App(samples.catalog(), plan) catch e { panic("the sample shelves: {e}") }
  var screen = Screen { app, session: ui.Session.new(size) }
  screen.press("")
  screen
}

pub fn Screen.press(edit self, keys: Str) {
  @session.send_keys(keys)
  frame = @session.render((edit provider) => with ui.View = edit provider { view.show(edit @app) })
  @text = frame.text()
}

pub fn Screen.shows(self, text: Str) -> Bool { @text.contains(text) }

pub fn Screen.blocks(self) -> Text { samples.blocks_text(@app.layout.shelves) }

pub fn Screen.levels(self) -> List<Int> {
  @app.layout.shelves.map(shelf => Int(shelf.fitting.level))
}
