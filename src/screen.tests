// Runs the view with no terminal, for the tests of each screen.
import extra/term_ui as ui
import extra/tui
import ./app { App }
import ./arrangement { Shelf }
import ./demo { demo_plan, demo_products }
import ./layout { Layout }
import ./plan { Plan }
import ./products { Catalog }
import ./samples
import ./view

pub const escape = "\x1b"
pub const clear_field = "\x15"
pub const up = "\x1b[A"
pub const down = "\x1b[B"
pub const right = "\x1b[C"
pub const left = "\x1b[D"
pub const page_up = "\x1b[5~"
pub const page_down = "\x1b[6~"

pub data Screen { app: App, session: ui.Session, text: Text = "" }

pub fn Screen.new(take shelves: List<Shelf>, size: (Int, Int) = (80, 24)) -> Screen {
  Screen.of_plan(
    samples.catalog(),
    Plan { bay: samples.bay, last_week: shelves, this_week: shelves },
    size,
  )
}

pub fn Screen.of(layout: Layout, size: (Int, Int) = (80, 24)) -> Screen {
  plan = Plan { bay: layout.bay, last_week: layout.shelves, this_week: layout.shelves }
  Screen.of_plan(layout.catalog, plan, size)
}

pub fn Screen.of_plan(catalog: Frozen<Catalog>, plan: Plan, size: (Int, Int) = (80, 24)) -> Screen {
  app = App(catalog, plan) catch e { panic("the sample shelves: {e}") }
  var screen = Screen { app, session: ui.Session.new(size) }
  screen.press("")
  screen
}

pub fn Screen.demo(size: (Int, Int) = (80, 24)) -> Screen {
  plan = Plan.from_json(demo_plan) catch e { panic("{e}") }
  Screen.of_plan(samples.catalog_of(demo_products.utf8_lossy()), plan, size)
}

pub fn Screen.press(edit self, keys: Str) {
  @session.send_keys(keys)
  frame = @session.render((edit provider) => with ui.View = edit provider { view.show(edit @app) })
  @text = frame.text()
}

pub fn Screen.shows(self, text: Str) -> Bool { @text.contains(text) }

// What's in each column of a line. A wide character leaves its second column empty.
fn columns_of(line: Str) -> List<Text> {
  var columns = List<Text>()
  for character in line.chars {
    columns.push("{character}")
    if tui.display_width("{character}") == 2 { columns.push("") }
  }

  columns
}

// The rows inside the box that's open, wherever it is, without any scroll bar.
pub fn Screen.box_rows(self) -> List<Text> {
  lines = @text.lines()
  top = lines.find_where(line => line.contains("╭ ")) else panic("no box is open")
  lid = columns_of(lines[top])
  start = lid.find_last_where(column => column == "╭") else panic("it has a corner")
  end = lid.find_where(column => column == "╮") else panic("and another")
  var rows = List<Text>()
  for line in lines[top + 1..] {
    columns = columns_of(line)
    if columns[start] == "╰" { break }
    rows.push(columns[start + 1..end].join("").replace("┃", "").trim())
  }

  rows
}

// The words inside the box that's open, unwrapped.
pub fn Screen.box_words(self) -> Text { @box_rows().join(" ").words().list().join(" ") }

// Presses a key, and returns whether that changed the screen.
pub fn Screen.scroll(edit self, key: Str) -> Bool {
  shown = @text
  @press(key)
  @text != shown
}

pub fn check_nothing(_screen: Screen) {}

// Scrolls until the box has these words, and fails the test if it never does. `on_the_way` checks
// each screen that doesn't have them yet.
pub fn Screen.scroll_to(
  edit self,
  words: Str,
  key: Str = down,
  on_the_way: fn(Screen) = check_nothing,
) {
  while not @box_words().contains(words) {
    on_the_way(self)
    expect @scroll(key)
  }
}

pub fn Screen.blocks(self) -> Text { samples.blocks_text(@app.layout.shelves) }

pub fn Screen.levels(self) -> List<Int> {
  @app.layout.shelves.map(shelf => Int(shelf.fitting.level))
}
