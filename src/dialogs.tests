import ./arrangement { Bay, Shelf }
import ./plan { Plan }
import ./samples { Sketch, shelf }
import ./screen { Screen, clear_field, down, escape, page_down, page_up, up }

test "a product is found by name, and placed to the right of the selection" {
  var screen = Screen([shelf(100, "M1 O1"), shelf(500)])
  screen.press("aTE\r")
  expect screen.blocks() == "M1 T1 O1 | " and screen.app.dialog is none
}

test "products that aren't placed are listed first" {
  var screen = Screen([shelf(100, "B1 M1"), shelf(500)])
  screen.press("ka{down}\r")
  expect screen.blocks() == "B1 M1 | T1"
}

test "a product that doesn't fit leaves the list open, with the reason" {
  var screen = Screen([shelf(100), shelf(300)])
  screen.press("amaize\r")
  expect screen.shows("Maize would be 125 mm too tall for shelf 1.")
    and screen.app.dialog is not none
  screen.press("q\r")
  screen.press(escape)
  expect screen.blocks() == " | " and screen.app.dialog is none and not screen.session.has_quit()
}

test "a shelf's depth and limit are set together, if what's on it still fits" {
  var screen = Screen([shelf(100, "M2"), shelf(500)])
  screen.press("e{clear_field}900\r")
  expect screen.shows("Shelf 1 would carry 60.0 kg")
  screen.press("\t{clear_field}0\r")
  expect screen.shows("The limit has to be 1 to 10000 kg.")
  screen.press("x\r")
  expect screen.shows("Type whole numbers.")
  screen.press("{clear_field}60\r")
  expect screen.app.dialog is none and screen.shows("60.0 of 60 kg") and screen.shows("6 deep")
}

test "a depth that's out of range leaves the box open, and nothing to undo" {
  var screen = Screen.demo()
  screen.press("e{clear_field}{each(0, 10001)}\r")
  expect screen.box_words().contains("The depth has to be 1 to 10000 mm.")
  screen.press(escape)
  screen.press("z")
  expect screen.shows("There's nothing to undo.")
}

test "? lists the keys" {
  var screen = Screen([shelf(100)])
  screen.press("?")
  for (_, meaning) in key_meanings { expect screen.shows(meaning) }
  expect screen.shows("[ ]") and screen.shows("close")
}

test "a trade says who gives what, and Enter makes it" {
  var screen = Screen([shelf(600, "M2 B4 O2")])
  screen.press("t")
  expect screen.shows("Give Maize a facing on shelf 1: 1.3d! → 2.0d~, refill in 2d.")
  expect screen.shows("Beans gives up 1: 6.4d+ → 4.8d, refill in 3d.")
  expect screen.shows("Oil gives up 1: 8.0d+ → 4.0d+, refill in 2d.")

  screen.press("\r")
  expect screen.blocks() == "M3 B3 O1" and screen.shows("Everything on the shelves lasts")
  screen.press(escape)
  screen.press("z")
  expect screen.blocks() == "M2 B4 O2"
}

test "the trades open at the selected product, and say when there's none" {
  var screen = Screen([shelf(600, "M2 B1 O1 T2")])
  screen.press("lt\r")
  expect screen.blocks() == "M2 B2 O1 T2"
  screen.press("{up}\r")
  expect screen.shows("another facing of Maize") and screen.blocks() == "M2 B2 O1 T2"
}

test "where there's no trade, it allows that a whole block could go" {
  // Tea has plenty on the lower shelf, so its one facing on the upper could go to the beans.
  var screen = Screen([shelf(100, "T6", 3), shelf(205), shelf(240, "T1 B1", 4), shelf(365, "", 1)])
  screen.press("t")
  expect screen.box_words().contains(
    "another facing of Beans without leaving something else short or taking a whole block off."
  )
}

test "the change list has what differs from last week, and not each key that was pressed" {
  var screen = Screen([shelf(100, "B2")])
  screen.press("+++-udc")
  expect screen.shows("1. Shelf 1, place 1: widen Beans [B] from 2 to 4.")
    and not screen.shows("2. ")
}

test "every step of the change list can be read in full on the screen" (
  first: Sketch,
  second: Sketch,
) {
  plan = Plan {
    bay: samples.bay,
    last_week: first.layout().shelves,
    this_week: second.layout().shelves,
  }

  var screen = Screen(plan.this_week)
  screen.app = App(samples.catalog(), plan)
  screen.press("c")
  for index, step in wording.change_list(screen.app.last_week, screen.app.layout) {
    screen.scroll_to(" {index + 1}. {step}")
  }
}

test "a new week starts only after y, and can be undone" {
  var screen = Screen([shelf(100, "B2")])
  screen.press("+w{escape}")
  expect screen.app.last_week.shelves == [shelf(100, "B2")]
  screen.press("wyc")
  expect screen.shows("Nothing has changed since last week.")
  screen.press(escape)
  screen.press("zc")
  expect screen.shows("widen Beans [B] from 2 to 3.")
}

test "a second Enter trades for the same product, though it has moved down the list" {
  var screen = Screen([shelf(900, "B1 T1")])
  screen.press("t\r")
  expect screen.blocks() == "B2 T1"
  screen.press("\r")
  expect screen.blocks() == "B3 T1"
}

// The toilet rolls need a facing from each of the spices, and `shorts` other products run out too.
fn spice_bay(spices: Int, shorts: Int, name: Str = "Robertsons spice refill box no.") -> Layout {
  var rows: List<Text> = ["T,Toilet rolls 18 pack,{40 * spices},250,150,2000,1,9,50,3"]
  var lower = Shelf {
    fitting: arrangement.standard_fitting(100),
    blocks: [Block { code: "T", facings: 1 }],
  }

  var upper = Shelf { fitting: arrangement.standard_fitting(450) }
  for n in 1..=spices {
    rows.push("D{n},{name} {n},40,100,50,50,1,0.1,,7")
    lower.blocks.push(Block { code: "D{n}", facings: 2 })
  }

  for n in 1..=shorts {
    rows.push("S{n},Short {n},100,100,50,50,1,20,,7")
    upper.blocks.push(Block { code: "S{n}", facings: 1 })
  }

  samples.bay_of(rows, 800, [lower, upper], 120 * spices)
}

const rolls_gain = "Give Toilet rolls 18 pack a facing on shelf 1: 0.2d! → 0.4d!, refill in 3d."

fn spice_gives(n: Int) -> Text {
  "Robertsons spice refill box no. {n} gives up 1: 180.0d+ → 90.0d+, refill in 7d."
}

fn shows_keys(screen: Screen) -> Bool {
  screen.box_words().ends_with("enter make this trade escape close")
}

// Pages through a trade, with its keys in view all the way.
fn read_on_to(edit screen: Screen, sentence: Str) {
  screen.scroll_to(sentence, page_down, page => {
    expect shows_keys(page) and page.shows("page down read on")
  })

  expect shows_keys(screen)
}

test "all seven donors of a long trade can be read by keys, and then Enter makes it" {
  var screen = Screen.of(spice_bay(7, 7), each((80, 24), (60, 16)))
  screen.press("t")
  read_on_to(edit screen, rolls_gain)
  for n in 1..=7 { read_on_to(edit screen, spice_gives(n)) }
  screen.press("\r")
  expect screen.blocks().starts_with("T2 D11 D21 D31 D41 D51 D61 D71 |")
}

test "each product's trade starts at its first line" {
  var screen = Screen.of(spice_bay(7, 7), each((80, 24), (60, 16)))
  screen.press("t")
  first = screen.text
  read_on_to(edit screen, spice_gives(7))
  screen.press(down)
  expect screen.box_words().contains("─ Give Short 1 a facing")
  screen.press(up)
  expect screen.text == first
  screen.press(escape)
  expect screen.app.dialog is none and screen.app.past.is_empty()
}

fn screen_size(columns: u8, rows: u8) -> (Int, Int) {
  (30 + Int(columns) * 13 % 70, 8 + Int(rows) * 7 % 30)
}

test "all of any trade can be read by keys, and the box says when there's more" (
  spices: u8,
  shorts: u8,
  name_words: u8,
  columns: u8,
  rows: u8,
) {
  (count, name) = (1 + Int(spices) * 7 % 30, "Spice{" box".repeat(Int(name_words) % 30)}")
  var screen =
    Screen.of(spice_bay(count, min(count, Int(shorts) % 12), name), screen_size(columns, rows))
  gifts = List.filled_by(count, n => "{name} {n + 1} gives up 1: 180.0d+ → 90.0d+, refill in 7d.")
  trade = "{rolls_gain}{gifts.join("")}".replace(" ", "")

  // Each page has to go on from the part that's been read, with no gap.
  var read_to = 0, turns = 0
  screen.press("t")
  first = screen.text
  loop {
    expect shows_keys(screen)
    below_list = screen.box_words().cut_text("─ ").1 else ""
    page = below_list.cut_text("enter make").0.cut_text("page ").0.replace(" ", "")
    while not trade.bytes[read_to..].starts_with(page) { read_to -= 1 }
    read_to += page.size
    expect screen.box_words().contains("page down read on") == (read_to < trade.size)
    if read_to == trade.size { break }

    expect screen.scroll(page_down)
    turns += 1
  }

  screen.press(page_up.repeat(turns))
  expect screen.text == first
}

test "every step of a refit or the change list can be reached by keys on any screen" (
  is_refit: Bool,
  columns: u8,
  rows: u8,
) {
  layout = spice_bay(7, 7)
  var plan = Plan { bay: layout.bay, last_week: layout.shelves, this_week: layout.shelves }
  if not is_refit {
    for edit each in plan.this_week { each.blocks.clear() }
  }

  // None of the 15 blocks is of a listed product, so a refit takes them all off.
  catalog = samples.catalog_of_rows([samples.cube("X", 1)])
  var screen = Screen.of_plan(catalog, plan, screen_size(columns, rows))
  screen.press("c")
  var starts = Set<Text>()
  loop {
    for row in screen.box_rows() { starts.add(row.cut(' ').0) }
    if not screen.scroll(down) { break }
  }

  expect every step in 1..=15 { starts.has("{step}.") }
  expect screen.box_words().cut_text("15. ").1?.contains("wide.") != false
}

test "the trade that follows Enter starts at its first line too" {
  layout = spice_bay(7, 7)
  var shelves = layout.shelves
  for edit block in shelves[0].blocks[1..] { block.facings = 3 }
  plan = Plan { bay: Bay { ..layout.bay, width: 1120 }, last_week: shelves, this_week: shelves }
  var screen = Screen.of_plan(layout.catalog, plan, (60, 12))
  screen.press("t{page_down}")
  expect screen.shows("page up go back")
  screen.press("\r")
  expect screen.box_words().contains("─ Give Toilet rolls") and screen.shows("page down read on")
}
