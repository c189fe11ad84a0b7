import ./demo { demo_plan }
import ./plan { Plan }
import ./samples { Sketch, shelf }
import ./screen { Screen, clear_field, down, left, right, up }

fn sample(size: (Int, Int) = (80, 24)) -> Screen {
  Screen([shelf(100, "M2 O1 B1"), shelf(500, "B4 T1"), shelf(800)], size)
}

test "the screen counts the shortages, and explains the selected block" {
  screen = sample()
  expect screen.shows("2 running out (1 *deal) ")
  expect screen.shows("*Maize  2 wide × 2 deep × 1 high = 4  200×300×150 mm")
  expect screen.shows("1.3d!  3.0 a day with members' +50%, so 6 in 2 days. The lift empties it.")
}

test "the selected block's line gives the rows that it holds, and says if it has a backstop" {
  var screen = Screen([shelf(100, "B2/3 O1 M1/5"), shelf(500, "B1")])
  expect screen.shows("Beans  2 wide × 3 deep × 2 high = 12 (backstop), and 8 elsewhere  100×")
  screen.press(right)
  expect screen.shows("Oil  1 wide × 4 deep") and not screen.shows("backstop")
  screen.press(right)
  expect screen.shows("Maize  1 wide × 2 deep × 1 high = 2 (backstop at 5 deep)")
}

test "a long name doesn't push the backstop off that line" {
  catalog = samples.catalog_of(samples.products_file.replace("Beans", "B".repeat(each(35..45))))
  screen = Screen.of(Layout(catalog, samples.bay, [shelf(100, "B2/3")]))
  expect screen.shows("  2 wide × 3 deep × 2 high = 12 (backstop)")
}

test "the arrows go to the next block, or the one straight above or below" {
  var screen = sample()
  screen.press("{left}{down}{right}")
  expect screen.shows("Oil  1 wide")
  screen.press(up)
  expect screen.shows("Tea  1 wide")
  screen.press("{right}{down}{right}{right}")
  expect screen.shows("Beans  1 wide × 4 deep × 2 high = 8, and 32 elsewhere")
  screen.press("{up}{up}{up}")
  expect screen.shows("This shelf is empty, with 200 mm of headroom.")
}

test "products that aren't on any shelf are counted apart" {
  expect Screen([shelf(100, "O1")]).shows("Nothing runs out, 3 not placed")
}

test "the heading counts what runs out, and what isn't placed" (sketch: Sketch) {
  layout = sketch.layout()
  short = samples.running_out(layout)
  heading = Screen(layout.shelves, (120, 10)).text.lines()[0]
  deals = if short.has("M") { "1 *deal" } else { "0 *deals" }
  expect heading.starts_with(
    if short.is_empty() { "Nothing runs out" } else { "{short.size} running out ({deals})" }
  )

  unplaced = 4 - Set.of(layout.shelves.flat_map(each => each.blocks.map(block => block.code))).size
  expect if unplaced == 0 {
    not heading.contains("placed")
  } else {
    heading.contains(", {unplaced} not placed")
  }
}

test "the main keys fit on the last row" {
  expect sample().text.lines()[23]
    == "a add +/- facings u/d shelf t trades b balance c changes p print ? help q quit"
}

test "a wide screen lists the shortages" {
  expect sample((120, 30)).shows("Running out") and not sample().shows("Running out")
}

test "a screen of any size can be drawn" (columns: u8, rows: u8) {
  _ = sample((Int(columns), Int(rows)))
}

test "+ and - change a block by one facing, and z undoes them" {
  var screen = sample()
  screen.press("++-")
  expect screen.blocks() == "M3 O1 B1 | B4 T1 | " and screen.shows("2.0d~")
  screen.press("zzz")
  expect screen.blocks() == sample().blocks()
  screen.press("z")
  expect screen.shows("There's nothing to undo.")
}

test "a change that doesn't fit is refused with the reason, until the next key" {
  var screen = sample()
  screen.press("+++")
  expect screen.blocks() == "M4 O1 B1 | B4 T1 | "
    and screen.shows("Shelf 1 would need 200 mm more width.")
  screen.press(right)
  expect not screen.shows("would need")
  screen.press("-")
  expect screen.shows("That's its last facing.")
}

test "a block moves along its shelf or to the next, and stays selected" {
  var screen = sample()
  screen.press("HJLL\x1b[1;2C")
  expect screen.blocks() == "O1 B1 M2 | B4 T1 | "
  screen.press("K")
  expect screen.shows("Maize would be 25 mm too tall for shelf 2.")
  screen.press("hhK")
  expect screen.blocks() == "B1 M2 | O1 B4 T1 | " and screen.shows("Oil  1 wide")
}

test "a block that's taken off can be put down on another shelf" {
  var screen = sample()
  screen.press("v")
  expect screen.shows("Take a block off with x first.")
  screen.press("kxkv")
  expect screen.blocks() == "M2 O1 B1 | T1 | B4"
}

test "no keys leave the selection off the shelves, and undoing them all restores the start" (
  choices: List<u8>,
) {
  var screen = sample((50, 14))
  for choice in choices.first_items(60) {
    events = screen.session.active_events()
    screen.session.send_event(events[choice % events.size])
    screen.press("")
    expect screen.app.selected_block() is not none or screen.app.selected.place == 0
  }

  while not screen.app.past.is_empty() { screen.app.undo() }
  expect screen.app.layout.shelves == sample().app.layout.shelves
}

test "moving a shelf changes what's stacked under it, and stops at the packages" {
  var screen = Screen([shelf(100, "T1"), shelf(350)])
  expect screen.shows("5 deep × 2 high = 10")
  screen.press("kuj")
  expect screen.levels() == [100, 375] and screen.shows("5 deep × 3 high = 15")
  screen.press("k{"d".repeat(7)}")
  expect screen.levels() == [100, 225] and screen.shows("Tea would be 5 mm too tall for shelf 1.")
  screen.press("jdddd")
  expect screen.levels() == [25, 225] and screen.shows("Shelf 1 would be below the floor.")
}

test "raising a shelf stops before the one under it is overloaded" {
  var screen = Screen([shelf(100, "M3"), shelf(700)])
  screen.press("ku")
  expect screen.levels() == [100, 700] and screen.shows("Shelf 1 would carry 60.0 kg")
}

test "a new shelf goes halfway up, or above the tallest package" {
  var screen = Screen([shelf(100, "M1")])
  screen.press("n")
  expect screen.levels() == [100, 550] and screen.app.selected.shelf == 1
  screen.press("jn")
  expect screen.levels() == [100, 425, 550]
  screen.press("jn")
  expect screen.levels() == [100, 425, 550]
    and screen.shows("There would be no room above shelf 2.")
}

test "only an empty shelf can be removed, and not the last one" {
  var screen = Screen([shelf(100, "M1"), shelf(500)])
  screen.press("X")
  expect screen.shows("Take the products off this shelf first.")
  screen.press("kXxX")
  expect screen.levels() == [100] and screen.shows("A bay needs at least one shelf.")
}

// The keys that select these in the demo.
const to_jam = "kkllll"
const to_curry = "kkkkhhhl"

test "a backstop behind the demo's jam leaves the weight for more pilchards" {
  var screen = Screen.demo()
  screen.press(to_jam)
  expect screen.shows("jam 450 g  3 wide × 6 deep × 2 high = 36") and screen.shows("76.8 of 80 kg")
  screen.press("hhhh+")
  expect screen.shows("Shelf 3 would carry 82.4 kg") and screen.app.past.is_empty()
  screen.press("llll[")
  expect screen.shows("jam 450 g  3 wide × 5 deep × 2 high = 30 (backstop)")
  expect screen.shows("25.0d+") and screen.shows("73.8 of 80 kg")
  screen.press("hhhh+")
  expect screen.shows("Pilchards 400 g  4 wide") and screen.shows("4× 3.0d~")
  expect screen.shows("79.4 of 80 kg")

  // The row can't come back now that its weight has been used.
  screen.press("llll]")
  expect screen.shows("Shelf 3 would carry 82.4 kg") and screen.shows("= 30 (backstop)")
}

test "[ stops at one row, and one z takes back each" {
  var screen = Screen.demo()
  screen.press("{to_jam}[[[[[")
  expect screen.shows("3 wide × 1 deep × 2 high = 6 (backstop)")
  screen.press("[")
  expect screen.shows("That's its last row.") and screen.shows("= 6 (backstop)")
  screen.press("zzzzz")
  expect screen.app.plan_to_save() == Plan.from_json(demo_plan) and screen.app.past.is_empty()
}

test "] allows one more row, and takes the backstop out at the last" {
  var screen = Screen.demo()
  screen.press("{to_jam}[[]")
  expect screen.shows("5 deep × 2 high = 30 (backstop)")
  screen.press("]")
  expect screen.shows("6 deep × 2 high = 36") and not screen.shows("backstop")
  screen.press("]")
  expect screen.shows("It has no backstop")
  screen.press("z")
  expect screen.shows("5 deep × 2 high = 30 (backstop)")
}

test "a backstop stays when its block is put down or its shelf deepened, and a new block has none" {
  curry = "Curry powder 100 g  3 wide × 6 deep × 1 high = 18 (backstop)"
  var screen = Screen.demo()
  screen.press("{to_curry}[[[[[[")
  expect screen.shows(curry) and screen.shows(" 9.0d ")
  screen.press("xv")
  expect screen.shows(curry) and screen.shows(" 9.0d ")
  screen.press("e{clear_field}500\r")
  expect screen.shows(curry)
  screen.press("h")
  expect screen.shows("Braai salt 200 ml  3 wide × 9 deep")
  screen.press("lxacurry\r")
  expect screen.shows("Curry powder 100 g  1 wide × 14 deep") and not screen.shows("backstop")
}

test "[ and ] do nothing on an empty shelf" {
  var screen = Screen.of_plan(samples.catalog(), Plan(samples.bay))
  shown = screen.text
  screen.press(each("[", "]"))
  expect screen.text == shown and screen.app.past.is_empty()
}

test "a backstop keeps its rows on a shallower shelf, where [ and ] go by what the block holds" {
  (keys, expected) = each(("", " | B2/3"), ("J", "B2/3 | "), ("[", " | B2/1"), ("]", " | B2"))
  var shallow = shelf(500)
  shallow.fitting.depth = 200
  var screen = Screen([shelf(100, "B1"), shallow])
  screen.press("[+K{keys}")
  expect screen.blocks() == expected
}
