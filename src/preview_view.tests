import ./arrangement { Fitting, Shelf }
import ./balance_model { crowded_bay }
import ./demo { demo_plan }
import ./layout { Layout }
import ./plan { Plan }
import ./samples { bay_of, cube, shelf }
import ./screen { Screen, down, escape }

test "the demo's preview shows five cures, and what still runs out" {
  var screen = Screen.demo()
  screen.press("b")
  expected = """
    Cures 5 of 7 shortages, and moves no shelf.
    Products that change
    *Sunflower oil 2 L 2 → 3 facings 1.5d! → 2.2d~
    Brown vinegar 750 ml 2 → 1 facings 20.0d+ → 10.0d
    *Pilchards 400 g 3 → 4 facings 2.2d! → 3.0d~
    Apricot jam 450 g 3 → 2 facings 30.0d+ → 20.0d+
    *Rooibos tea 80 bags 1 → 2 facings 2.5d! → 5.1d
    Chicory coffee 750 g 2 → 3 facings 3.7d! → 5.6d
    Coffee creamer 750 g 3 → 1 facings 18.0d+ → 6.0d
    *Peanut butter 400 g 3 → 4 facings 3.5d! → 4.7d~
    Still running out
    *Maize meal 5 kg holds 6, needs 8
    *Rice 2 kg holds 12, needs 13
    enter make this balance
    """

  expect screen.box_words().contains(expected.replace("\n", " "))
}

test "Escape leaves the plan alone, and no key can change it under the preview" {
  var screen = Screen.demo()
  screen.press("-b+-xuKzwyb")
  expect screen.shows("Cures") and screen.app.past.size == 1
  screen.press(escape)
  expect screen.app.dialog is none and screen.app.past.size == 1
  screen.press("z")
  expect screen.app.plan_to_save() == Plan.from_json(demo_plan)
}

test "a second balance of the demo cures nothing, and one z takes back the first" {
  var screen = Screen.demo()
  screen.press("b\r")
  expect screen.shows("2 running out") and screen.shows("The bay is balanced.")
  screen.press("b")
  expect screen.shows("Nothing can be cured.")
  screen.press("\rz")
  expect screen.app.plan_to_save() == Plan.from_json(demo_plan)
    and screen.text == Screen.demo().text
}

test "where there's nothing to cure it says why, and Enter leaves nothing to undo" {
  (rows, words) = each(
    (
      [cube("A", 14), cube("B", 8), cube("C", 49)],
      "Nothing can be cured. Still running out A holds 8, needs 14 escape close",
    ),
    (
      [cube("A", 8), cube("B", 8), cube("C", 49)],
      "Nothing runs out, so there's nothing to cure. escape close",
    ),
  )

  var screen = Screen.of(bay_of(rows, 700, [shelf(100, "A2 B2", 80), shelf(300, "C4", 80)]))
  screen.press("b")
  expect screen.box_words().contains(words)
  screen.press("\rz")
  expect screen.shows("There's nothing to undo.")
}

test "a product on several shelves shows each block, since its totals may not change" {
  // Curing A moves a layer from C's higher block to its lower one.
  rows = [cube("A", 24), cube("C", 16)]
  var screen = Screen.of(bay_of(rows, 500, [shelf(100, "A2 C2"), shelf(300, "C1")]))
  screen.press("b")
  expect screen.box_words()
    .contains("C 3 → 3 facings 1.0d~ → 1.0d~ its blocks, from the bottom up: 2 + 1 → 1 + 2")
}

test "b does nothing while a refit waits" {
  var screen = Screen([shelf(100, "O11"), shelf(500, "B1")])
  asked = screen.text
  screen.press("b\r")
  expect screen.text == asked and screen.app.dialog is none and screen.app.past.is_empty()
}

test "the largest figures can be read beside the longest names, and so can the names" {
  name = List.filled_by(150, index => "word{index}").join(each(" ", "", "茶"))
  rows: List<Text> = [
    "A,{name} first,1,1,1,1,,0.01,,1",
    "B,{name} second,1,1,1,1,,1000000,,1",
    "C,{name} third,1,1,1,1,,1000000,10000,365",
  ]

  deep = Shelf {
    ..shelf(100, "A18 B1 C1"),
    fitting: Fitting { level: 100, depth: 5000, max_kilograms: 10_000 },
  }

  var screen = Screen.of(bay_of(rows, 200, [deep]))
  screen.press("b")
  for words in [
    "18 → 17 facings 900000000.0d+ → 850000000.0d+",
    "first",
    "1 → 2 facings 0.5d! → 1.0d~",
    "second",
    "holds 500000, needs 36865000000",
    "third",
  ] {
    screen.scroll_to(words)
  }
}

test "the preview can be drawn on a screen of any size" (columns: u8, rows: u8) {
  var screen = Screen.demo((Int(columns), Int(rows)))
  screen.press("b{down}")
}

fn facings_of(layout: Layout, code: Str) -> List<Int> {
  blocks = layout.shelves.flat_map(each => each.blocks.filter(block => block.code == code))
  blocks.map(block => Int(block.facings))
}

// The rows that a preview should have had, going by the layouts before and after it was made.
fn rows_between(before: Layout, after: Layout) -> List<Text> {
  var rows = List<Text>()
  for index, was in before.shelves {
    (from, to) = (was.fitting.level, after.shelves[index].fitting.level)
    if from != to { rows.push("Shelf {index + 1} {from} → {to} mm") }
  }

  for code, stock in before.stocks {
    product = before.catalog.value[code]
    (from, to) = (facings_of(before, code), facings_of(after, code))
    days = [stock, after.stock(code)].map(held => supply.supply(product, held).days_text())
    if from != to or stock != after.stock(code) {
      rows.push("{starred_name(product)} {from.sum()} → {to.sum()} facings {days.join(" → ")}")
    }
  }

  for product in supply.shortages(after) {
    rows.push(
      "{starred_name(product)} holds {after.stock(product.code)}, needs {supply.needed(product)}"
    )
  }

  rows
}

test "Enter makes all that the preview showed, and nothing else" (seed: u32) {
  before = crowded_bay(seed)
  var screen = Screen.of(before, (80, 40))
  screen.press("b")
  expect screen.shows("Balance the bay")
  words = screen.box_words()
  (shown, _) = words.cut_text("escape close")
  screen.press("\r")

  after = screen.app.layout
  rows = rows_between(before, after)
  for row in rows { expect shown.contains(" {row} ") }
  expect shown.count(" mm ") + shown.count(" facings ") + shown.count(" holds ") == rows.size

  short = supply.shortages(before)
  cured = short.count(product => after.stock(product.code) >= supply.needed(product))
  expect if cured > 0 {
    shown.contains("Cures {cured} of {short.size} ")
  } else {
    after.shelves == before.shelves
  }

  expect screen.app.past.size == min(cured, 1)
}
