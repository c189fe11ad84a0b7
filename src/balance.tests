import ./samples { bay_of, blocks_text, cube, shelf }

// The blocks and the levels after a balance, as in "A2 B2 | C4 at [100, 325]".
fn outcome(layout: Layout) -> Text {
  shelves = balanced(layout).shelves
  if shelves == layout.shelves { return "no change" }
  "{blocks_text(shelves)} at {shelves.map(each => each.fitting.level)}"
}

test "a shelf rises to add a layer, unless a product on it would then run out" {
  (sales, expected) = each((48, "A2 B2 | C4 at [100, 325]"), (49, "no change"))
  rows = [cube("A", 14), cube("B", 8), cube("C", sales)]
  expect outcome(bay_of(rows, 700, [shelf(100, "A2 B2", 80), shelf(300, "C4", 80)])) == expected
}

test "a block narrows to save weight, and another widens to make up for a lost layer" {
  (limit, expected) = each((12, "A2 B1 | C4 at [100, 325]"), (11, "no change"))
  rows = [cube("A", 14), cube("B", 8), cube("C", 48)]
  expect outcome(bay_of(rows, 700, [shelf(100, "A2 B2", limit), shelf(300, "C3", 80)])) == expected
}

test "a product that runs out loses no package, even if it can't be cured" {
  rows = [cube("A", 14), cube("B", 8), cube("C", 1000)]
  expect outcome(bay_of(rows, 700, [shelf(100, "A2 B2"), shelf(300, "C3")]))
    == "A2 B2 | C4 at [100, 325]"
}

test "a product that runs out gives up a facing that a new layer has made spare" {
  rows = [cube("A", 24), cube("B", 1000)]
  expect outcome(bay_of(rows, 700, [shelf(100, "A2 B2"), shelf(300)])) == "A3 B1 |  at [100, 325]"
}

test "a member deal is cured first, or passed over if it can't be" {
  (sales, expected) = each((4, "A1 B2 C1 at [100]"), (8, "A2 B1 C1 at [100]"))
  rows = [cube("A", 8), cube("B", sales, lift: "25"), cube("C", 1)]
  expect outcome(bay_of(rows, 200, [shelf(100, "A1 B1 C1", 80)])) == expected
}

test "the shelves move as little as they can, downward at a tie, and by 100 mm at most" {
  (sales, expected) = each(
    (20, " | A4 |  at [100, 375, 600]"),
    (40, " | A4 |  at [100, 300, 625]"),
    (49, "no change"),
    (16, "no change"),
  )

  shelves: List<Shelf> = [shelf(100, "", 80), shelf(400, "A4", 80), shelf(600, "", 80)]
  expect outcome(bay_of([cube("A", sales)], 900, shelves)) == expected
}

test "only a product's lowest block gains" {
  rows = [cube("A", 12, max_stack: "1"), cube("B", 12, max_stack: "1")]
  expect outcome(bay_of(rows, 700, [shelf(100, "A1", 80), shelf(300, "A1", 80)]))
    == "A2 | A1 at [100, 300]"
  expect outcome(bay_of(rows, 700, [shelf(100, "A1 B3"), shelf(300, "A1")])) == "no change"
}

test "only a product's lowest block gives" {
  rows = [cube("A", 1, max_stack: "1"), cube("B", 8, max_stack: "1")]
  expect outcome(bay_of(rows, 700, [shelf(100, "A3 B1"), shelf(300, "A3")]))
    == "A2 B2 | A3 at [100, 300]"
  expect outcome(bay_of(rows, 700, [shelf(100, "A3"), shelf(300, "A3 B1")])) == "no change"
}

test "a higher block keeps what it holds, however much its product has to spare" {
  rows = [cube("A", 14), cube("C", 1)]
  expect outcome(bay_of(rows, 700, [shelf(100, "A2 C2"), shelf(300, "C3")]))
    == "A2 C2 | C4 at [100, 325]"
  expect outcome(bay_of(rows, 700, [shelf(100, "A2 C2"), shelf(300, "C4")])) == "no change"
}

test "a higher block is widened to make up for a lost layer" {
  rows = [cube("A", 14), cube("B", 56)]
  expect outcome(bay_of(rows, 700, [shelf(100, "A2 B2", 80), shelf(300, "B3", 80)]))
    == "A2 B2 | B4 at [100, 325]"
}

test "the block that would last longest gives first" {
  rows = [cube("A", 12), cube("B", 4), cube("C", 1)]
  expect outcome(bay_of(rows, 200, [shelf(100, "A1 B3 C3", 80)], width: 700)) == "A3 B3 C1 at [100]"
}

test "the largest sales of the heaviest packages overflow nothing" {
  rows = List.filled_by(300, code => "{code},Gold,1,1,400,1000000,1,1000000,10000,365")
  shelves = List.filled_by(30, index => Shelf {
    ..shelf(25 + index * 300, "", 10_000),
    blocks: List.filled_by(10, place => Block { code: "{index * 10 + place}", facings: 1 }),
  })

  expect outcome(bay_of(rows, 10_000, shelves, width: 10_000)) == "no change"
}
