import ./samples { layout_of, shelf }

fn refusal(take shelves: List<Shelf>) -> Text {
  _ = Layout.new(samples.catalog(), samples.bay, shelves) catch e { return "{e}" }
  "fits"
}

test "only whole packages count, behind and above" {
  layout = layout_of([shelf(100), shelf(364), shelf(629)])
  tea = Block { code: "T", facings: 1 }
  expect layout.headroom(0) == 239 and layout.fill(0, tea) == Fill { deep: 5, high: 2 }
  expect layout.headroom(1) == 240 and layout.fill(1, tea) == Fill { deep: 5, high: 3 }
  expect layout.headroom(2) == 371 and layout.fill(2, tea) == Fill { deep: 5, high: 4 }
}

test "a product isn't stacked past its own limit" {
  layout = layout_of([shelf(100)])
  expect layout.fill(0, Block { code: "B", facings: 1 }) == Fill { deep: 4, high: 2 }
}

test "a shelf may be filled exactly to its width and its weight limit" {
  layout = layout_of([shelf(100, "B6 O4", max_kilograms: 40)])
  expect layout.free_width(0) == 0 and layout.full_grams(0) == 40_000
  expect refusal([shelf(100, "B6 O5")]) == "Shelf 1 would need 100 mm more width."
  expect refusal([shelf(100, "B6 O4", max_kilograms: 39)])
    == "Shelf 1 would carry 40.0 kg when full, and its limit is 39 kg."
}

test "more headroom can overload a shelf, by making room for another layer" {
  expect refusal([shelf(100, "M3"), shelf(724)]) == "fits"
  expect refusal([shelf(100, "M3"), shelf(725)])
    == "Shelf 1 would carry 60.0 kg when full, and its limit is 50 kg."
}

test "a package has to fit under the shelf above, and within the shelf's depth" {
  expect refusal([shelf(100, "O1"), shelf(375)]) == "fits"
  expect refusal([shelf(100, "O1"), shelf(374)]) == "Oil would be 1 mm too tall for shelf 1."
  expect refusal([shelf(751, "O1")]) == "Oil would be 1 mm too tall for shelf 1."

  var shallow = shelf(100, "O1")
  shallow.fitting.depth = 99
  expect refusal([shallow]) == "Oil would be 1 mm too deep for shelf 1."
}

test "shelves stay inside the bay, in order and apart" {
  expect refusal([]) == "A bay needs at least one shelf."
  expect refusal([shelf(24)]) == "Shelf 1 would be below the floor."
  expect refusal([shelf(100), shelf(1000)]) == "There would be no room above shelf 2."
  expect refusal([shelf(100), shelf(each(50, 100, 125))]) == "There would be no room above shelf 1."
}

test "a product is listed, and stands together on a shelf" {
  expect refusal([shelf(100, "X1")]) == "X isn't in the product file."
  expect refusal([shelf(100, "B1 T1 B1")]) == "Beans is already on shelf 1."
  expect refusal([shelf(100, "B1"), shelf(500, "B1")]) == "fits"
}

test "the largest numbers that a file can hold are refused without an overflow" {
  header = samples.products_file.lines()[0]
  catalog = samples.catalog_of("{header}\nL,Lead,1,1,1,1000000,,1,,1")
  var deepest = shelf(25, "L10000")
  deepest.fitting.depth = 10_000
  expect Layout.new(catalog, Bay { width: 10_000, height: 10_000 }, [deepest]) fails Misfit {
    reason: :too_heavy(_, _),
    ..,
  }
}

test "a product's stock is that of all its blocks" {
  layout = layout_of([shelf(100, "B3 T1"), shelf(500, "T2 B1"), shelf(625)])
  expect layout.stock("B") == 3 * 4 * 2 + 1 * 4 * 1
  expect layout.stock("T") == 1 * 5 * 4 + 2 * 5 * 1
  expect layout.stock("O") == 0
}

test "a backstop limits the stock and the weight of its own block" {
  layout = layout_of([shelf(100, "B3/1 O1"), shelf(500, "B1")])
  expect layout.stock("B") == 3 * 1 * 2 + 1 * 4 * 2 and layout.stock("O") == 4
  expect layout.full_grams(0) == 6 * 500 + 4 * 1000
  expect refusal([shelf(100, "B10/3", max_kilograms: 30)]) == "fits"
}

test "a backstop past the back of the shelf adds no row" {
  expect layout_of([shelf(100, "B1/{each(4, 5, 10_000)}")]).stock("B") == 4 * 2
}
