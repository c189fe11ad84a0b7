import ./samples { bay_of, cube, shelf }

fn changes_text(preview: Preview) -> List<Text> {
  preview.product_changes.map(change => {
    (was, now) = change.supplies
    "{change.product.code} {change.facings} {was.days_text()} {now.days_text()}"
  })
}

test "a product is listed if its stock changes, though its facings don't" {
  rows = [cube("A", 14), cube("B", 8), cube("C", 48)]
  preview = Preview(bay_of(rows, 700, [shelf(100, "A2 B2", 80), shelf(300, "C4", 80)]))
  expect preview.shelf_changes == [ShelfChange { shelf: 1, levels: (300, 325) }]
  expect changes_text(preview)
    == ["A ([2], [2]) 0.5d! 1.1d~", "B ([2], [2]) 1.0d~ 2.0d+", "C ([4], [4]) 1.3d 1.0d~"]
}

test "a product is listed if its facings change, though its stock doesn't" {
  rows = [cube("A", 14), cube("B", 8, max_stack: "1"), cube("C", 48)]
  preview = Preview(bay_of(rows, 700, [shelf(100, "A2 B2"), shelf(300, "C3")]))
  expect changes_text(preview) == ["A ([2], [2]) 0.5d! 1.1d~", "C ([3], [4]) 1.0d~ 1.0d~"]
}

test "a higher block's new layer is counted, even where that cures a product that was passed over" {
  // There's no room for A to gain on the bottom shelf, but curing B gives it a layer on the next.
  rows = [cube("A", 20), cube("B", 8)]
  preview = Preview(bay_of(rows, 700, [shelf(100, "A1", 2), shelf(225, "A3 B1"), shelf(425)]))
  expect changes_text(preview) == ["A ([1, 3], [1, 3]) 0.8d! 1.4d", "B ([1], [1]) 0.5d! 1.0d~"]
  expect preview.cured_count() == 2 and preview.still_short.is_empty()
}

test "what still runs out is in the order that it would have afterward" {
  rows = [cube("A", 8), cube("B", 40), cube("C", 21, max_stack: "1")]
  layout = bay_of(rows, 350, [shelf(100, "A1 B1 C1"), shelf(300)], width: 300)
  expect supply.shortages(layout).map(product => product.code) == ["B", "C", "A"]
  expect Preview(layout).still_short.map(product => product.code) == ["C", "B"]
}
