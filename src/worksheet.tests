import ./samples { shelf }

test "each change to the shelves is written down, with what was there" {
  (first, second) = (Spot { shelf: 0, place: 0 }, Spot { shelf: 0, place: 1 })
  var sheet = Worksheet([shelf(100, "B2 T1"), shelf(500)])
  sheet.take_off(first)
  sheet.resize(first, 3)
  sheet.thin(first, Fill { deep: 2, high: 1 })
  sheet.put_on(second, Block { code: "O", facings: 1 })
  sheet.remove_shelf(1)
  sheet.adjust_shelf(0, shelf(200).fitting)
  sheet.add_shelf(0, shelf(50).fitting)

  expect sheet.shelves == [shelf(50), shelf(200, "T3 O1")]
  expect sheet.steps == [
    :take_off(first, Block { code: "B", facings: 2 }),
    :resize(first, Block { code: "T", facings: 1 }, 3),
    :thin(first, Block { code: "T", facings: 3 }, Fill { deep: 2, high: 1 }),
    :put_on(second, Block { code: "O", facings: 1 }),
    :remove_shelf(1, shelf(500).fitting),
    :adjust_shelf(0, shelf(100).fitting, shelf(200).fitting),
    :add_shelf(0, shelf(50).fitting),
  ]
}
