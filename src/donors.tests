import ./samples

test "a donor that already runs out gives last, but does give" {
  // Beans need 15 packages, and oil needs 2. Both are 100 mm wide.
  catalog = samples.catalog()
  var offers: List<Offer> = [
    Offer { place: 0, donor: catalog.value["B"], stock: 12, per_facing: 4, spare: 2 },
    Offer { place: 1, donor: catalog.value["O"], stock: 4, per_facing: 2, spare: 1 },
  ]

  facings = each(1..=3)
  expect collect(edit offers, Room { width: -facings * 100, grams: 0 })
  expect offers[0].taken == facings - 1 and offers[1].taken == 1
}
