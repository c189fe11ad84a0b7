import ./samples { layout_of, shelf }

fn sample(code: Str) -> Product { samples.catalog().value[code] }

test "the members' lift raises what's needed, and part of a package counts as a whole one" {
  maize = sample("M")
  expect daily_sales_text(maize) == "3.0" and needed(maize) == 6
  expect needed(Product { ..maize, member_lift: none }) == 4
  expect needed(Product { ..maize, daily_sales: 2.01 }) == 7
}

test "selling the last package as the refill comes isn't running out" {
  expect supply(sample("T"), 27).days_text() == "6.7d!"
  expect supply(sample("T"), 28).days_text() == "7.0d~"
}

test "the bands change at the refill, a quarter past it and twice it" {
  bands = [0, 27, 28, 34, 35, 55, 56].map(stock => supply(sample("T"), stock).band.name)
  expect bands.join(" ") == "short short tight tight enough enough ample"
}

test "a product that doesn't sell never runs out" {
  unsold = Product { ..sample("M"), daily_sales: 0 }
  expect needed(unsold) == 0 and supply(unsold, 0) == Supply { tenths: none, band: :ample }
}

test "a shortage is put down to the lift only if ordinary sales are covered" {
  expect [3, 4, 5, 6].map(stock => is_short_from_lift(sample("M"), stock))
    == [false, true, true, false]
}

test "members' deals lead the shortages, then the soonest to run out" {
  layout = layout_of([shelf(100, "T1 O1 B1 M2"), shelf(500)])
  expect shortages(layout).map(product => product.name) == ["Maize", "Beans", "Tea"]
}

test "no product or stock overflows the arithmetic" (product: Product, stock: u32) {
  expect (supply(product, stock).band is :short) == (stock < needed(product))
}
