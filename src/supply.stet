// How long a product's stock lasts. Sales are counted in ten-thousandths of a package, which is
// exact for sales with two decimal places and a lift in whole percent.
import ./fit
import ./layout { Layout }
import ./products { Product }

const parts_per_package = 10_000

// Whether this many packages last until the next refill, while the members' discount is on.
pub spec fn lasts(product: Product, stock: Int) -> Bool {
  hundredths_sold = product.daily_sales.units * product.refill_days
  stock * 100 * 100 >= hundredths_sold * 100 + hundredths_sold * (product.member_lift else 0)
}

// Whether this many packages last for a time in hundredths of a day, with the members' lift.
spec fn lasts_for(product: Product, stock: Int, hundredths: Int) -> Bool {
  percent = 100 + (product.member_lift else 0)
  stock * 100 * 100 * 100 >= product.daily_sales.units * percent * hundredths
}

fn parts_per_day(product: Product) -> Int {
  product.daily_sales.units * (100 + product.lift_percent())
}

// The fewest packages that last until the next refill.
pub fn needed(product: Product) -> Int {
  claim every stock: Int { (stock >= result) == lasts(product, stock) }

  (parts_per_day(product) * product.refill_days).ceil_div(parts_per_package)
}

// What's sold in a day with the members' lift, rounded up to a tenth.
pub fn daily_sales_text(product: Product) -> Text {
  tenths_text(parts_per_day(product).ceil_div(parts_per_package / 10))
}

pub table Band | mark: Str | meaning: Str {
  short        | "!"       | "runs out"
  tight        | "~"       | "tight"
  enough       | ""        | "enough"
  ample        | "+"       | "ample"
}

pub data Supply {
  // Days of supply in tenths, or none if the product doesn't sell.
  tenths: Int?,
  band: Band,
}

pub fn supply(product: Product, stock: Int) -> Supply {
  require stock >= 0
  claim (result.band is :short) == not lasts(product, stock)

  // The days never look as if they reach the refill when they don't, nor the other way round.
  claim (result.tenths is some(tenths) and tenths < product.refill_days * 10)
    == not lasts(product, stock)

  // The days are rounded down to a tenth.
  claim (result.tenths is none) == (product.daily_sales.units == 0)
  claim if result.tenths is some(tenths) {
    lasts_for(product, stock, tenths * 10) and not lasts_for(product, stock, (tenths + 1) * 10)
  }

  // The other colors change at a quarter past the refill, and at twice it.
  claim (result.band is :enough | :ample) == lasts_for(product, stock, product.refill_days * 125)
  claim (result.band is :ample) == lasts_for(product, stock, product.refill_days * 200)

  per_day = parts_per_day(product)
  if per_day == 0 { return Supply { tenths: none, band: :ample } }

  held = stock * parts_per_package
  sold = per_day * product.refill_days
  Supply {
    tenths: held * 10 / per_day,
    band: if held < sold {
      :short
    } else if held * 4 < sold * 5 {
      :tight
    } else if held < sold * 2 {
      :enough
    } else {
      :ample
    },
  }
}

pub fn supply_in(layout: Layout, product: Product) -> Supply {
  claim (result.band is :short) == not lasts(product, layout.stock(product.code))

  supply(product, layout.stock(product.code))
}

// The mark tells the bands apart on paper, and for those who can't tell the colors apart.
pub fn Supply.days_text(self) -> Text {
  if @tenths is some(tenths) { "{tenths_text(tenths)}d{@band.mark}" } else { "no sales" }
}

fn tenths_text(tenths: Int) -> Text { "{tenths / 10}.{tenths % 10}" }

// Whether the stock would have lasted without the members' discount, and doesn't with it.
pub fn is_short_from_lift(product: Product, stock: Int) -> Bool {
  claim result
    == (not lasts(product, stock)
      and stock * 100 >= product.daily_sales.units * product.refill_days)

  needed(Product { ..product, member_lift: none }) <= stock < needed(product)
}

spec fn runs_out(layout: Layout, code: Str) -> Bool {
  catalog = layout.catalog.value
  fit.is_placed(layout.shelves, code)
    and catalog.get(code) is some(product)
    and not lasts(product, fit.stock(catalog, layout.bay, layout.shelves, code))
}

// The placed products that run out before their refill. Members' deals come first, and within each
// group the one that runs out soonest.
pub fn shortages(layout: Layout) -> List<Product> {
  // It has every placed product that runs out, just once, and nothing else.
  claim every code, product in layout.catalog.value {
    if runs_out(layout, code) { result.has(product) }
  }

  claim every product in result {
    layout.catalog.value.get(product.code) == product and runs_out(layout, product.code)
  }

  claim every i in 0..result.size {
    every j in 0..i { result[i].code != result[j].code }
  }

  // No member deal is listed under an ordinary product.
  claim every i in 0..result.size {
    every j in 0..i {
      if (result[i].member_lift else 0) > 0 { (result[j].member_lift else 0) > 0 }
    }
  }

  var short = List<Product>()
  for code, stock in layout.stocks {
    invariant every each, product in layout.catalog.value {
      if not _rest.has(each) and runs_out(layout, each) { short.has(product) }
    }

    invariant every product in short { not _rest.has(product.code) }
    invariant every i in 0..short.size {
      every j in 0..i { short[i].code != short[j].code }
    }

    product = layout.catalog.value[code]
    if stock < needed(product) { short.push(product) }
  }

  short.sort_by(
    product => (
      not product.is_member_deal(),
      supply_in(layout, product).tenths else panic("what runs out has sales"),
    )
  )
  short
}
