// A suggested trade in words, for the merchandiser to read before she makes it.
import ./layout { Layout }
import ./picture { starred_name }
import ./products { Product }
import ./supply
import ./trades { Trade }

pub fn suggestion(layout: Layout, product: Product, found: Trade?) -> List<Text> {
  trade = found else return [
    "No shelf can make room for another facing of {product.name} without leaving something else short or taking a whole block off. Try moving a shelf, or choose a block to take off.",
  ]

  var sentences: List<Text> = [
    "Give {product.name} a facing on shelf {trade.spot.shelf + 1}: {effect(layout, trade, product)}.",
  ]
  if trade.gifts.is_empty() {
    sentences.push("There's room already, so nothing has to give.")
  }

  for gift in trade.gifts {
    sentences.push(
      "{starred_name(gift.donor)} gives up {gift.facings}: {effect(layout, trade, gift.donor)}."
    )
  }

  sentences
}

fn effect(layout: Layout, trade: Trade, product: Product) -> Text {
  before = supply.supply_in(layout, product).days_text()
  after = supply.supply_in(trade.after, product).days_text()
  "{before} → {after}, refill in {product.refill_days}d"
}
