// Why a trade fits its shelf, and leaves its donors enough.
part of trades

import ../donors

// The donor would last even if all of its offer were taken.
spec fn is_affordable(offer: Offer) -> Bool {
  offer.per_facing > 0
    and 0 <= offer.taken <= offer.spare
    and lasts(offer.donor, offer.stock - offer.spare * offer.per_facing)
}

// An offer is affordable, and true to its block.
spec fn is_sound(layout: Layout, shelf: Int, offer: Offer) -> Bool {
  blocks_on(layout, shelf).get(offer.place) is some(block)
    and block.code == offer.donor.code
    and layout.catalog.value.get(block.code) == offer.donor
    and offer.stock == (layout.stocks.get(block.code) else 0)
    and offer.per_facing == facing_on(layout, shelf, offer.donor, block.backstop)
    and offer.spare < block.facings
    and is_affordable(offer)
}

spec fn are_sound(layout: Layout, shelf: Int, offers: [Offer]) -> Bool {
  (every offer in offers { is_sound(layout, shelf, offer) }) and every i in 0..offers.size {
    every j in 0..i {
      offers[j].place < offers[i].place and offers[j].donor.code != offers[i].donor.code
    }
  }
}

// The shelf's blocks have lost just what these offers gave.
spec fn is_narrowed(layout: Layout, shelf: Int, offers: [Offer], blocks: [Block]) -> Bool {
  own = blocks_on(layout, shelf)
  only_facings_differ(own, blocks)
    and width_on(layout, blocks) == width_on(layout, own) - width_given(offers)
    and grams_on(layout, shelf, blocks) == grams_on(layout, shelf, own) - grams_given(offers)
    and every code: Text {
      lost = stock_on(layout, shelf, own, code) - stock_on(layout, shelf, blocks, code)
      lost == 0 or any offer in offers {
        offer.donor.code == code and lost == offer.taken * offer.per_facing
      }
    }
}

spec fn backstop_of(blocks: [Block], code: Str) -> Rows? {
  place = try blocks.find_where(block => block.code == code)
  blocks[place].backstop
}

// The packages that one more facing would give a product on this shelf.
spec fn next_facing(layout: Layout, shelf: Int, taker: Product) -> Int {
  facing_on(layout, shelf, taker, backstop_of(blocks_on(layout, shelf), taker.code))
}

spec fn is_room_after_gain(layout: Layout, taker: Product, shelf: Int, room: Room) -> Bool {
  layout.shelves.get(shelf) is some(own)
    and next_facing(layout, shelf, taker) > 0
    and taker.depth <= depth_of(layout, shelf)
    and taker.height <= height_of(layout, shelf)
    and room.width == layout.bay.width - width_on(layout, own.blocks) - taker.width
    and room.grams
      == own.fitting.max_kilograms * 1000
        - grams_on(layout, shelf, own.blocks)
        - next_facing(layout, shelf, taker) * taker.grams
}

spec fn has_gained(before: [Block], after: [Block], code: Str, place: Int) -> Bool {
  after.get(place) is some(block)
    and block.code == code
    and block.backstop == backstop_of(before, code)
    and if place < before.size {
      before[place].code == code
        and block.backstop == before[place].backstop
        and block.facings == before[place].facings + 1
        and after == before.with_item_at(place, block)
    } else {
      not fit.has_code(before, code) and block.facings == 1 and after == before + [block]
    }
}

// Changing one block's facings changes each total in proportion.
proof fn resize_one(
  layout: Layout,
  shelf: Int,
  blocks: [Block],
  place: Int,
  block: Block,
  product: Product,
  gain: Int,
) {
  require 0 <= place < blocks.size, layout.catalog.value.get(block.code) == product
  require block.code == blocks[place].code, block.facings == blocks[place].facings + gain
  require block.backstop == blocks[place].backstop

  spec after = blocks.with_item_at(place, block)
  claim width_on(layout, after) == width_on(layout, blocks) + gain * product.width
  claim grams_on(layout, shelf, after)
    == grams_on(layout, shelf, blocks)
      + gain * (facing_on(layout, shelf, product, block.backstop) * product.grams)
  claim every code: Text {
    stock_on(layout, shelf, after, code)
      == stock_on(layout, shelf, blocks, code)
        + if code == block.code {
          gain * facing_on(layout, shelf, product, block.backstop)
        } else {
          0
        }
  }
}

proof fn narrow_one(layout: Layout, shelf: Int, offers: [Offer], done: Int, blocks: [Block]) {
  require 0 <= done < offers.size,
    are_sound(layout, shelf, offers),
    is_narrowed(layout, shelf, offers[..done], blocks)

  spec offer = offers[done]

  require blocks[offer.place] == blocks_on(layout, shelf)[offer.place]

  spec block = Block { ..blocks[offer.place], facings: blocks[offer.place].facings - offer.taken }
  claim is_narrowed(layout, shelf, offers[..done + 1], blocks.with_item_at(offer.place, block))

  resize_one(layout, shelf, blocks, offer.place, block, offer.donor, -offer.taken)
}

proof fn gain_one(
  layout: Layout,
  shelf: Int,
  before: [Block],
  after: [Block],
  taker: Product,
  place: Int,
) {
  require has_gained(before, after, taker.code, place),
    layout.catalog.value.get(taker.code) == taker
  require only_facings_differ(blocks_on(layout, shelf), before)
  claim width_on(layout, after) == width_on(layout, before) + taker.width
  claim grams_on(layout, shelf, after)
    == grams_on(layout, shelf, before) + next_facing(layout, shelf, taker) * taker.grams
  claim every code: Text {
    stock_on(layout, shelf, after, code)
      == stock_on(layout, shelf, before, code)
        + if code == taker.code { next_facing(layout, shelf, taker) } else { 0 }
  }

  if place < before.size {
    resize_one(layout, shelf, before, place, after[place], taker, 1)
  }
}

proof fn donors_last(layout: Layout, shelf: Int, offers: [Offer], blocks: [Block]) {
  require are_sound(layout, shelf, offers), is_narrowed(layout, shelf, offers, blocks)
  claim every code, product in layout.catalog.value {
    lost = stock_on(layout, shelf, blocks_on(layout, shelf), code)
      - stock_on(layout, shelf, blocks, code)
    lost == 0
      or (lasts(product, (layout.stocks.get(code) else 0) - lost)
        and any offer in offers { offer.donor == product and offer.taken > 0 })
  }

  prove every offer in offers {
    offer.taken * offer.per_facing <= offer.spare * offer.per_facing
  }
}

// The other shelves fit as they did, so only the one that changed needs a look.
proof fn still_fits(layout: Layout, shelves: [Shelf], shelf: Int) {
  require 0 <= shelf < shelves.size, only_blocks_differ(layout.shelves, shelves, shelf)

  spec blocks = shelves[shelf].blocks

  require fit.has_no_repeats(blocks)
  require every block in blocks {
    fit.stands_in(layout.catalog.value, block, depth_of(layout, shelf), height_of(layout, shelf))
  }

  require width_on(layout, blocks) <= layout.bay.width
  require grams_on(layout, shelf, blocks) <= shelves[shelf].fitting.max_kilograms * 1000

  claim fit.fits(layout.catalog.value, layout.bay, shelves)
}

// A product's stock changes by just what changes on the one shelf.
proof fn one_shelf_changes(layout: Layout, shelves: [Shelf], shelf: Int) {
  require 0 <= shelf < shelves.size, only_blocks_differ(layout.shelves, shelves, shelf)
  claim every code: Text {
    fit.stock(layout.catalog.value, layout.bay, shelves, code) - (layout.stocks.get(code) else 0)
      == stock_on(layout, shelf, shelves[shelf].blocks, code)
        - stock_on(layout, shelf, blocks_on(layout, shelf), code)
  } by {
    lower_shelves_change(layout, shelves, shelf, shelves.size, code)
  }
}

proof fn lower_shelves_change(layout: Layout, shelves: [Shelf], shelf: Int, count: Int, code: Str) {
  require 0 <= shelf < shelves.size,
    0 <= count <= shelves.size,
    only_blocks_differ(layout.shelves, shelves, shelf)

  spec catalog = layout.catalog.value
  claim fit.stock_below(catalog, layout.bay, shelves, count, code)
      - fit.stock_below(catalog, layout.bay, layout.shelves, count, code)
    == if count <= shelf {
      0
    } else {
      stock_on(layout, shelf, shelves[shelf].blocks, code)
        - stock_on(layout, shelf, blocks_on(layout, shelf), code)
    }

  if count > 0 {
    lower_shelves_change(layout, shelves, shelf, count - 1, code)
  }
}
