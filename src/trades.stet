// Suggests who should give up space, so that a product can have one more facing.
part proofs/trades

import ./arrangement { Bay, Block, Rows, Shelf, Spot, only_blocks_differ, only_facings_differ }
import ./fit
import ./layout { Layout }
import ./products { Catalog, Product }
import ./room { Facing, Room }
import ./supply { lasts }
import ./terms {
  blocks_on, depth_of, facing_on, grams_on, height_of, is_same_bay, stock_on, width_on,
}
import ./donors { Offer, grams_given, width_given }

pub data Gift { donor: Product, facings: Int }

pub data Trade {
  // The block that gains the facing. It's a new one if the product wasn't on that shelf.
  spot: Spot,
  // This is empty if the shelf already has room.
  gifts: List<Gift>,
  after: Layout,
}

// Whichever product loses packages still has enough to last until its refill.
spec fn spares_donors(before: Layout, after: Layout) -> Bool {
  every code, product in before.catalog.value {
    left = after.stocks.get(code) else 0
    left >= (before.stocks.get(code) else 0) or lasts(product, left)
  }
}

// Every block keeps its place and its backstop, and a new one has no backstop.
spec fn keeps_backstops(before: [Block], after: [Block]) -> Bool {
  after.size >= before.size
    and only_facings_differ(before, after[..before.size])
    and every place in before.size..after.size { after[place].backstop is none }
}

// The taker gains packages, and whichever product loses some is named as a donor. Nothing changes
// but the blocks of one shelf.
spec fn is_as_described(trade: Trade, before: Layout, taker: Product) -> Bool {
  after = trade.after
  is_same_bay(before, after)
    and only_blocks_differ(before.shelves, after.shelves, trade.spot.shelf)
    and keeps_backstops(blocks_on(before, trade.spot.shelf), blocks_on(after, trade.spot.shelf))
    and (after.stocks.get(taker.code) else 0) > (before.stocks.get(taker.code) else 0)
    and every code, product in before.catalog.value {
      (after.stocks.get(code) else 0) >= (before.stocks.get(code) else 0)
        or any gift in trade.gifts { gift.donor == product }
    }
}

// Tries the shelves that the product is on, and then the nearest others.
pub fn suggest(layout: Layout, product: Product) -> Trade? {
  require layout.catalog.value.get(product.code) == product
  claim if result is some(trade) { spares_donors(layout, trade.after) }
  claim if result is some(trade) { is_as_described(trade, layout, product) }

  for shelf in shelves_by_distance(layout, product) {
    if propose(layout, product, shelf) is some(trade) { return trade }
  }

  none
}

fn shelves_by_distance(layout: Layout, product: Product) -> List<Int> {
  all = List.filled_by(layout.shelves.size, shelf => Int(shelf))
  own = all.filter(shelf => layout.shelves[shelf].blocks.any(block => block.code == product.code))
  all.sorted_by(shelf => own.map(home => (home - shelf).abs()).min() else 0)
}

// A donor keeps at least one facing, since dropping a product isn't the program's decision.
fn offers_on(layout: Layout, shelf: Size, taker: Product) -> List<Offer> {
  require shelf < layout.shelves.size
  claim are_sound(layout, shelf, result)
  claim every offer in result { offer.taken == 0 and offer.donor.code != taker.code }

  var offers = List<Offer>()
  for place, block in layout.shelves[shelf].blocks {
    invariant are_sound(layout, shelf, offers)
    invariant every offer in offers { offer.place < place }

    donor = layout.product(block)
    stock = layout.stock(block.code)
    per_facing = layout.fill(shelf, block).packages()
    spare = min(block.facings - 1, (stock - supply.needed(donor)) / per_facing)
    if block.code != taker.code and spare > 0 {
      offers.push(Offer { place, donor, stock, per_facing, spare })
    }
  }

  offers
}

// The shelf's blocks once the donors have given what was taken.
fn narrowed(layout: Layout, shelf: Size, offers: [Offer]) -> List<Block> {
  proved require shelf < layout.shelves.size and are_sound(layout, shelf, offers)
  claim is_narrowed(layout, shelf, offers, result)

  var blocks = layout.shelves[shelf].blocks
  for done, offer in offers {
    // The offers so far have been taken, and the blocks of the others are untouched.
    invariant is_narrowed(layout, shelf, offers[..done], blocks)
    invariant every later in done..offers.size {
      blocks[offers[later].place] == layout.shelves[shelf].blocks[offers[later].place]
    }

    proof narrow_one(layout, shelf, offers, done, blocks)
    blocks[offer.place].facings -= offer.taken
  }

  blocks
}

// Widens the product's block, or starts one at the right. Returns its place.
fn add_facing(edit blocks: List<Block>, code: Str) -> Size {
  claim has_gained(old blocks, blocks, code, result)

  place = blocks.find_where(block => block.code == code) else blocks.size
  if place < blocks.size {
    blocks[place].facings += 1
  } else {
    blocks.push(Block { code, facings: 1 })
  }

  place
}

// The product's block among these, or else the one that it would start.
fn block_for(blocks: [Block], code: Str) -> Block {
  blocks.first_where(block => block.code == code) else Block { code, facings: 1 }
}

// The shelf's room with one more facing on it, or none if the product can't stand there at all.
fn room_after_gain(layout: Layout, taker: Product, shelf: Size) -> Room? {
  require shelf < layout.shelves.size
  proved require layout.catalog.value.get(taker.code) == taker
  claim (result is none) == (next_facing(layout, shelf, taker) == 0)
  claim if result is some(room) { is_room_after_gain(layout, taker, shelf, room) }

  per_facing = layout.fill(shelf, block_for(layout.shelves[shelf].blocks, taker.code)).packages()
  if per_facing == 0 { return none }

  Room.left_on(layout, shelf).after_adding(Facing(taker, per_facing), 1)
}

fn gifts_of(offers: [Offer]) -> List<Gift> {
  claim every offer in offers {
    offer.taken <= 0 or any gift in result { gift.donor == offer.donor }
  }

  var gifts = List<Gift>()
  for offer in offers {
    if offer.taken > 0 {
      gifts.push(Gift { donor: offer.donor, facings: offer.taken })
    }
  }

  gifts
}

fn propose(layout: Layout, taker: Product, shelf: Size) -> Trade? {
  require shelf < layout.shelves.size
  proved require layout.catalog.value.get(taker.code) == taker
  claim if result is some(trade) { spares_donors(layout, trade.after) }
  claim if result is some(trade) { is_as_described(trade, layout, taker) }

  room = try room_after_gain(layout, taker, shelf)
  var offers = offers_on(layout, shelf, taker)
  if not donors.collect(edit offers, room) { return none }

  var blocks = narrowed(layout, shelf, offers), shelves = layout.shelves
  spec given = blocks
  place = add_facing(edit blocks, taker.code)
  proof gain_one(layout, shelf, given, blocks, taker, place)
  shelves[shelf].blocks = blocks
  proof one_shelf_changes(layout, shelves, shelf)
  proof still_fits(layout, shelves, shelf)
  proof donors_last(layout, shelf, offers, given)

  // This shows that the panic is never reached.
  prove fit.fits(layout.catalog.value, layout.bay, shelves)
  after = layout.rearranged(shelves) catch misfit { panic("the gifts make enough room: {misfit}") }
  Trade { spot: Spot { shelf, place }, gifts: gifts_of(offers), after }
}
