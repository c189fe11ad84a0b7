// Suggests who should give up space, so that a product can have one more facing.
import ./arrangement { Block, Spot }
import ./layout { Layout }
import ./products { Product }
import ./supply { lasts }

pub data Gift { donor: Product, facings: Int }

pub data Trade {
  // The block that gains the facing. It's a new one if the product wasn't on that shelf.
  spot: Spot,
  // This is empty if the shelf already has room.
  gifts: List<Gift>,
  after: Layout,
}

// Whichever product loses packages still has enough to last until its refill.
spec fn spares_donors(before: Layout, after: Layout) -> Bool {
  every code, product in before.catalog.value {
    left = after.stocks.get(code) else 0
    left >= (before.stocks.get(code) else 0) or lasts(product, left)
  }
}

// Tries the shelves that the product is on, and then the nearest others.
pub fn suggest(layout: Layout, product: Product) -> Trade? {
  claim if result is some(trade) { spares_donors(layout, trade.after) }
  claim if result is some(trade) { trade.after.stock(product.code) > layout.stock(product.code) }
  claim if result is some(trade) {
    identical(trade.after.catalog, layout.catalog) and trade.after.bay == layout.bay
  }

  for shelf in shelves_by_distance(layout, product) {
    trade = propose(layout, product, shelf) else continue
    if not is_fair(layout, trade.after, product) { panic("a trade takes only what can be spared") }
    return trade
  }

  none
}

fn is_fair(before: Layout, after: Layout, taker: Product) -> Bool {
  claim result
    == (spares_donors(before, after) and after.stock(taker.code) > before.stock(taker.code))

  for code, product in before.catalog.value {
    left = after.stock(code)
    if left < before.stock(code) and left < supply.needed(product) { return false }
  }

  after.stock(taker.code) > before.stock(taker.code)
}

fn shelves_by_distance(layout: Layout, product: Product) -> List<Int> {
  all = List.filled_by(layout.shelves.size, shelf => Int(shelf))
  own = all.filter(shelf => layout.shelves[shelf].blocks.any(block => block.code == product.code))
  all.sorted_by(shelf => own.map(home => (home - shelf).abs()).min() else 0)
}

// The width and the weight of a full facing, or how much of each is still lacking.
data Room { width: Int, grams: Int }

fn Room.plus(self, facing: Room, count: Int) -> Room {
  Room { width: @width + count * facing.width, grams: @grams + count * facing.grams }
}

fn Room.is_lacking(self) -> Bool { @width > 0 or @grams > 0 }

// What a block could give up, and how much of that has been taken.
data Offer { place: Size, donor: Product, stock: Int, packages: Int, spare: Int, taken: Int = 0 }

fn Offer.facing(self) -> Room {
  Room { width: @donor.width, grams: @packages * @donor.grams }
}

// Orders the offers by how long the donor would last past its refill if it gave one more facing. At
// a tie, a member deal is the last to give. An offer that's used up comes below all the others.
fn Offer.comfort(self) -> (Int, Bool) {
  if @taken == @spare { return (-1, false) }

  tenths = supply.supply(@donor, @stock - (@taken + 1) * @packages).tenths else Int.max_value()
  (tenths - @donor.refill_days * 10, not @donor.is_member_deal())
}

// A donor keeps at least one facing, since dropping a product isn't the program's decision.
fn offers_on(layout: Layout, shelf: Size, taker: Product) -> List<Offer> {
  var offers = List<Offer>()
  for place, block in layout.shelves[shelf].blocks {
    donor = layout.product(block)
    stock = layout.stock(block.code)
    packages = layout.fill(shelf, donor).packages()
    spare = min(block.facings - 1, (stock - supply.needed(donor)) / packages)
    if block.code != taker.code and spare > 0 {
      offers.push(Offer { place, donor, stock, packages, spare })
    }
  }

  offers
}

// Takes facings from the offers until nothing is lacking. Returns false if they don't have enough.
fn collect(edit offers: List<Offer>, wanted: Room) -> Bool {
  var at_best = wanted
  for offer in offers { at_best = at_best.plus(offer.facing(), -offer.spare) }
  if at_best.is_lacking() { return false }

  var lacking = wanted
  while lacking.is_lacking() {
    best = offers.find_max_by(offer => offer.comfort()) else panic("the offers have enough")
    offers[best].taken += 1
    lacking = lacking.plus(offers[best].facing(), -1)
  }

  // A large facing that was taken late can make a small one that was taken earlier unnecessary.
  for edit offer in offers {
    while offer.taken > 0 and not lacking.plus(offer.facing(), 1).is_lacking() {
      offer.taken -= 1
      lacking = lacking.plus(offer.facing(), 1)
    }
  }

  true
}

fn propose(layout: Layout, taker: Product, shelf: Size) -> Trade? {
  packages = layout.fill(shelf, taker).packages()
  if packages == 0 { return none }

  free_grams = layout.shelves[shelf].fitting.max_kilograms * 1000 - layout.full_grams(shelf)
  wanted = Room {
    width: taker.width - layout.free_width(shelf),
    grams: packages * taker.grams - free_grams,
  }

  var offers = offers_on(layout, shelf, taker)
  if not collect(edit offers, wanted) { return none }

  var shelves = layout.shelves, gifts = List<Gift>()
  edit blocks = shelves[shelf].blocks
  for offer in offers.filter(offer => offer.taken > 0) {
    blocks[offer.place].facings -= offer.taken
    gifts.push(Gift { donor: offer.donor, facings: offer.taken })
  }

  place = blocks.find_where(block => block.code == taker.code) else blocks.size
  if place < blocks.size {
    blocks[place].facings += 1
  } else {
    blocks.push(Block { code: taker.code, facings: 1 })
  }

  after = layout.rearranged(shelves) catch misfit { panic("the gifts make enough room: {misfit}") }
  Trade { spot: Spot { shelf, place }, gifts, after }
}
