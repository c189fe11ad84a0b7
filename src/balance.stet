// Cures as many of a bay's shortages as it can, by resizing blocks and moving shelves.
//
// Each block has a quota of packages to hold. So whether a shelf can meet its quotas depends on
// nothing but its headroom, and curing a product raises just one quota.
part proofs/balance

import ./arrangement { Block, Fitting, Rows, Shelf, Spot, notch, only_facings_differ }
import ./capacity
import ./donors { Offer }
import ./fit
import ./layout { Layout }
import ./measures { Millimeters }
import ./moves { Move, least_moves, max_stretch }
import ./products { Product }
import ./room { Facing, Room }
import ./supply { lasts }
import ./terms { blocks_on, depth_of, height_of, is_same_bay, stock_on }

// The fewest packages that a block may hold. It's 0 or less if the product has enough elsewhere.
data Quota { product: Product, backstop: Rows?, must_hold: Int }

fn Quota.fewest_facings(self, per_facing: Int) -> Int {
  claim result * per_facing >= @must_hold

  max(@must_hold.ceil_div(per_facing), 1)
}

// A product that lasts until its refill still does, and one that runs out loses no package.
pub spec fn harms_nobody(before: Layout, after: Layout) -> Bool {
  every code, product in before.catalog.value {
    had = before.stocks.get(code) else 0
    has = after.stocks.get(code) else 0
    if lasts(product, had) { lasts(product, has) } else { has >= had }
  }
}

// A shelf is the same but for its level, which is within 100 mm in steps of 25.
spec fn is_nearby(before: Fitting, after: Fitting) -> Bool {
  rise = after.level - before.level
  after == Fitting { ..before, level: after.level } and -100 <= rise <= 100 and rise % 25 == 0
}

// Every shelf has the same blocks but for their facings, and is nearby. The bottom one stays.
pub spec fn keeps_places(before: Layout, after: Layout) -> Bool {
  is_same_bay(before, after)
    and after.shelves.size == before.shelves.size
    and every index, was in before.shelves {
      now = after.shelves[index]
      only_facings_differ(was.blocks, now.blocks)
        and is_nearby(was.fitting, now.fitting)
        and (index > 0 or now.fitting == was.fitting)
    }
}

// The layout is unchanged if nothing can be cured.
pub fn balanced(layout: Layout) -> Layout {
  claim harms_nobody(layout, result)
  claim keeps_places(layout, result)

  lowest = lowest_blocks(layout)
  var quotas = List.filled_by(layout.shelves.size, shelf => harmless_quotas(layout, lowest, shelf))
  shelf_moves = choose_cures(layout, lowest, edit quotas)

  moved = with_moves(layout.shelves, shelf_moves)
  var shelves = moved
  for index in 0..moved.size {
    invariant every done in 0..index {
      keeps_enough(
        layout,
        lowest,
        done,
        shelves[done].blocks,
        fit.clear_height(layout.bay, moved, done),
      )
    }

    headroom = arrangement.headroom(layout.bay, moved, index)
    shelves[index].blocks = resized(layout, index, quotas[index], headroom)
  }

  after = layout.rearranged(shelves) catch misfit { panic("the quotas can be met: {misfit}") }
  proof nobody_pays(layout, lowest, after)
  after
}

fn with_moves(shelves: [Shelf], shelf_moves: [Move]) -> List<Shelf> {
  require shelf_moves.size == shelves.size
  claim result.size == shelves.size and every index, was in shelves {
    is_nearby(was.fitting, result[index].fitting)
      and (shelf_moves[index] != 0 or result[index].fitting == was.fitting)
  }

  List.filled_by(shelves.size, index => {
    var shelf = shelves[index]
    shelf.fitting.level += shelf_moves[index] * notch
    shelf
  })
}

fn lowest_blocks(layout: Layout) -> Map<Text, Spot> {
  var lowest = Map<Text, Spot>()
  for index, shelf in reverse layout.shelves {
    for place, block in shelf.blocks { lowest[block.code] = Spot { shelf: index, place } }
  }

  lowest
}

fn packages_held(layout: Layout, shelf: Size, block: Block) -> Int {
  claim result == held_at(layout, shelf, block, height_of(layout, shelf))

  block.facings * layout.fill(shelf, block).packages()
}

// The quotas that cure nothing, and make nobody pay with a shortage. Each block keeps what it
// holds, except that a product's lowest block may give up what the product doesn't need.
fn harmless_quotas(layout: Layout, lowest: Map<Text, Spot>, shelf: Size) -> List<Quota> {
  require shelf < layout.shelves.size
  claim are_harmless(layout, lowest, shelf, result)

  var quotas = List<Quota>()
  for block in layout.shelves[shelf].blocks {
    product = layout.product(block)
    surplus = max(layout.stock(block.code) - supply.needed(product), 0)
    spare = if lowest[block.code].shelf == shelf { surplus } else { 0 }
    must_hold = packages_held(layout, shelf, block) - spare
    quotas.push(Quota { product, backstop: block.backstop, must_hold })
  }

  quotas
}

// Goes down the shortages, and raises the quota of each that can be cured along with those before
// it. Returns the least moves at which every shelf can meet its quotas.
fn choose_cures(
  layout: Layout,
  lowest: Map<Text, Spot>,
  edit quotas: List<List<Quota>>,
) -> List<Move> {
  claim result.size == layout.shelves.size and result[0] == 0
  claim quotas.size == (old quotas).size
    and every shelf in 0..quotas.size { are_raised((old quotas)[shelf], quotas[shelf]) }

  count = layout.shelves.size
  var stretches = List.filled_by(count, shelf => possible_stretches(layout, shelf, quotas[shelf]))
  var shelf_moves = List.filled<Move>(count, 0)
  for product in supply.shortages(layout) {
    Spot { shelf, place } = lowest[product.code]
    shortfall = supply.needed(product) - layout.stock(product.code)
    quotas[shelf][place].must_hold += shortfall
    previous = replace(edit stretches[shelf], possible_stretches(layout, shelf, quotas[shelf]))

    found = least_moves(count, (index, notches) => stretches[index][notches + max_stretch])
    if found is some(enough) {
      shelf_moves = enough
    } else {
      quotas[shelf][place].must_hold -= shortfall
      stretches[shelf] = previous
    }
  }

  shelf_moves
}

// Whether a shelf could meet its quotas, for each change of its headroom from `-max_stretch` up.
fn possible_stretches(layout: Layout, shelf: Size, quotas: [Quota]) -> List<Bool> {
  List.filled_by(2 * max_stretch + 1, index => {
    stretched = Millimeters.of(layout.headroom(shelf) + (index - max_stretch) * notch)
    stretched is some(headroom) and can_meet(layout, shelf, quotas, headroom)
  })
}

fn can_meet(layout: Layout, shelf: Size, quotas: [Quota], headroom: Millimeters) -> Bool {
  depth = layout.shelves[shelf].fitting.depth
  var room = Room.when_empty(layout, shelf)
  for quota in quotas {
    per_facing = capacity.fill(quota.product, quota.backstop, depth, headroom).packages()
    if per_facing == 0 { return false }

    // Stopping at the first excess keeps the sums within an Int, however large the quotas are.
    room = room.after_adding(Facing(quota.product, per_facing), quota.fewest_facings(per_facing))
    if room.is_exceeded() { return false }
  }

  true
}

// A shelf's blocks at its new headroom: widened to meet their quotas, and then narrowed to fit.
fn resized(layout: Layout, shelf: Size, quotas: [Quota], headroom: Millimeters) -> List<Block> {
  proved require shelf < layout.shelves.size and are_for(layout, blocks_on(layout, shelf), quotas)
  claim only_facings_differ(blocks_on(layout, shelf), result)
  claim every place, block in result {
    held_at(layout, shelf, block, headroom) >= quotas[place].must_hold
  }

  Shelf { fitting, blocks } = layout.shelves[shelf]
  var offers = List<Offer>(), room = Room.when_empty(layout, shelf), widened = List<Block>()
  for place, block in blocks {
    invariant offers.size == place and only_facings_differ(blocks[..place], widened)
    invariant every done in 0..place {
      can_spare(widened[done], offers[done], quotas[done], fitting.depth, headroom)
    }

    donor = quotas[place].product
    per_facing = capacity.fill(donor, block.backstop, fitting.depth, headroom).packages()
    prove per_facing == fit.per_facing(donor, block.backstop, fitting.depth, headroom)
    fewest = quotas[place].fewest_facings(per_facing)
    facings = max(block.facings, fewest)
    widened.push(Block { ..block, facings })
    room = room.after_adding(Facing(donor, per_facing), facings)

    stock = layout.stock(block.code) - packages_held(layout, shelf, block) + facings * per_facing
    offers.push(Offer { place, donor, stock, per_facing, spare: facings - fewest })
  }

  if not donors.collect(edit offers, room) { panic("the shelf can meet its quotas") }
  List.filled_by(blocks.size, place => {
    Block { ..widened[place], facings: widened[place].facings - offers[place].taken }
  })
}
