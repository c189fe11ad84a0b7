// Cures as many of a bay's shortages as it can, by resizing blocks and moving shelves.
//
// Each block has a quota of packages to hold. So whether a shelf can meet its quotas depends on
// nothing but its headroom, and curing a product raises just one quota.
import ./arrangement { Block, Shelf, Spot, notch }
import ./capacity
import ./donors { Offer, Room }
import ./layout { Layout }
import ./measures { Millimeters }
import ./moves { Move, least_moves, max_stretch }
import ./products { Product }
import ./supply

// The fewest packages that a block may hold. It's 0 or less if the product has enough elsewhere.
data Quota { product: Product, packages: Int }

fn Quota.fewest_facings(self, per_facing: Int) -> Int { max(@packages.ceil_div(per_facing), 1) }

// The layout is unchanged if nothing can be cured.
pub fn balanced(layout: Layout) -> Layout {
  lowest = lowest_blocks(layout)
  var quotas = List.filled_by(layout.shelves.size, shelf => harmless_quotas(layout, lowest, shelf))
  shelf_moves = choose_cures(layout, lowest, edit quotas)

  var shelves = layout.shelves
  for index, move in shelf_moves { shelves[index].fitting.level += move * notch }
  for index in 0..shelves.size {
    headroom = arrangement.headroom(layout.bay, shelves, index)
    shelves[index].blocks = resized(layout, index, quotas[index], headroom)
  }

  layout.rearranged(shelves) catch misfit { panic("the shelves can meet their quotas: {misfit}") }
}

fn lowest_blocks(layout: Layout) -> Map<Text, Spot> {
  var lowest = Map<Text, Spot>()
  for index, shelf in reverse layout.shelves {
    for place, block in shelf.blocks { lowest[block.code] = Spot { shelf: index, place } }
  }

  lowest
}

fn packages_held(layout: Layout, shelf: Size, block: Block) -> Int {
  block.facings * layout.fill(shelf, layout.product(block)).packages()
}

// The quotas that cure nothing, and make nobody pay with a shortage. Each block keeps what it
// holds, except that a product's lowest block may give up what the product doesn't need.
fn harmless_quotas(layout: Layout, lowest: Map<Text, Spot>, shelf: Size) -> List<Quota> {
  var quotas = List<Quota>()
  for block in layout.shelves[shelf].blocks {
    product = layout.product(block)
    surplus = max(layout.stock(block.code) - supply.needed(product), 0)
    spare = if lowest[block.code].shelf == shelf { surplus } else { 0 }
    quotas.push(Quota { product, packages: packages_held(layout, shelf, block) - spare })
  }

  quotas
}

// Goes down the shortages, and raises the quota of each that can be cured along with those before
// it. Returns the least moves at which every shelf can meet its quotas.
fn choose_cures(
  layout: Layout,
  lowest: Map<Text, Spot>,
  edit quotas: List<List<Quota>>,
) -> List<Move> {
  count = layout.shelves.size
  var stretches = List.filled_by(count, shelf => possible_stretches(layout, shelf, quotas[shelf]))
  var shelf_moves = List.filled<Move>(count, 0)
  for product in supply.shortages(layout) {
    Spot { shelf, place } = lowest[product.code]
    shortfall = supply.needed(product) - layout.stock(product.code)
    quotas[shelf][place].packages += shortfall
    previous = replace(edit stretches[shelf], possible_stretches(layout, shelf, quotas[shelf]))

    found = least_moves(count, (index, notches) => stretches[index][notches + max_stretch])
    if found is some(enough) {
      shelf_moves = enough
    } else {
      quotas[shelf][place].packages -= shortfall
      stretches[shelf] = previous
    }
  }

  shelf_moves
}

// Whether a shelf could meet its quotas, for each change of its headroom from `-max_stretch` up.
fn possible_stretches(layout: Layout, shelf: Size, quotas: [Quota]) -> List<Bool> {
  List.filled_by(2 * max_stretch + 1, index => {
    stretched = Millimeters.of(layout.headroom(shelf) + (index - max_stretch) * notch)
    stretched is some(headroom) and can_meet(layout, shelf, quotas, headroom)
  })
}

// What a shelf lacks with nothing on it, which is less than nothing by all that it can take.
fn lacking_when_empty(layout: Layout, shelf: Size) -> Room {
  Room { width: -layout.bay.width, grams: -layout.shelves[shelf].fitting.max_kilograms * 1000 }
}

fn can_meet(layout: Layout, shelf: Size, quotas: [Quota], headroom: Millimeters) -> Bool {
  depth = layout.shelves[shelf].fitting.depth
  var lacking = lacking_when_empty(layout, shelf)
  for quota in quotas {
    packages = capacity.fill(quota.product, depth, headroom).packages()
    if packages == 0 { return false }

    // Stopping at the first excess keeps the sums within an Int, however large the quotas are.
    lacking = lacking.plus(Room.of_facing(quota.product, packages), quota.fewest_facings(packages))
    if lacking.is_lacking() { return false }
  }

  true
}

// A shelf's blocks at its new headroom: widened to meet their quotas, and then narrowed to fit.
fn resized(layout: Layout, shelf: Size, quotas: [Quota], headroom: Millimeters) -> List<Block> {
  Shelf { fitting, blocks } = layout.shelves[shelf]
  var offers = List<Offer>(), lacking = lacking_when_empty(layout, shelf), widened = List<Block>()
  for place, block in blocks {
    donor = quotas[place].product
    packages = capacity.fill(donor, fitting.depth, headroom).packages()
    fewest = quotas[place].fewest_facings(packages)
    facings = max(block.facings, fewest)
    widened.push(Block { ..block, facings })
    lacking = lacking.plus(Room.of_facing(donor, packages), facings)

    stock = layout.stock(block.code) - packages_held(layout, shelf, block) + facings * packages
    offers.push(Offer { place, donor, stock, packages, spare: facings - fewest })
  }

  if not donors.collect(edit offers, lacking) { panic("the shelf can meet its quotas") }
  for place, offer in offers { widened[place].facings -= offer.taken }
  widened
}
