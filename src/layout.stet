// An arrangement that's known to fit. Every change to the shelves has to come through `Layout.new`.
import ./arrangement { Bay, Block, Shelf, Spot, shelf_thickness }
import ./capacity { Fill }
import ./fit
import ./measures { Millimeters, kilograms_text }
import ./products { Catalog, Product }

pub type Layout {
  pub readonly catalog: Frozen<Catalog>,
  pub readonly bay: Bay,
  pub readonly shelves: List<Shelf>,
  // The packages of each placed product, over all of its blocks.
  pub readonly stocks: Map<Text, Int>,
}
  // Every package fits whole, and no shelf is over its weight limit when it's full.
  claim fit.fits(@catalog.value, @bay, @shelves)
  claim every code: Text {
    (@stocks.get(code) else 0) == fit.stock(@catalog.value, @bay, @shelves, code)
  }
  claim every code: Text { @stocks.has(code) == fit.is_placed(@shelves, code) }

// Why an arrangement doesn't fit. It's always about one shelf, which counts from 0 at the bottom.
pub data Misfit { shelf: Size, reason: Reason }

pub type Reason =
  | missing
  | not_empty
  | below_floor
  | no_headroom
  | unlisted(code: Text)
  | repeated(name: Text)
  | too_tall(name: Text, excess: Int)
  | too_deep(name: Text, excess: Int)
  | too_wide(excess: Int)
  | too_heavy(grams: Int, max_kilograms: Int)

pub Misfit is Shown {
  fn text(self) -> Text {
    number = @shelf + 1
    match @reason {
      :missing => "A bay needs at least one shelf."
      :not_empty => "Take the products off this shelf first."
      :below_floor => "Shelf {number} would be below the floor."
      :no_headroom => "There would be no room above shelf {number}."
      :unlisted(code) => "{code} isn't in the product file."
      :repeated(name) => "{name} is already on shelf {number}."
      :too_tall(name, excess) => "{name} would be {excess} mm too tall for shelf {number}."
      :too_deep(name, excess) => "{name} would be {excess} mm too deep for shelf {number}."
      :too_wide(excess) => "Shelf {number} would need {excess} mm more width."
      :too_heavy(grams, limit) => "Shelf {number} would carry {kilograms_text(grams)} kg when full, and its limit is {limit} kg."
    }
  }
}

pub fn Layout.new(take catalog: Frozen<Catalog>, bay: Bay, take shelves: List<Shelf>) -> Layout {
  // Whatever fits is accepted as it is.
  claim succeeds == fit.fits(catalog.value, bay, shelves)
  claim if succeeds {
    identical(result.catalog, catalog) and result.bay == bay and result.shelves == shelves
  }

  if shelves.is_empty() { fail Misfit { shelf: 0, reason: :missing } }
  for index, shelf in shelves {
    headroom = arrangement.headroom(bay, shelves, index)
    if shelf_misfit(catalog.value, bay, shelf, headroom) is some(reason) {
      fail Misfit { shelf: index, reason }
    }
  }

  stocks = count_stocks(catalog.value, bay, shelves)
  Layout { catalog, bay, shelves, stocks }
}

fn shelf_misfit(catalog: Catalog, bay: Bay, shelf: Shelf, headroom: Int) -> Reason? {
  require headroom <= measures.max_millimeters
  claim (result is none)
    == (fit.shelf_fits(catalog, bay, shelf, headroom) and fit.has_no_repeats(shelf.blocks))

  if shelf.fitting.level < shelf_thickness { return :below_floor }
  if headroom <= 0 { return :no_headroom }

  var codes = Set<Text>()
  for block in shelf.blocks {
    product = catalog.get(block.code) else return :unlisted(block.code)
    if not codes.add(block.code) { return :repeated(product.name) }
    if product.height > headroom { return :too_tall(product.name, product.height - headroom) }
    if product.depth > shelf.fitting.depth {
      return :too_deep(product.name, product.depth - shelf.fitting.depth)
    }
  }

  // The width comes first, since only a shelf that fits across has a weight that fits in an Int.
  width = used_width(catalog, shelf)
  if width > bay.width { return :too_wide(width - bay.width) }

  grams = full_grams(catalog, shelf, headroom)
  fitting = shelf.fitting
  if grams > fitting.limit_grams() { :too_heavy(grams, fitting.max_kilograms) } else { none }
}

fn used_width(catalog: Catalog, shelf: Shelf) -> Int {
  claim result == shelf.blocks.sum(block => fit.width_of(catalog, block))

  var width = 0
  for block in shelf.blocks { width += block.facings * catalog[block.code].width }
  width
}

fn full_grams(catalog: Catalog, shelf: Shelf, headroom: Millimeters) -> Int {
  claim result
    == shelf.blocks.sum(block => fit.grams_in(catalog, block, shelf.fitting.depth, headroom))

  var grams = 0
  for block in shelf.blocks {
    product = catalog[block.code]
    fill = capacity.fill(product, block.backstop, shelf.fitting.depth, headroom)
    prove fill.packages() == fit.per_facing(product, block.backstop, shelf.fitting.depth, headroom)
    grams += block.facings * fill.packages() * product.grams
  }

  grams
}

fn count_stocks(catalog: Catalog, bay: Bay, shelves: [Shelf]) -> Map<Text, Int> {
  claim every code: Text {
    (result.get(code) else 0) == fit.stock(catalog, bay, shelves, code)
  }

  claim every code: Text { result.has(code) == fit.is_placed(shelves, code) }

  var stocks = Map<Text, Int>()
  for index, shelf in shelves {
    add_stocks(edit stocks, catalog, shelf, arrangement.headroom(bay, shelves, index))
  }

  stocks
}

fn add_stocks(edit stocks: Map<Text, Int>, catalog: Catalog, shelf: Shelf, headroom: Millimeters) {
  claim every code: Text {
    (stocks.get(code) else 0)
      == ((old stocks).get(code) else 0)
        + fit.stock_in(catalog, shelf.blocks, shelf.fitting.depth, headroom, code)
  }

  claim every code: Text {
    stocks.has(code) == ((old stocks).has(code) or fit.has_code(shelf.blocks, code))
  }

  for place, block in shelf.blocks {
    invariant every code: Text {
      (stocks.get(code) else 0)
        == ((old stocks).get(code) else 0)
          + fit.stock_in(catalog, shelf.blocks[..place], shelf.fitting.depth, headroom, code)
    }

    fill = capacity.fill(catalog[block.code], block.backstop, shelf.fitting.depth, headroom)
    stocks.get_or_insert(block.code, 0) += block.facings * fill.packages()
  }
}

// The same bay and products in another arrangement. Fails with a Misfit if that doesn't fit.
pub fn Layout.rearranged(self, take shelves: List<Shelf>) -> Layout {
  Layout.new(@catalog, @bay, shelves)
}

pub fn Layout.product(self, block: Block) -> read Product { @catalog.value[block.code] }

pub fn Layout.width(self, block: Block) -> Int { block.facings * @product(block).width }

// How far a block is from the left upright.
pub fn Layout.left_edge(self, spot: Spot) -> Int {
  @shelves[spot.shelf].blocks[..spot.place].sum(block => @width(block))
}

pub fn Layout.headroom(self, shelf: Size) -> Millimeters {
  arrangement.headroom(@bay, @shelves, shelf)
}

// What each facing of a block holds on this shelf, or would if it were put there.
pub fn Layout.fill(self, shelf: Size, block: Block) -> Fill {
  // It's never more rows than the backstop allows, and it's just what the stock and weight count.
  claim if block.backstop is some(allowed) { result.deep <= allowed }
  claim block.facings * result.deep * result.high == fit.packages_in(
    @catalog.value,
    block,
    @shelves[shelf].fitting.depth,
    fit.clear_height(@bay, @shelves, shelf),
  )

  capacity.fill(@product(block), block.backstop, @shelves[shelf].fitting.depth, @headroom(shelf))
}

pub fn Layout.free_width(self, shelf: Size) -> Int {
  @bay.width - used_width(@catalog.value, @shelves[shelf])
}

pub fn Layout.full_grams(self, shelf: Size) -> Int {
  full_grams(@catalog.value, @shelves[shelf], @headroom(shelf))
}

// How many packages of a product the bay holds just after a refill.
pub fn Layout.stock(self, code: Str) -> Int {
  claim result == fit.stock(@catalog.value, @bay, @shelves, code)

  @stocks.get(code) else 0
}
