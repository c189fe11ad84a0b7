// What it means for an arrangement to fit its bay. These terms are only for claims.
import ./arrangement { Bay, Block, Rows, Shelf, shelf_thickness }
import ./products { Catalog, Product }

pub spec fn clear_height(bay: Bay, shelves: [Shelf], index: Int) -> Int {
  if index < 0 or index >= shelves.size { return 0 }
  if index == shelves.size - 1 { return bay.height - shelves[index].fitting.level }
  shelves[index + 1].fitting.level - shelf_thickness - shelves[index].fitting.level
}

// The whole packages behind and above one facing, including itself.
pub spec fn per_facing(product: Product, backstop: Rows?, depth: Int, height: Int) -> Int {
  rows = depth / product.depth
  layers = height / product.height
  min(rows, backstop else rows) * min(layers, product.max_stack else layers)
}

// The whole packages in a full block, on a shelf of this depth and clear height.
pub spec fn packages_in(catalog: Catalog, block: Block, depth: Int, height: Int) -> Int {
  product = catalog.get(block.code) else return 0
  block.facings * per_facing(product, block.backstop, depth, height)
}

pub spec fn grams_in(catalog: Catalog, block: Block, depth: Int, height: Int) -> Int {
  product = catalog.get(block.code) else return 0
  packages_in(catalog, block, depth, height) * product.grams
}

pub spec fn width_of(catalog: Catalog, block: Block) -> Int {
  product = catalog.get(block.code) else return 0
  block.facings * product.width
}

pub spec fn stands_in(catalog: Catalog, block: Block, depth: Int, height: Int) -> Bool {
  catalog.get(block.code) is some(product) and product.depth <= depth and product.height <= height
}

pub spec fn shelf_fits(catalog: Catalog, bay: Bay, shelf: Shelf, height: Int) -> Bool {
  depth = shelf.fitting.depth
  shelf.fitting.level >= shelf_thickness
    and height > 0
    and (every block in shelf.blocks { stands_in(catalog, block, depth, height) })
    and shelf.blocks.sum(block => width_of(catalog, block)) <= bay.width
    and shelf.blocks.sum(block => grams_in(catalog, block, depth, height))
      <= shelf.fitting.max_kilograms * 1000
}

// A product may be on several shelves, but it stands together on each.
pub spec fn has_no_repeats(blocks: [Block]) -> Bool {
  every i in 0..blocks.size {
    every j in 0..i { blocks[i].code != blocks[j].code }
  }
}

pub spec fn fits(catalog: Catalog, bay: Bay, shelves: [Shelf]) -> Bool {
  shelves.size > 0 and every index in 0..shelves.size {
    shelf_fits(catalog, bay, shelves[index], clear_height(bay, shelves, index))
      and has_no_repeats(shelves[index].blocks)
  }
}

pub spec fn has_code(blocks: [Block], code: Str) -> Bool {
  any block in blocks { block.code == code }
}

pub spec fn is_placed(shelves: [Shelf], code: Str) -> Bool {
  any shelf in shelves { has_code(shelf.blocks, code) }
}

pub spec fn stock_in(catalog: Catalog, blocks: [Block], depth: Int, height: Int, code: Str) -> Int {
  blocks.sum(block => if block.code == code {
    packages_in(catalog, block, depth, height)
  } else {
    0
  })
}

// The packages of one product that the lowest `count` shelves hold when they're full.
pub spec fn stock_below(
  catalog: Catalog,
  bay: Bay,
  shelves: [Shelf],
  count: Int,
  code: Str,
) -> Int {
  if count <= 0 or count > shelves.size { return 0 }
  top = shelves[count - 1]
  stock_below(catalog, bay, shelves, count - 1, code)
    + stock_in(catalog, top.blocks, top.fitting.depth, clear_height(bay, shelves, count - 1), code)
}

pub spec fn stock(catalog: Catalog, bay: Bay, shelves: [Shelf], code: Str) -> Int {
  stock_below(catalog, bay, shelves, shelves.size, code)
}
