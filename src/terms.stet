// Terms for claims about a layout and its shelves.
import ./arrangement { Block, Rows }
import ./fit
import ./layout { Layout }
import ./products { Product }

pub spec fn is_same_bay(before: Layout, after: Layout) -> Bool {
  identical(after.catalog, before.catalog) and after.bay == before.bay
}

pub spec fn blocks_on(layout: Layout, shelf: Int) -> [Block] {
  found = layout.shelves.get(shelf) else return []
  found.blocks
}

pub spec fn height_of(layout: Layout, shelf: Int) -> Int {
  fit.clear_height(layout.bay, layout.shelves, shelf)
}

pub spec fn max_grams(layout: Layout, shelf: Int) -> Int {
  (layout.shelves.get(shelf)?.fitting.max_kilograms else 0) * 1000
}

pub spec fn depth_of(layout: Layout, shelf: Int) -> Int {
  layout.shelves.get(shelf)?.fitting.depth else 0
}

// What these blocks would hold, take up and weigh on one of the layout's shelves.
pub spec fn stock_on(layout: Layout, shelf: Int, blocks: [Block], code: Str) -> Int {
  fit.stock_in(
    layout.catalog.value,
    blocks,
    depth_of(layout, shelf),
    height_of(layout, shelf),
    code,
  )
}

pub spec fn width_on(layout: Layout, blocks: [Block]) -> Int {
  blocks.sum(block => fit.width_of(layout.catalog.value, block))
}

pub spec fn grams_on(layout: Layout, shelf: Int, blocks: [Block]) -> Int {
  blocks.sum(
    block => fit.grams_in(
      layout.catalog.value,
      block,
      depth_of(layout, shelf),
      height_of(layout, shelf),
    )
  )
}

pub spec fn facing_on(layout: Layout, shelf: Int, product: Product, backstop: Rows?) -> Int {
  fit.per_facing(product, backstop, depth_of(layout, shelf), height_of(layout, shelf))
}
