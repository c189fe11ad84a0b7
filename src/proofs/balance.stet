// Why nobody pays for a balance with a shortage: every block meets its quota, and a product's
// quotas fall short of what it holds on one shelf at most, by no more than its surplus.
part of balance

spec fn surplus_of(layout: Layout, code: Str) -> Int {
  claim result >= 0

  product = layout.catalog.value.get(code) else return 0
  max((layout.stocks.get(code) else 0) - supply.needed(product), 0)
}

// The packages that a product may lose on this shelf.
spec fn may_lose(layout: Layout, lowest: Map<Text, Spot>, shelf: Int, code: Str) -> Int {
  if lowest.get(code) is some(spot) and spot.shelf == shelf { surplus_of(layout, code) } else { 0 }
}

// What a block would hold on one of the layout's shelves, at some headroom.
spec fn held_at(layout: Layout, shelf: Int, block: Block, headroom: Int) -> Int {
  fit.packages_in(layout.catalog.value, block, depth_of(layout, shelf), headroom)
}

spec fn must_keep(layout: Layout, lowest: Map<Text, Spot>, shelf: Int, block: Block) -> Int {
  held_at(layout, shelf, block, height_of(layout, shelf))
    - may_lose(layout, lowest, shelf, block.code)
}

spec fn are_for(layout: Layout, blocks: [Block], quotas: [Quota]) -> Bool {
  quotas.size == blocks.size and every place in 0..blocks.size {
    layout.catalog.value.get(blocks[place].code) == quotas[place].product
      and blocks[place].backstop == quotas[place].backstop
  }
}

spec fn are_harmless(layout: Layout, lowest: Map<Text, Spot>, shelf: Int, quotas: [Quota]) -> Bool {
  blocks = blocks_on(layout, shelf)
  are_for(layout, blocks, quotas) and every place in 0..blocks.size {
    quotas[place].must_hold >= must_keep(layout, lowest, shelf, blocks[place])
  }
}

spec fn are_raised(before: [Quota], after: [Quota]) -> Bool {
  after.size == before.size and every place in 0..before.size {
    after[place].product == before[place].product
      and after[place].backstop == before[place].backstop
      and after[place].must_hold >= before[place].must_hold
  }
}

// A block would meet its quota even if all of its offer were taken.
spec fn can_spare(block: Block, offer: Offer, quota: Quota, depth: Int, headroom: Int) -> Bool {
  offer.per_facing == fit.per_facing(quota.product, block.backstop, depth, headroom)
    and offer.per_facing > 0
    and (block.facings - offer.spare) * offer.per_facing >= quota.must_hold
}

// No product loses more than it may, if a shelf gets these blocks and this headroom.
spec fn keeps_enough(
  layout: Layout,
  lowest: Map<Text, Spot>,
  shelf: Int,
  blocks: [Block],
  headroom: Int,
) -> Bool {
  own = blocks_on(layout, shelf)
  only_facings_differ(own, blocks) and every place in 0..own.size {
    held_at(layout, shelf, blocks[place], headroom) >= must_keep(layout, lowest, shelf, own[place])
  }
}

// A product has one block on a shelf, so the first `count` blocks lose no more than that one may.
proof fn first_blocks_lose(
  layout: Layout,
  lowest: Map<Text, Spot>,
  shelf: Int,
  blocks: [Block],
  headroom: Int,
  count: Int,
  code: Str,
) {
  require 0 <= shelf < layout.shelves.size, 0 <= count <= blocks.size
  require keeps_enough(layout, lowest, shelf, blocks, headroom)

  spec own = blocks_on(layout, shelf)[..count]
  claim stock_on(layout, shelf, own, code)
      - fit.stock_in(layout.catalog.value, blocks[..count], depth_of(layout, shelf), headroom, code)
    <= if fit.has_code(own, code) { may_lose(layout, lowest, shelf, code) } else { 0 }

  if count > 0 {
    first_blocks_lose(layout, lowest, shelf, blocks, headroom, count - 1, code)
  }
}

spec fn all_keep_enough(layout: Layout, lowest: Map<Text, Spot>, shelves: [Shelf]) -> Bool {
  shelves.size == layout.shelves.size and every index in 0..shelves.size {
    shelves[index].fitting.depth == depth_of(layout, index)
      and keeps_enough(
        layout,
        lowest,
        index,
        shelves[index].blocks,
        fit.clear_height(layout.bay, shelves, index),
      )
  }
}

// A product loses packages on just one of the lowest `count` shelves.
proof fn lower_shelves_lose(
  layout: Layout,
  lowest: Map<Text, Spot>,
  shelves: [Shelf],
  count: Int,
  code: Str,
) {
  require 0 <= count <= shelves.size, all_keep_enough(layout, lowest, shelves)

  spec catalog = layout.catalog.value
  claim fit.stock_below(catalog, layout.bay, layout.shelves, count, code)
      - fit.stock_below(catalog, layout.bay, shelves, count, code)
    <= if lowest.get(code) is some(spot) and spot.shelf < count {
      surplus_of(layout, code)
    } else {
      0
    }

  if count > 0 {
    lower_shelves_lose(layout, lowest, shelves, count - 1, code)
    blocks = shelves[count - 1].blocks
    headroom = fit.clear_height(layout.bay, shelves, count - 1)
    first_blocks_lose(layout, lowest, count - 1, blocks, headroom, blocks.size, code)
  }
}

proof fn nobody_pays(layout: Layout, lowest: Map<Text, Spot>, after: Layout) {
  require is_same_bay(layout, after), all_keep_enough(layout, lowest, after.shelves)
  claim harms_nobody(layout, after)

  prove every code: Text {
    (layout.stocks.get(code) else 0) - (after.stocks.get(code) else 0) <= surplus_of(layout, code)
  } by {
    lower_shelves_lose(layout, lowest, after.shelves, after.shelves.size, code)
  }
}
