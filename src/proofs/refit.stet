// Why a refit keeps all that it can.
part of refit

// The width and the weight of one full facing of a block.
spec fn width_across(bare: Layout, block: Block) -> Int {
  claim result >= 0

  bare.catalog.value.get(block.code)?.width else 0
}

spec fn grams_across(bare: Layout, shelf: Int, block: Block) -> Int {
  product = bare.catalog.value.get(block.code) else return 0
  facing_on(bare, shelf, product, block.backstop) * product.grams
}

spec fn first_width(bare: Layout, blocks: [Block]) -> Int {
  blocks.sum(block => width_across(bare, block))
}

spec fn first_grams(bare: Layout, shelf: Int, blocks: [Block]) -> Int {
  blocks.sum(block => grams_across(bare, shelf, block))
}

spec fn other_width(bare: Layout, blocks: [Block]) -> Int {
  blocks.sum(block => (block.facings - 1) * width_across(bare, block))
}

spec fn other_grams(bare: Layout, shelf: Int, blocks: [Block]) -> Int {
  blocks.sum(block => (block.facings - 1) * grams_across(bare, shelf, block))
}

spec fn all_fit(bare: Layout, shelf: Int, saved: [Block], room: Room) -> Bool {
  (every block in saved { grams_across(bare, shelf, block) > 0 })
    and first_width(bare, saved) <= room.width
    and first_grams(bare, shelf, saved) <= room.grams
}

spec fn others_fit(bare: Layout, shelf: Int, kept: [Block], room: Room) -> Bool {
  other_width(bare, kept) <= room.width and other_grams(bare, shelf, kept) <= room.grams
}

spec fn has_first_facings(
  bare: Layout,
  shelf: Int,
  saved: [Block],
  kept: [Block],
  start: Room,
  room: Room,
) -> Bool {
  room.width == start.width - first_width(bare, kept)
    and room.grams == start.grams - first_grams(bare, shelf, kept)
    and (kept.size == 0 or (room.width >= 0 and room.grams >= 0))
    and is_cut_from(kept, saved)
    and (every block in kept { grams_across(bare, shelf, block) > 0 })
    and every block in saved {
      kept.has(block) or not has_room(bare, shelf, block, room.width, room.grams)
    }
}

spec fn has_other_facings(
  bare: Layout,
  shelf: Int,
  kept: [Block],
  blocks: [Block],
  start: Room,
  room: Room,
) -> Bool {
  blocks.size == kept.size
    and first_width(bare, blocks) == first_width(bare, kept)
    and first_grams(bare, shelf, blocks) == first_grams(bare, shelf, kept)
    and room.width == start.width - other_width(bare, blocks)
    and 0 <= room.width <= start.width
    and room.grams == start.grams - other_grams(bare, shelf, blocks)
    and 0 <= room.grams <= start.grams
    and every place, block in kept {
      blocks[place].code == block.code
        and blocks[place].backstop == block.backstop
        and blocks[place].facings <= block.facings
        and (blocks[place] == block or not has_room(bare, shelf, block, room.width, room.grams))
    }
}

spec fn is_refitted(bare: Layout, shelf: Int, blocks: [Block], saved: [Block]) -> Bool {
  did_fit = (every block in saved {
    fit.stands_in(bare.catalog.value, block, depth_of(bare, shelf), height_of(bare, shelf))
  })
    and width_on(bare, saved) <= bare.bay.width
    and grams_on(bare, shelf, saved) <= max_grams(bare, shelf)
  is_cut_from(blocks, saved)
    and keeps_all_it_can(bare, shelf, blocks, saved)
    and (not did_fit or blocks == saved)
}

proof fn first_facings_fit(bare: Layout, shelf: Int, saved: [Block], done: Int, room: Room) {
  require 0 <= done < saved.size
  claim if all_fit(bare, shelf, saved, room) {
    first_width(bare, saved[..done]) + width_across(bare, saved[done]) <= room.width
      and first_grams(bare, shelf, saved[..done]) + grams_across(bare, shelf, saved[done])
        <= room.grams
  }
}

proof fn other_facings_fit(bare: Layout, shelf: Int, kept: [Block], done: Int, room: Room) {
  require 0 <= done < kept.size, every block in kept { grams_across(bare, shelf, block) > 0 }

  spec more = kept[done].facings - 1
  claim if others_fit(bare, shelf, kept, room) {
    other_width(bare, kept[..done]) + more * width_across(bare, kept[done]) <= room.width
      and other_grams(bare, shelf, kept[..done]) + more * grams_across(bare, shelf, kept[done])
        <= room.grams
  }
}

// A shelf's totals are those of its blocks' first facings, and their others.
proof fn totals_split(bare: Layout, shelf: Int, blocks: [Block]) {
  claim width_on(bare, blocks) == first_width(bare, blocks) + other_width(bare, blocks)
  claim grams_on(bare, shelf, blocks)
    == first_grams(bare, shelf, blocks) + other_grams(bare, shelf, blocks)
  claim if every block in blocks { grams_across(bare, shelf, block) > 0 } {
    other_width(bare, blocks) >= 0 and other_grams(bare, shelf, blocks) >= 0
  }

  if blocks.size > 0 { totals_split(bare, shelf, blocks[..blocks.size - 1]) }
}
