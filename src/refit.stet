// Fits a saved arrangement to today's product file, in which a package may have grown or gone.
part proofs/refit

import ./arrangement { Bay, Block, Shelf }
import ./fit
import ./layout { Layout }
import ./products { Catalog }
import ./room { Facing, Room }
import ./terms { depth_of, facing_on, grams_on, height_of, max_grams, width_on }

// Each block is a saved one with its backstop, no wider than it was, and they're in their saved
// order.
spec fn is_cut_from(blocks: [Block], saved: [Block]) -> Bool {
  (every block in blocks {
    any was in saved {
      was.code == block.code and was.backstop == block.backstop and block.facings <= was.facings
    }
  })
    and every i in 0..blocks.size {
      every j in 0..i {
        any a in 0..saved.size {
          saved[a].code == blocks[i].code and fit.has_code(saved[..a], blocks[j].code)
        }
      }
    }
}

// Whether another facing of a block could go into this much width and weight.
spec fn has_room(layout: Layout, shelf: Int, block: Block, width: Int, grams: Int) -> Bool {
  layout.catalog.value.get(block.code) is some(product)
    and product.width <= width
    and 0 < facing_on(layout, shelf, product, block.backstop) * product.grams <= grams
}

// A saved block has lost facings only if there's no room left for one more.
spec fn keeps_all_it_can(layout: Layout, shelf: Int, blocks: [Block], saved: [Block]) -> Bool {
  width = layout.bay.width - width_on(layout, blocks)
  grams = max_grams(layout, shelf) - grams_on(layout, shelf, blocks)
  every block in saved {
    blocks.has(block) or not has_room(layout, shelf, block, width, grams)
  }
}

// Takes off and narrows only the blocks that no longer fit. It never moves a shelf, so it fails
// with a Misfit if the shelves themselves are impossible.
pub fn refit(catalog: Frozen<Catalog>, bay: Bay, saved: [Shelf]) -> Layout {
  claim if succeeds {
    identical(result.catalog, catalog) and result.bay == bay and result.shelves.size == saved.size
  }

  claim if succeeds {
    every index, was in saved {
      now = result.shelves[index]
      now.fitting == was.fitting
        and is_cut_from(now.blocks, was.blocks)
        and keeps_all_it_can(result, index, now.blocks, was.blocks)
    }
  }

  // A shelf that still fits is left just as it was, whatever happens to the others.
  claim if succeeds {
    every index, was in saved {
      if fit.shelf_fits(catalog.value, bay, was, fit.clear_height(bay, saved, index)) {
        result.shelves[index] == was
      }
    }
  }

  bare = Layout.new(catalog, bay, saved.map(shelf => Shelf { fitting: shelf.fitting }))
  prove every index in 0..saved.size {
    height_of(bare, index) == fit.clear_height(bay, saved, index)
  }

  var shelves = List<Shelf>()
  for index, shelf in saved {
    invariant shelves.size == index
    invariant every done in 0..index {
      shelves[done].fitting == saved[done].fitting
        and is_refitted(bare, done, shelves[done].blocks, saved[done].blocks)
    }

    shelves.push(Shelf {
      fitting: shelf.fitting,
      blocks: blocks_that_fit(bare, index, shelf.blocks),
    })
  }

  prove every index in 0..saved.size {
    fit.clear_height(bay, shelves, index) == height_of(bare, index)
  }

  bare.rearranged(shelves)
}

// Each product gets one facing before any gets the rest of its own, so that few are dropped.
fn blocks_that_fit(bare: Layout, shelf: Size, saved: [Block]) -> List<Block> {
  require shelf < bare.shelves.size
  claim is_refitted(bare, shelf, result, saved)

  var room = Room.when_empty(bare, shelf)
  kept = give_first_facings(bare, shelf, saved, edit room)
  blocks = give_other_facings(bare, shelf, kept, edit room)
  prove every block in saved {
    if fit.stands_in(bare.catalog.value, block, depth_of(bare, shelf), height_of(bare, shelf)) {
      grams_across(bare, shelf, block) > 0
    }
  }

  proof totals_split(bare, shelf, saved)
  proof totals_split(bare, shelf, blocks)
  blocks
}

fn facing_of(bare: Layout, shelf: Size, block: Block) -> Facing {
  claim result.width == width_across(bare, block)
    and result.grams == grams_across(bare, shelf, block)

  Facing(bare.product(block), bare.fill(shelf, block).packages())
}

// Returns the blocks that get a facing, as they were saved.
fn give_first_facings(bare: Layout, shelf: Size, saved: [Block], edit room: Room) -> List<Block> {
  claim has_first_facings(bare, shelf, saved, result, old room, room)
  claim if all_fit(bare, shelf, saved, old room) { result == saved }

  var kept = List<Block>()
  for done, block in saved {
    invariant has_first_facings(bare, shelf, saved[..done], kept, old room, room)
    invariant if all_fit(bare, shelf, saved, old room) { kept == saved[..done] }

    proof first_facings_fit(bare, shelf, saved, done, old room)
    if not bare.catalog.value.has(block.code) { continue }

    facing = facing_of(bare, shelf, block)
    left = room.after_adding(facing, 1)
    if facing.grams > 0 and not left.is_exceeded() {
      room = left
      kept.push(block)
    }
  }

  kept
}

fn give_other_facings(bare: Layout, shelf: Size, kept: [Block], edit room: Room) -> List<Block> {
  proved require room.width >= 0 and room.grams >= 0
  proved require every block in kept { grams_across(bare, shelf, block) > 0 }
  claim has_other_facings(bare, shelf, kept, result, old room, room)
  claim if others_fit(bare, shelf, kept, old room) { result == kept }

  var blocks = List<Block>()
  for done, block in kept {
    invariant has_other_facings(bare, shelf, kept[..done], blocks, old room, room)
    invariant if others_fit(bare, shelf, kept, old room) { blocks == kept[..done] }

    proof other_facings_fit(bare, shelf, kept, done, old room)
    facing = facing_of(bare, shelf, block)
    more = min(block.facings - 1, min(room.width / facing.width, room.grams / facing.grams))
    room = room.after_adding(facing, more)
    blocks.push(Block { ..block, facings: 1 + more })
  }

  blocks
}
