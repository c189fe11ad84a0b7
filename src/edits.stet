// The changes that can be made to a layout. Each returns the new layout, or fails with a Misfit.
import ./arrangement { Block, Facings, Spot }
import ./layout { Layout, Misfit }

pub fn place(layout: Layout, spot: Spot, take block: Block) -> Layout {
  var shelves = layout.shelves
  shelves[spot.shelf].blocks.insert(spot.place, block)
  layout.rearranged(shelves)
}

pub fn take_off(layout: Layout, spot: Spot) -> Layout {
  var shelves = layout.shelves
  _ = shelves[spot.shelf].blocks.remove(spot.place)
  layout.rearranged(shelves)
}

pub fn widen(layout: Layout, spot: Spot) -> Layout {
  var shelves = layout.shelves
  edit block = shelves[spot.shelf].blocks[spot.place]

  // A block with the most facings already fills the widest bay.
  block.facings = Facings.of(block.facings + 1)
    else fail Misfit { shelf: spot.shelf, reason: :too_wide(layout.product(block).width) }
  layout.rearranged(shelves)
}

pub fn narrow(layout: Layout, spot: Spot) -> Layout {
  require layout.shelves[spot.shelf].blocks[spot.place].facings > 1

  var shelves = layout.shelves
  shelves[spot.shelf].blocks[spot.place].facings -= 1
  layout.rearranged(shelves)
}

// `to` is where the block is afterward.
pub fn move_block(layout: Layout, from: Spot, to: Spot) -> Layout {
  var shelves = layout.shelves
  block = shelves[from.shelf].blocks.remove(from.place)
  shelves[to.shelf].blocks.insert(to.place, block)
  layout.rearranged(shelves)
}
