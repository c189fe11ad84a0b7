// The changes that can be made to a layout. Each returns the new layout, or fails with a Misfit.
import ./arrangement { Block, Facings, Fitting, Shelf, Spot, notch, shelf_thickness }
import ./layout { Layout, Misfit }
import ./measures { Millimeters }

pub fn place(layout: Layout, spot: Spot, take block: Block) -> Layout {
  var shelves = layout.shelves
  shelves[spot.shelf].blocks.insert(spot.place, block)
  layout.rearranged(shelves)
}

pub fn take_off(layout: Layout, spot: Spot) -> Layout {
  var shelves = layout.shelves
  _ = shelves[spot.shelf].blocks.remove(spot.place)
  layout.rearranged(shelves)
}

pub fn widen(layout: Layout, spot: Spot) -> Layout {
  var shelves = layout.shelves
  edit block = shelves[spot.shelf].blocks[spot.place]

  // A block with the most facings already fills the widest bay.
  block.facings = Facings.of(block.facings + 1)
    else fail Misfit { shelf: spot.shelf, reason: :too_wide(layout.product(block).width) }
  layout.rearranged(shelves)
}

pub fn narrow(layout: Layout, spot: Spot) -> Layout {
  require layout.shelves[spot.shelf].blocks[spot.place].facings > 1

  var shelves = layout.shelves
  shelves[spot.shelf].blocks[spot.place].facings -= 1
  layout.rearranged(shelves)
}

// `to` is where the block is afterward.
pub fn move_block(layout: Layout, from: Spot, to: Spot) -> Layout {
  var shelves = layout.shelves
  block = shelves[from.shelf].blocks.remove(from.place)
  shelves[to.shelf].blocks.insert(to.place, block)
  layout.rearranged(shelves)
}

pub fn set_fitting(layout: Layout, shelf: Size, fitting: Fitting) -> Layout {
  var shelves = layout.shelves
  shelves[shelf].fitting = fitting
  layout.rearranged(shelves)
}

// Moves a shelf up with all that's on it, or down if `notches` is negative.
pub fn move_shelf(layout: Layout, shelf: Size, notches: Int) -> Layout {
  fitting = layout.shelves[shelf].fitting
  level = checked_level(shelf, fitting.level + notches * notch)
  set_fitting(layout, shelf, Fitting { ..fitting, level })
}

// Adds an empty shelf like this one halfway up the space above it, or higher if a package needs
// that.
pub fn add_shelf_above(layout: Layout, shelf: Size) -> Layout {
  below = layout.shelves[shelf]
  tallest = below.blocks.map(block => layout.product(block).height).max() else 1
  rise = max(layout.headroom(shelf) / 2, tallest + shelf_thickness).round_up(notch)
  level = checked_level(shelf + 1, below.fitting.level + rise)

  var shelves = layout.shelves
  shelves.insert(shelf + 1, Shelf { fitting: Fitting { ..below.fitting, level } })
  layout.rearranged(shelves)
}

pub fn remove_shelf(layout: Layout, shelf: Size) -> Layout {
  var shelves = layout.shelves
  _ = shelves.remove(shelf)
  layout.rearranged(shelves)
}

// A level that's out of range is outside every bay.
fn checked_level(shelf: Size, level: Int) -> Millimeters {
  Millimeters.of(level)
    else fail Misfit { shelf, reason: if level <= 0 { :below_floor } else { :no_headroom } }
}
