// The changes that can be made to a layout. Each returns the new layout, or fails with a Misfit.
// Their claims give the whole of the new arrangement, so nothing else can change unnoticed.
import ./arrangement {
  Block, Facings, Fitting, Shelf, Spot, notch, only_blocks_differ, shelf_thickness,
}
import ./layout { Layout, Misfit, blocks_on, is_same_bay }
import ./measures { Millimeters }

// One shelf now has these blocks, and all else is as it was.
spec fn has_blocks(before: Layout, after: Layout, shelf: Int, blocks: [Block]) -> Bool {
  is_same_bay(before, after)
    and only_blocks_differ(before.shelves, after.shelves, shelf)
    and blocks_on(after, shelf) == blocks
}

// One block has gained this many facings, and all else is as it was.
spec fn is_resized(before: Layout, after: Layout, spot: Spot, gain: Int) -> Bool {
  blocks = blocks_on(before, spot.shelf)
  blocks.get(spot.place) is some(was)
    and blocks_on(after, spot.shelf).get(spot.place) is some(now)
    and now.code == was.code
    and now.facings == was.facings + gain
    and has_blocks(before, after, spot.shelf, blocks.with_item_at(spot.place, now))
}

// One shelf now has this fitting under the same blocks, and all else is as it was.
spec fn has_fitting(before: Layout, after: Layout, shelf: Int, fitting: Fitting) -> Bool {
  is_same_bay(before, after)
    and before.shelves.get(shelf) is some(was)
    and after.shelves == before.shelves.with_item_at(shelf, Shelf { ..was, fitting })
}

pub fn place(layout: Layout, spot: Spot, take block: Block) -> Layout {
  spec blocks = blocks_on(layout, spot.shelf)
  claim if succeeds {
    has_blocks(
      layout,
      result,
      spot.shelf,
      blocks[..spot.place] + [old block] + blocks[spot.place..],
    )
  }

  var shelves = layout.shelves
  shelves[spot.shelf].blocks.insert(spot.place, block)
  layout.rearranged(shelves)
}

pub fn take_off(layout: Layout, spot: Spot) -> Layout {
  claim if succeeds {
    has_blocks(layout, result, spot.shelf, blocks_on(layout, spot.shelf).without(spot.place))
  }

  var shelves = layout.shelves
  _ = shelves[spot.shelf].blocks.remove(spot.place)
  layout.rearranged(shelves)
}

pub fn widen(layout: Layout, spot: Spot) -> Layout {
  claim if succeeds { is_resized(layout, result, spot, 1) }

  var shelves = layout.shelves
  edit block = shelves[spot.shelf].blocks[spot.place]

  // A block with the most facings already fills the widest bay.
  block.facings = Facings.of(block.facings + 1)
    else fail Misfit { shelf: spot.shelf, reason: :too_wide(layout.product(block).width) }
  layout.rearranged(shelves)
}

pub fn narrow(layout: Layout, spot: Spot) -> Layout {
  require layout.shelves[spot.shelf].blocks[spot.place].facings > 1
  claim if succeeds { is_resized(layout, result, spot, -1) }

  var shelves = layout.shelves
  shelves[spot.shelf].blocks[spot.place].facings -= 1
  layout.rearranged(shelves)
}

// `to` is where the block is afterward.
pub fn move_block(layout: Layout, from: Spot, to: Spot) -> Layout {
  claim if succeeds {
    is_same_bay(layout, result)
      and result.shelves.size == layout.shelves.size
      and result.shelves[to.shelf].blocks[to.place] == layout.shelves[from.shelf].blocks[from.place]
  }

  // Apart from that block, every shelf is as it was.
  claim if succeeds {
    every index, was in layout.shelves {
      now = result.shelves[index]
      now.fitting == was.fitting
        and (if index == to.shelf { now.blocks.without(to.place) } else { now.blocks })
          == if index == from.shelf { was.blocks.without(from.place) } else { was.blocks }
    }
  }

  var shelves = layout.shelves
  block = shelves[from.shelf].blocks.remove(from.place)
  shelves[to.shelf].blocks.insert(to.place, block)
  layout.rearranged(shelves)
}

pub fn set_fitting(layout: Layout, shelf: Size, fitting: Fitting) -> Layout {
  claim if succeeds { has_fitting(layout, result, shelf, fitting) }

  var shelves = layout.shelves
  shelves[shelf].fitting = fitting
  layout.rearranged(shelves)
}

// Moves a shelf up with all that's on it, or down if `notches` is negative.
pub fn move_shelf(layout: Layout, shelf: Size, notches: Int) -> Layout {
  claim if succeeds {
    (was, level) = (layout.shelves[shelf].fitting, result.shelves[shelf].fitting.level)
    level == was.level + notches * 25
      and has_fitting(layout, result, shelf, Fitting { ..was, level })
  }

  fitting = layout.shelves[shelf].fitting
  level = checked_level(shelf, fitting.level + notches * notch)
  set_fitting(layout, shelf, Fitting { ..fitting, level })
}

// Adds an empty shelf like this one halfway up the space above it, or higher if a package needs
// that.
pub fn add_shelf_above(layout: Layout, shelf: Size) -> Layout {
  claim if succeeds {
    added = result.shelves[shelf + 1]
    is_same_bay(layout, result)
      and result.shelves.without(shelf + 1) == layout.shelves
      and added.blocks.is_empty()
      and added.fitting == Fitting { ..layout.shelves[shelf].fitting, level: added.fitting.level }
  }

  below = layout.shelves[shelf]
  tallest = below.blocks.map(block => layout.product(block).height).max() else 1
  rise = max(layout.headroom(shelf) / 2, tallest + shelf_thickness).round_up(notch)
  level = checked_level(shelf + 1, below.fitting.level + rise)

  var shelves = layout.shelves
  shelves.insert(shelf + 1, Shelf { fitting: Fitting { ..below.fitting, level } })
  layout.rearranged(shelves)
}

pub fn remove_shelf(layout: Layout, shelf: Size) -> Layout {
  // No block goes with the shelf.
  proved require blocks_on(layout, shelf).size == 0
  claim if succeeds {
    is_same_bay(layout, result) and result.shelves == layout.shelves.without(shelf)
  }

  var shelves = layout.shelves
  _ = shelves.remove(shelf)
  layout.rearranged(shelves)
}

// A level that's out of range is outside every bay.
fn checked_level(shelf: Size, level: Int) -> Millimeters {
  Millimeters.of(level)
    else fail Misfit { shelf, reason: if level <= 0 { :below_floor } else { :no_headroom } }
}
