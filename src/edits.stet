// The changes that can be made to a layout. Each returns the new layout, or fails with a Misfit.
// Their claims give the whole of the new arrangement, so nothing else can change unnoticed. Every
// Layout fits, so the claims about failing say that only what wouldn't fit is refused.
import ./arrangement {
  Block, Facings, Fitting, Rows, Shelf, Spot, notch, only_blocks_differ, shelf_thickness,
}
import ./layout { Layout, Misfit }
import ./measures { Millimeters }
import ./terms { blocks_on, is_same_bay }

// One shelf now has these blocks, and all else is as it was.
spec fn has_blocks(before: Layout, after: Layout, shelf: Int, blocks: [Block]) -> Bool {
  is_same_bay(before, after)
    and only_blocks_differ(before.shelves, after.shelves, shelf)
    and blocks_on(after, shelf) == blocks
}

spec fn is_put_on(before: Layout, after: Layout, spot: Spot, block: Block) -> Bool {
  blocks = blocks_on(before, spot.shelf)
  spot.place <= blocks.size
    and has_blocks(before, after, spot.shelf, blocks[..spot.place] + [block] + blocks[spot.place..])
}

spec fn is_taken_off(before: Layout, after: Layout, spot: Spot) -> Bool {
  blocks = blocks_on(before, spot.shelf)
  spot.place < blocks.size and has_blocks(before, after, spot.shelf, blocks.without(spot.place))
}

// One block has gained this many facings, and all else is as it was.
spec fn is_resized(before: Layout, after: Layout, spot: Spot, gain: Int) -> Bool {
  blocks = blocks_on(before, spot.shelf)
  blocks.get(spot.place) is some(was)
    and blocks_on(after, spot.shelf).get(spot.place) is some(now)
    and now.code == was.code
    and now.backstop == was.backstop
    and now.facings == was.facings + gain
    and has_blocks(before, after, spot.shelf, blocks.with_item_at(spot.place, now))
}

// One block now has this backstop, and all else is as it was.
spec fn has_backstop(before: Layout, after: Layout, spot: Spot, backstop: Rows?) -> Bool {
  blocks = blocks_on(before, spot.shelf)
  was = blocks.get(spot.place) else return false
  has_blocks(before, after, spot.shelf, blocks.with_item_at(spot.place, Block { ..was, backstop }))
}

// One block is somewhere else, and apart from it every shelf is as it was.
spec fn is_moved(before: Layout, after: Layout, from: Spot, to: Spot) -> Bool {
  is_same_bay(before, after)
    and after.shelves.size == before.shelves.size
    and blocks_on(before, from.shelf).get(from.place) is some(block)
    and blocks_on(after, to.shelf).get(to.place) == block
    and every index, was in before.shelves {
      now = after.shelves[index]
      now.fitting == was.fitting
        and (if index == to.shelf { now.blocks.without(to.place) } else { now.blocks })
          == if index == from.shelf { was.blocks.without(from.place) } else { was.blocks }
    }
}

// One shelf now has this fitting under the same blocks, and all else is as it was.
spec fn has_fitting(before: Layout, after: Layout, shelf: Int, fitting: Fitting) -> Bool {
  is_same_bay(before, after)
    and before.shelves.get(shelf) is some(was)
    and after.shelves == before.shelves.with_item_at(shelf, Shelf { ..was, fitting })
}

spec fn is_raised(before: Layout, after: Layout, shelf: Int, millimeters: Int) -> Bool {
  before.shelves.get(shelf) is some(was)
    and after.shelves.get(shelf) is some(now)
    and now.fitting.level == was.fitting.level + millimeters
    and has_fitting(before, after, shelf, Fitting { ..was.fitting, level: now.fitting.level })
}

// One empty shelf is gone, and all else is as it was.
spec fn lacks_shelf(before: Layout, after: Layout, shelf: Int) -> Bool {
  is_same_bay(before, after)
    and 0 <= shelf < before.shelves.size
    and before.shelves[shelf].blocks.is_empty()
    and after.shelves == before.shelves.without(shelf)
}

pub fn place(layout: Layout, spot: Spot, take block: Block) -> Layout {
  claim if succeeds { is_put_on(layout, result, spot, old block) }
  claim if fails {
    every after: Layout { not is_put_on(layout, after, spot, old block) }
  }

  var shelves = layout.shelves
  shelves[spot.shelf].blocks.insert(spot.place, block)
  layout.rearranged(shelves)
}

pub fn take_off(layout: Layout, spot: Spot) -> Layout {
  claim if succeeds { is_taken_off(layout, result, spot) }
  claim if fails {
    every after: Layout { not is_taken_off(layout, after, spot) }
  }

  var shelves = layout.shelves
  _ = shelves[spot.shelf].blocks.remove(spot.place)
  layout.rearranged(shelves)
}

pub fn widen(layout: Layout, spot: Spot) -> Layout {
  claim if succeeds { is_resized(layout, result, spot, 1) }
  claim if fails {
    every after: Layout { not is_resized(layout, after, spot, 1) }
  }

  var shelves = layout.shelves
  edit block = shelves[spot.shelf].blocks[spot.place]

  // A block with the most facings already fills the widest bay.
  block.facings = Facings.of(block.facings + 1)
    else fail Misfit { shelf: spot.shelf, reason: :too_wide(layout.product(block).width) }
  layout.rearranged(shelves)
}

pub fn narrow(layout: Layout, spot: Spot) -> Layout {
  require layout.shelves[spot.shelf].blocks[spot.place].facings > 1
  claim if succeeds { is_resized(layout, result, spot, -1) }
  claim if fails {
    every after: Layout { not is_resized(layout, after, spot, -1) }
  }

  var shelves = layout.shelves
  shelves[spot.shelf].blocks[spot.place].facings -= 1
  layout.rearranged(shelves)
}

pub fn set_backstop(layout: Layout, spot: Spot, backstop: Rows?) -> Layout {
  claim if succeeds { has_backstop(layout, result, spot, backstop) }
  claim if fails {
    every after: Layout { not has_backstop(layout, after, spot, backstop) }
  }

  var shelves = layout.shelves
  shelves[spot.shelf].blocks[spot.place].backstop = backstop
  layout.rearranged(shelves)
}

// `to` is where the block is afterward.
pub fn move_block(layout: Layout, from: Spot, to: Spot) -> Layout {
  claim if succeeds { is_moved(layout, result, from, to) }
  claim if fails {
    every after: Layout { not is_moved(layout, after, from, to) }
  }

  var shelves = layout.shelves
  block = shelves[from.shelf].blocks.remove(from.place)
  shelves[to.shelf].blocks.insert(to.place, block)
  layout.rearranged(shelves)
}

pub fn set_fitting(layout: Layout, shelf: Size, fitting: Fitting) -> Layout {
  claim if succeeds { has_fitting(layout, result, shelf, fitting) }
  claim if fails {
    every after: Layout { not has_fitting(layout, after, shelf, fitting) }
  }

  var shelves = layout.shelves
  shelves[shelf].fitting = fitting
  layout.rearranged(shelves)
}

// Moves a shelf up with all that's on it, or down if `notches` is negative.
pub fn move_shelf(layout: Layout, shelf: Size, notches: Int) -> Layout {
  claim if succeeds { is_raised(layout, result, shelf, notches * 25) }
  claim if fails {
    every after: Layout { not is_raised(layout, after, shelf, notches * 25) }
  }

  fitting = layout.shelves[shelf].fitting
  level = checked_level(shelf, fitting.level + notches * notch)
  set_fitting(layout, shelf, Fitting { ..fitting, level })
}

// Adds an empty shelf like this one halfway up the space above it, or higher if a package needs
// that.
pub fn add_shelf_above(layout: Layout, shelf: Size) -> Layout {
  claim if succeeds {
    added = result.shelves[shelf + 1]
    lacks_shelf(result, layout, shelf + 1)
      and added.fitting == Fitting { ..layout.shelves[shelf].fitting, level: added.fitting.level }
  }

  below = layout.shelves[shelf]
  tallest = below.blocks.map(block => layout.product(block).height).max() else 1
  rise = max(layout.headroom(shelf) / 2, tallest + shelf_thickness).round_up(notch)
  level = checked_level(shelf + 1, below.fitting.level + rise)

  var shelves = layout.shelves
  shelves.insert(shelf + 1, Shelf { fitting: Fitting { ..below.fitting, level } })
  layout.rearranged(shelves)
}

pub fn remove_shelf(layout: Layout, shelf: Size) -> Layout {
  claim if succeeds { lacks_shelf(layout, result, shelf) }
  claim if fails {
    every after: Layout { not lacks_shelf(layout, after, shelf) }
  }

  if not layout.shelves[shelf].blocks.is_empty() { fail Misfit { shelf, reason: :not_empty } }

  var shelves = layout.shelves
  _ = shelves.remove(shelf)
  layout.rearranged(shelves)
}

// A level that's out of range is outside every bay.
fn checked_level(shelf: Size, level: Int) -> Millimeters {
  Millimeters.of(level)
    else fail Misfit { shelf, reason: if level <= 0 { :below_floor } else { :no_headroom } }
}
