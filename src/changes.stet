// The steps that turn one arrangement into another, in an order in which they can be done in the
// aisle: make room, then see to the shelves, then fill them.
import diff
import ./arrangement { Bay, Block, Rows, Shelf, Spot, only_blocks_differ }
import ./capacity { Fill }
import ./measures { Millimeters }
import ./products { Catalog, Product }
import ./week { Week }
import ./worksheet { Step, Worksheet, boards, followed }

pub fn between(catalog: Catalog, bay: Bay, before: Week, after: [Shelf]) -> List<Step> {
  // Every step can be done as it's written, and together they give exactly the new arrangement.
  claim followed(boards(before.shelves), result) == boards(after)

  var sheet = Worksheet(before.shelves)

  // These keep the list short, and each step safe. The rest reaches `after` from any start.
  successors = match_shelves(before.shelves, after)
  make_room(edit sheet, catalog, bay, before, after, successors)
  move_shelves(edit sheet, after, successors)

  add_shelves(edit sheet, after)
  for shelf, wanted in after {
    invariant every done in 0..shelf { sheet.shelves[done].blocks == after[done].blocks }
    invariant every each in 0..after.size { sheet.shelves[each].fitting == after[each].fitting }

    fill(edit sheet, shelf, wanted.blocks)
  }

  sheet.steps
}

// For each old shelf, the new one that it becomes, or none if it's taken out. Shelves can't pass
// each other, so this finds the pairs, in order, that save the most work.
fn match_shelves(before: [Shelf], after: [Shelf]) -> List<Size?> {
  // best[i][j] is the most that can be saved with before[i..] and after[j..].
  var best = List.filled(before.size + 1, List.filled(after.size + 1, 0))
  for i in reverse 0..before.size {
    codes = Set.of(codes_of(before[i].blocks))
    for j in reverse 0..after.size {
      shared_blocks = after[j].blocks.count(block => codes.has(block.code))
      saved = shared_blocks + if before[i].fitting == after[j].fitting { 2 } else { 1 }
      best[i][j] = max(saved + best[i + 1][j + 1], max(best[i + 1][j], best[i][j + 1]))
    }
  }

  var successors = List<Size?>(), next: Size = 0
  for i in 0..before.size {
    while next < after.size and best[i][next] == best[i][next + 1] { next += 1 }
    if next == after.size or best[i][next] == best[i + 1][next] {
      successors.push(none)
    } else {
      successors.push(next)
      next += 1
    }
  }

  successors
}

fn codes_of(blocks: [Block]) -> List<Text> { blocks.map(block => block.code) }

// Takes off, narrows and thins blocks, until each shelf has only packages that it had last week and
// will have this week. Those are within both weeks' room and weight limits, whichever way the
// shelves then move. It goes from right to left, so that each block is still at its old place.
fn make_room(
  edit sheet: Worksheet,
  catalog: Catalog,
  bay: Bay,
  before: Week,
  after: [Shelf],
  successors: [Size?],
) {
  claim sheet.start == old sheet.start

  for shelf, successor in successors {
    blocks = copy sheet.shelves[shelf].blocks
    wanted: [Block] = if successor is some(index) { after[index].blocks } else { [] }

    // A block of old packages matches none of this week's.
    old_keys = blocks.map(block => (block.code, before.is_repackaged(catalog, block.code)))
    new_keys = wanted.map(block => (block.code, false))
    for _, change in reverse diff.items(old_keys, new_keys) {
      match change {
        :removed(place) => sheet.take_off(Spot { shelf, place })
        :same(place, new_place) => {
          spot = Spot { shelf, place }
          if wanted[new_place].facings < blocks[place].facings {
            sheet.resize(spot, wanted[new_place].facings)
          }

          if catalog.get(blocks[place].code) is some(product) and successor is some(index) {
            was = before.as_it_was(product)
            had = fill_on(was, blocks[place].backstop, bay, before.shelves, shelf)
            most = fill_on(product, wanted[new_place].backstop, bay, after, index)
            if had.deep > most.deep or had.high > most.high { sheet.thin(spot, most) }
          }
        }
        :added(_) => {}
      }
    }
  }
}

// Last week's shelves come from the file unchecked, so one may have no room above it.
fn fill_on(product: Product, backstop: Rows?, bay: Bay, shelves: [Shelf], shelf: Size) -> Fill {
  headroom = Millimeters.of(arrangement.headroom(bay, shelves, shelf))
    else return Fill { deep: 0, high: 0 }
  capacity.fill(product, backstop, shelves[shelf].fitting.depth, headroom)
}

// Takes out the shelves that go, and moves those that stay. Lowering them from the bottom and then
// raising them from the top never brings two closer than they were or will be.
fn move_shelves(edit sheet: Worksheet, after: [Shelf], successors: [Size?]) {
  claim sheet.start == old sheet.start

  for shelf, successor in reverse successors {
    if successor is none { sheet.remove_shelf(shelf) }
  }

  fittings = successors.filter_map(successor => successor.map(index => after[index].fitting))
  for shelf, fitting in fittings {
    if fitting.level < sheet.shelves[shelf].fitting.level { sheet.adjust_shelf(shelf, fitting) }
  }

  for shelf, fitting in reverse fittings {
    if fitting != sheet.shelves[shelf].fitting { sheet.adjust_shelf(shelf, fitting) }
  }
}

// Puts in each shelf that isn't there, and takes out any that are then left over.
fn add_shelves(edit sheet: Worksheet, after: [Shelf]) {
  claim sheet.start == old sheet.start and sheet.shelves.size == after.size
  claim every shelf in 0..after.size { sheet.shelves[shelf].fitting == after[shelf].fitting }

  for shelf, wanted in after {
    if sheet.shelves.get(shelf)?.fitting != wanted.fitting {
      sheet.add_shelf(shelf, wanted.fitting)
    }
  }

  while sheet.shelves.size > after.size {
    fill(edit sheet, after.size, [])
    sheet.remove_shelf(after.size)
  }
}

spec fn begins_with(blocks: [Block], first: [Block]) -> Bool {
  first.size <= blocks.size and every place in 0..first.size { blocks[place] == first[place] }
}

// Puts on or adjusts each block of one shelf, and takes off any that are then left over. A backstop
// is set before its block is widened, so that it's never in the way of the new facings' rows.
fn fill(edit sheet: Worksheet, shelf: Size, wanted: [Block]) {
  require shelf < sheet.shelves.size
  claim sheet.start == old sheet.start
    and only_blocks_differ(old sheet.shelves, sheet.shelves, shelf)
  claim sheet.shelves[shelf].blocks == wanted

  for place, block in wanted {
    // The other shelves are untouched.
    invariant only_blocks_differ(old sheet.shelves, sheet.shelves, shelf)

    // The places to the left of this one are finished.
    invariant begins_with(sheet.shelves[shelf].blocks, wanted[..place])

    spot = Spot { shelf, place }
    standing = copy sheet.shelves[shelf].blocks.get(place)
    if standing is some(found) and found.code == block.code {
      if found.backstop != block.backstop { sheet.set_backstop(spot, block.backstop) }
      if found.facings != block.facings { sheet.resize(spot, block.facings) }
    } else {
      sheet.put_on(spot, block)
    }
  }

  while sheet.shelves[shelf].blocks.size > wanted.size {
    sheet.take_off(Spot { shelf, place: wanted.size })
  }
}
