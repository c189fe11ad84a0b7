// A balance that's been worked out but not made, and what it would change.
import ./arrangement { Shelf }
import ./balance { balanced, harms_nobody, keeps_places }
import ./layout { Layout }
import ./products { Product }
import ./supply { Supply }

// Everything here is read from `after`, so it counts all of a product's blocks as they would be.
pub type Preview {
  pub readonly after: Layout,
  // How many products run out before the balance.
  pub readonly shortage_count: Size,
  pub readonly shelf_changes: List<ShelfChange>,
  pub readonly product_changes: List<ProductChange>,
  pub readonly still_short: List<Product>,
}

// Each pair is a figure before the balance and after it.
pub data ShelfChange { shelf: Size, levels: (Int, Int) }

pub data ProductChange {
  product: Product,
  // The facings of each of its blocks, from the bottom up.
  facings: (List<Int>, List<Int>),
  supplies: (Supply, Supply),
}

// The changes have every shelf that moves and no other, each with its two levels.
spec fn lists_moves(changes: [ShelfChange], before: [Shelf], after: [Shelf]) -> Bool {
  (every change in changes {
    before.get(change.shelf) is some(was)
      and after.get(change.shelf) is some(now)
      and change.levels.0 == was.fitting.level
      and change.levels.1 == now.fitting.level
      and change.levels.0 != change.levels.1
  })
    and every shelf, was in before {
      after.get(shelf)?.fitting.level == was.fitting.level
        or any change in changes { change.shelf == shelf }
    }
}

pub fn Preview.new(before: Layout) -> Preview {
  claim harms_nobody(before, result.after) and keeps_places(before, result.after)
  claim lists_moves(result.shelf_changes, before.shelves, result.after.shelves)
  claim result.still_short == supply.shortages(result.after)

  after = balanced(before)
  Preview {
    shortage_count: supply.shortages(before).size,
    shelf_changes: shelf_changes(before, after),
    product_changes: product_changes(before, after),
    still_short: supply.shortages(after),
    after,
  }
}

// A balance makes no new shortage.
pub fn Preview.cured_count(self) -> Int { @shortage_count - @still_short.size }

fn shelf_changes(before: Layout, after: Layout) -> List<ShelfChange> {
  claim lists_moves(result, before.shelves, after.shelves)

  var changes = List<ShelfChange>()
  for shelf, was in before.shelves {
    level = after.shelves[shelf].fitting.level
    if level != was.fitting.level {
      changes.push(ShelfChange { shelf, levels: (was.fitting.level, level) })
    }
  }

  changes
}

fn product_changes(before: Layout, after: Layout) -> List<ProductChange> {
  new_facings = facings_by_code(after)
  var changes = List<ProductChange>()
  for code, facings in facings_by_code(before) {
    if new_facings[code] == facings and after.stock(code) == before.stock(code) { continue }

    product = before.catalog.value[code]
    changes.push(ProductChange {
      product,
      facings: (facings, new_facings[code]),
      supplies: (supply.supply_in(before, product), supply.supply_in(after, product)),
    })
  }

  changes
}

// The facings of each of a product's blocks. Products come from the bottom up, and left to right.
fn facings_by_code(layout: Layout) -> Map<Text, List<Int>> {
  var facings = Map<Text, List<Int>>()
  for shelf in layout.shelves {
    for block in shelf.blocks { facings.get_or_insert(block.code, []).push(block.facings) }
  }

  facings
}
