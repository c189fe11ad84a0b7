// A slow balance, written from the rules in README.md and NOTES.md, that tries every set of
// heights. It shares only the check that an arrangement fits and the order of the shortages with
// the real one.
import random { Rng }
import ./arrangement { Block, Fitting, Shelf }
import ./balance { balanced }
import ./layout { Layout }
import ./products { Product }
import ./samples
import ./supply

fn fits(layout: Layout, shelves: [Shelf]) -> Bool {
  _ = layout.rearranged(copy shelves) catch _ { return false }
  true
}

// Every set of levels within 100 mm of today's, with the preferred ones first.
fn all_levels(layout: Layout) -> List<List<Int>> {
  now = layout.shelves.map(shelf => Int(shelf.fitting.level))
  var all: List<List<Int>> = [[now[0]]]
  for level in now[1..] {
    all = all.flat_map(lower => List.filled_by(9, step => lower + [level - 100 + 25 * step]))
  }

  all.filter(levels => levels.is_sorted()).sorted_by(levels => {
    distances = List.filled_by(now.size, index => (levels[index] - now[index]).abs())
    (distances.count(distance => distance > 0), distances.sum(), levels[..])
  })
}

fn packages_in(layout: Layout, shelves: [Shelf], shelf: Size, place: Size) -> Int {
  Shelf { fitting, blocks } = shelves[shelf]
  product = layout.product(blocks[place])
  top = if shelves.get(shelf + 1) is some(above) {
    above.fitting.level - 25
  } else {
    layout.bay.height
  }

  layers = max(top - fitting.level, 0) / product.height
  rows = fitting.depth / product.depth
  blocks[place].facings * min(rows, blocks[place].backstop else rows)
    * min(layers, product.max_stack else layers)
}

// How many more packages a block holds in `shelves` than it does today.
fn gain(layout: Layout, shelves: [Shelf], shelf: Size, place: Size) -> Int {
  packages_in(layout, shelves, shelf, place) - packages_in(layout, layout.shelves, shelf, place)
}

fn ten_thousandths_a_day(product: Product) -> Int {
  product.daily_sales.units * (100 + (product.member_lift else 0))
}

fn lasts(product: Product, stock: Int) -> Bool {
  stock * 10_000 >= ten_thousandths_a_day(product) * product.refill_days
}

fn holds_enough(
  layout: Layout,
  chosen: [Text],
  shelves: [Shelf],
  shelf: Size,
  place: Size,
) -> Bool {
  product = layout.product(shelves[shelf].blocks[place])
  gained = gain(layout, shelves, shelf, place)
  if shelves[..shelf].any(lower => lower.blocks.any(block => block.code == product.code)) {
    return gained >= 0
  }

  lasts(product, layout.stock(product.code) + gained)
    or (gained >= 0 and not chosen.has(product.code))
}

// Each block at the fewest facings that the rules allow, or none if even that doesn't fit.
fn narrowest(layout: Layout, chosen: [Text], levels: [Int]) -> List<Shelf>? {
  var shelves = layout.shelves
  for index, level in levels { shelves[index].fitting.level = level }
  for index, shelf in layout.shelves {
    for place in 0..shelf.blocks.size {
      shelves[index].blocks[place].facings = 1
      while not holds_enough(layout, chosen, shelves, index, place) {
        shelves[index].blocks[place].facings += 1
        if layout.width(shelves[index].blocks[place]) > layout.bay.width { return none }
      }
    }
  }

  if fits(layout, shelves) { shelves } else { none }
}

fn best_narrowest(layout: Layout, chosen: [Text], all: [List<Int>]) -> List<Shelf>? {
  for levels in all {
    if narrowest(layout, chosen, levels) is some(shelves) { return shelves }
  }

  none
}

// The tenths of a day that a block's product would last past its refill with a facing less.
fn time_to_spare(layout: Layout, take shelves: List<Shelf>, shelf: Size, place: Size) -> Int {
  product = layout.product(layout.shelves[shelf].blocks[place])
  shelves[shelf].blocks[place].facings -= 1
  stock = layout.stock(product.code) + gain(layout, shelves, shelf, place)
  sales = ten_thousandths_a_day(product)
  (if sales == 0 { Int.max_value() } else { stock * 100_000 / sales }) - product.refill_days * 10
}

// Gives a shelf of narrowest blocks today's facings back, and then takes what has to go.
fn restore_facings(layout: Layout, edit shelves: List<Shelf>, shelf: Size) {
  fewest = shelves[shelf].blocks.map(block => block.facings)
  for place, block in layout.shelves[shelf].blocks {
    shelves[shelf].blocks[place].facings = max(block.facings, fewest[place])
  }

  var givers = List<Int>()
  while not fits(layout, shelves) {
    blocks = shelves[shelf].blocks
    able = List
      .filled_by(blocks.size, place => Int(place))
      .filter(place => blocks[place].facings > fewest[place])
    giver = able.max_by(
      place => (
        time_to_spare(layout, shelves, shelf, place),
        not layout.product(blocks[place]).is_member_deal(),
      )
    ) else panic("the narrowest blocks fit")
    shelves[shelf].blocks[giver].facings -= 1
    givers.push(giver)
  }

  for giver in givers.reversed() {
    shelves[shelf].blocks[giver].facings += 1
    if not fits(layout, shelves) { shelves[shelf].blocks[giver].facings -= 1 }
  }
}

fn slowly_balanced(layout: Layout) -> List<Shelf> {
  all = all_levels(layout)
  var chosen = List<Text>()
  for product in supply.shortages(layout) {
    chosen.push(product.code)
    if best_narrowest(layout, chosen, all) is none { _ = chosen.pop() }
  }

  var shelves = best_narrowest(layout, chosen, all) else panic("the chosen can be cured")
  for shelf in 0..shelves.size { restore_facings(layout, edit shelves, shelf) }
  shelves
}

fn pick(edit rng: Rng, cells: Str) -> Text {
  choices = cells.split(',').list()
  choices[rng.below(choices.size)]
}

// A small bay that's short of width, height and strength, with some products on several shelves.
pub fn crowded_bay(seed: u32) -> Layout {
  var rng = random.new(seed)
  columns = [
    "50,100,130", "20,60,100,135", "100,190", "100,500,900", ",,,1,2", "0,1,2.5,4,6,9,14", ",,0,25",
    "1,2,3",
  ]
  rows = List.filled_by(8, index => {
    code = Char(u8(65 + index))
    "{code},Product {code},{columns.map(cells => pick(edit rng, cells)).join(",")}"
  })

  var level = 25 + Int(rng.below(100))
  empty = List.filled_by(1 + rng.below(4), _ => {
    fitting = Fitting { level, depth: 200 + 100 * rng.below(3), max_kilograms: 6 + rng.below(30) }
    level += 60 + rng.below(260)
    Shelf { fitting }
  })

  var layout = samples.bay_of(rows, level, empty, width: 600)
  for _ in 0..empty.size * 4 {
    var shelves = layout.shelves
    block = Block { code: pick(edit rng, "A,B,C,D,E,F,G,H"), facings: 1 + rng.below(3) }
    shelves[rng.below(empty.size)].blocks.push(block)
    layout = layout.rearranged(shelves) catch _ { continue }
  }

  layout
}

test "a balance is the one that trying every set of heights gives" (seed: u32) {
  layout = crowded_bay(seed)
  expect balanced(layout).shelves == slowly_balanced(layout)
}

test "they agree on 2,000 bays, in many of which shelves move and blocks narrow" {
  set_time_limit(120s)
  var with_several_moves = 0, with_narrowing = 0
  for seed in 0..2000 {
    layout = crowded_bay(u32(seed))
    shelves = slowly_balanced(layout)
    expect balanced(layout).shelves == shelves

    var moved = 0, is_narrowed = false
    for index, was in layout.shelves {
      if shelves[index].fitting != was.fitting { moved += 1 }
      for place, block in was.blocks {
        if shelves[index].blocks[place].facings < block.facings { is_narrowed = true }
      }
    }

    if moved > 1 { with_several_moves += 1 }
    if is_narrowed { with_narrowing += 1 }
  }

  expect with_several_moves >= 20 and with_narrowing >= 100
}

// Half of the blocks get a backstop, and some shelves are then too weak to do without them.
fn with_backstops(layout: Layout, seed: u32) -> Layout {
  var rng = random.new(seed), shelves = layout.shelves
  for edit shelf in shelves {
    for edit block in shelf.blocks {
      if rng.below(2) == 0 { block.backstop = 1 + rng.below(3) }
    }
  }

  lighter = layout.rearranged(shelves) catch e { panic("{e}") }
  for index in 0..shelves.size {
    shelves[index].fitting.max_kilograms = lighter.full_grams(index) / 1000 + 1 + rng.below(10)
  }

  layout.rearranged(shelves) catch e { panic("{e}") }
}

test "they agree on 1,000 bays with backstops, many of which the balance changes" {
  set_time_limit(120s)
  var changed = 0
  for seed in 0..1000 {
    layout = with_backstops(crowded_bay(u32(seed)), u32(1000 + seed))
    shelves = slowly_balanced(layout)
    expect balanced(layout).shelves == shelves
    if shelves != layout.shelves { changed += 1 }
  }

  expect changed >= 200
}
