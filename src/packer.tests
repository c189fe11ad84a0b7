// Someone in the aisle who has only the printed sheet, and does just what its words say. It doesn't
// use the steps that the words were made from, so that a slip in the wording can't go unseen.
import time
import ./app { App }
import ./arrangement { Bay, Block, Fitting, Shelf }
import ./layout { Layout }
import ./printout { printout }
import ./measures { LimitKilograms, Millimeters }
import ./plan { Plan }
import ./products { Catalog, Product }
import ./samples { Sketch, layout_of, shelf }

type Packer {
  catalog: Frozen<Catalog>,
  bay: Bay,
  shelves: List<Shelf>,
  // The packages that really stand in each block. Moving a shelf doesn't change them.
  piles: List<List<Pile>> = [],
  sheet: Text = "",
}

// `product` is as the file gave it when the pile was put there.
data Pile { product: Product, deep: Int, high: Int }

// At worst, last week's shelves have just been refilled.
fn Packer.new(before: Layout) -> Packer {
  var packer = Packer { catalog: before.catalog, bay: before.bay, shelves: before.shelves }
  for index, each in before.shelves {
    packer.piles.push(each.blocks.map(block => packer.full_pile(index, block)))
  }

  packer
}

fn Packer.clearance(self, index: Size) -> Int {
  ceiling = if @shelves.get(index + 1) is some(above) {
    above.fitting.level - 25
  } else {
    @bay.height
  }

  ceiling - @shelves[index].fitting.level
}

fn Packer.full_pile(self, index: Size, block: Block) -> Pile {
  product = @catalog.value[block.code]
  var pile = Pile { product, deep: 0, high: 0 }
  depth = @shelves[index].fitting.depth
  while (pile.deep + 1) * product.depth <= depth and block.backstop != pile.deep { pile.deep += 1 }
  while (pile.high + 1) * product.height <= @clearance(index) and product.max_stack != pile.high {
    pile.high += 1
  }

  pile
}

fn Packer.is_told(self, words: Str) -> Bool { @sheet.words().list().join(" ").contains(words) }

// The packer doesn't have the product file's stack limits, so only the sheet can stop a new block
// from being stacked up to the shelf above.
fn Packer.new_pile(self, index: Size, block: Block) -> Pile {
  (code, full) = (block.code, @full_pile(index, block))
  if not @is_told("Fill each block only as deep and high as its table above says.") {
    return Pile { ..full, high: @clearance(index) / full.product.height }
  }

  (_, some(rest)) = @sheet.cut_text("\nShelf {index + 1} at ") else panic("the shelf has no table")
  rows = rest.cut_text("\n\n").0.lines()[2..].map(line => line.words().list())
  row = rows.first_where(cells => cells.get(1) == code) else panic("{code} isn't in the table")
  has_backstop = row.last() == "backstop"
  expect has_backstop == (block.backstop is not none)
  end = if has_backstop { row.size - 1 } else { row.size }
  Pile { ..full, deep: number(row[end - 4]), high: number(row[end - 3]) }
}

// A refill goes by today's stack limits, and takes nothing off.
fn Packer.refill(edit self) {
  for index, each in copy @shelves {
    for place, block in each.blocks {
      full = @full_pile(index, block)
      edit pile = @piles[index][place]
      pile.product.max_stack = full.product.max_stack
      (pile.deep, pile.high) = (max(pile.deep, full.deep), max(pile.high, full.high))
    }
  }
}

// No shelf is overloaded, and no package is crushed, hangs over an edge or is behind a backstop.
fn Packer.expect_safe(self) {
  for index, each in @shelves {
    var width = 0, grams = 0
    for place, block in each.blocks {
      pile = @piles[index][place]
      product = pile.product
      expect 0 < pile.deep * product.depth <= each.fitting.depth
      expect pile.deep <= (block.backstop else pile.deep)
      expect 0 < pile.high * product.height <= @clearance(index)
      width += block.facings * product.width
      grams += block.facings * pile.deep * pile.high * product.grams
    }

    expect @clearance(index) > 0 and width <= @bay.width
    expect grams <= each.fitting.max_kilograms * 1000
  }
}

// What a sentence has in place of each _ of a form, or none if it doesn't have that form.
fn blanks(sentence: Str, form: Str) -> List<Text>? {
  parts = form.split('_').list()
  var rest = try sentence.strip_prefix(parts[0]), found = List<Text>()
  for index, part in parts[1..] {
    if index == parts.size - 2 { return found + [copy try rest.strip_suffix(part)] }

    (blank, after) = rest.cut_text(part)
    found.push(blank)
    rest = try after
  }

  if rest.is_empty() { found } else { none }
}

fn number(text: Str) -> Int { text.to_int() else panic("{text} isn't a number") }

// Reads "3 wide", or "3 wide with a backstop at 2 deep".
fn described_block(code: Str, words: Str) -> Block {
  if blanks(words, "_ wide") is some([wide]) {
    Block { code, facings: number(wide) }
  } else if blanks(words, "_ wide with a backstop at _ deep") is some([wide, deep]) {
    Block { code, facings: number(wide), backstop: number(deep) }
  } else {
    panic("{words} isn't a block")
  }
}

fn Packer.follow(edit self, sentence: Str) {
  if blanks(sentence, "Shelf _, place _: _ [_]_.") is some([index, place, action, code, rest]) {
    verb = action.strip_suffix(" {@catalog.value[code].name}") else panic("wrong name: {sentence}")
    @handle_block(number(index) - 1, number(place) - 1, code, "{verb} it{rest}")
    @expect_safe()
  } else if blanks(sentence, "Shelf _: _.") is some([index, actions]) {
    for action in actions.split_text(", and ") {
      @handle_shelf(number(index) - 1, action)
      @expect_safe()
    }
  } else {
    panic("can't follow: {sentence}")
  }
}

fn Packer.handle_block(edit self, index: Size, place: Size, code: Str, action: Str) {
  today = @catalog.value[code]
  if blanks(action, "put on it, _") is some([words]) {
    block = described_block(code, words)
    @shelves[index].blocks.insert(place, block)
    @piles[index].insert(place, @new_pile(index, block))
    return
  }

  edit blocks = @shelves[index].blocks
  edit piles = @piles[index]
  expect blocks[place].code == code
  was = Product { ..piles[place].product, max_stack: today.max_stack }
  why = if was == today { "" } else { ", as its package has changed" }
  if blanks(action, "take off it, _{why}") is some([words]) {
    expect blocks.remove(place) == described_block(code, words)
    _ = piles.remove(place)
  } else if blanks(action, "take packages off it, leaving at most _ deep and _ high")
      is some([deep, high]) {
    left = Pile {
      ..piles[place],
      deep: min(piles[place].deep, number(deep)),
      high: min(piles[place].high, number(high)),
    }

    expect left != piles[place]
    piles[place] = left
  } else if blanks(action, "put in a backstop behind it, at _ deep") is some([deep]) {
    expect blocks[place].backstop is none
    blocks[place].backstop = number(deep)
  } else if blanks(action, "move the backstop behind it from _ to _ deep") is some([from, to]) {
    expect blocks[place].backstop == number(from) and from != to
    blocks[place].backstop = number(to)
  } else if action == "take out the backstop behind it" {
    expect blocks[place].backstop is not none
    blocks[place].backstop = none
  } else if blanks(action, "_ it from _ to _") is some([verb, from, to]) {
    expect blocks[place].facings == number(from) and from != to
    expect verb == if number(to) > number(from) { "widen" } else { "narrow" }
    blocks[place].facings = number(to)
    if verb == "widen" {
      expect was == today
      @piles[index][place] = @new_pile(index, @shelves[index].blocks[place])
    }
  } else {
    panic("can't {action}")
  }
}

fn Packer.handle_shelf(edit self, index: Size, action: Str) {
  if blanks(action, "put in a shelf at _ mm, _ mm deep for _ kg") is some([level, depth, limit]) {
    fitting = Fitting { level: number(level), depth: number(depth), max_kilograms: number(limit) }
    @shelves.insert(index, Shelf { fitting })
    @piles.insert(index, [])
  } else if blanks(action, "take out the shelf at _ mm") is some([level]) {
    removed = @shelves.remove(index)
    _ = @piles.remove(index)
    expect removed.fitting.level == number(level) and removed.blocks.is_empty()
  } else if blanks(action, "swap it for one _ mm deep for _ kg") is some([depth, limit]) {
    edit fitting = @shelves[index].fitting
    expect (fitting.depth, fitting.max_kilograms) != (number(depth), number(limit))
    (fitting.depth, fitting.max_kilograms) = (number(depth), number(limit))
  } else if blanks(action, "_ it from _ to _ mm") is some([verb, from, to]) {
    expect @shelves[index].fitting.level == number(from) and from != to
    expect verb == if number(to) > number(from) { "raise" } else { "lower" }
    @shelves[index].fitting.level = number(to)
  } else {
    panic("can't {action}")
  }
}

// A week starts with one product file. The saved plan is later changed and printed with another.
fn printed_sheet(before: Layout, after: Layout) -> Text {
  var app = App(before.catalog, Plan { ..Plan(before.bay), this_week: before.shelves })
  app.start_week()
  saved = Plan.from_json(app.plan_to_save().to_json().bytes)

  app = App(after.catalog, Plan { ..saved, this_week: after.shelves })
  printout(app.layout, app.last_week, time.Date.of(2027, 1, 8) else panic("that's a date"))
}

// The sheet's numbered sentences, each on one line again.
fn sentences_on(sheet: Str) -> List<Text> {
  var sentences = List<Text>()
  for paragraph in sheet.split_text("\n[ ] ").list()[1..] {
    line = paragraph.words().list().join(" ")
    sentences.push(line.strip_prefix("{sentences.size + 1}. ") else panic("misnumbered: {line}"))
  }

  expect sheet.contains("Nothing has changed") == sentences.is_empty()
  sentences
}

fn reset_by_the_sheet(before: Layout, after: Layout) {
  var packer = Packer(before)
  packer.catalog = after.catalog
  packer.sheet = printed_sheet(before, after)
  may_refill = not packer.is_told("refill nothing until the last is done")
  for sentence in sentences_on(packer.sheet) {
    if may_refill { packer.refill() }
    packer.follow(sentence)
  }

  expect packer.shelves == after.shelves

  // A refill then gives just the packages that this week's plan counts on.
  packer.refill()
  expect packer.piles == Packer(after).piles
}

test "following the printed words is safe at each step, and gives exactly this week's arrangement" (
  first: Sketch,
  second: Sketch,
) {
  reset_by_the_sheet(first.layout(), second.layout())
}

test "so it is when the names are long enough to wrap" (first: Sketch, second: Sketch) {
  catalog = samples.catalog_of(
    samples.products_file.replace(
      "Beans",
      "Baked beans in a rich tomato sauce: 410 g (6 to a tray)",
    )
  )
  reset_by_the_sheet(first.layout(catalog), second.layout(catalog))
}

type Measure = width | height | depth | weight | stack

// The sample products, after each revision has changed one measure of one of them.
fn revised(revisions: [(u8, Measure, Bool)]) -> Frozen<Catalog> {
  var all = samples.catalog().value.values()
  for (index, measure, grows) in revisions.first_items(4) {
    edit product = all[index % all.size]
    halves = if grows { 3 } else { 1 }
    match measure {
      :width => product.width = product.width * halves / 2
      :height => product.height = product.height * halves / 2
      :depth => product.depth = product.depth * halves / 2
      :weight => product.grams = product.grams * halves / 2
      :stack => product.max_stack = if grows { none } else { 1 }
    }
  }

  catalog: Catalog = Map.of(all, product => (product.code, product))
  Frozen.of(catalog)
}

test "so it is when packages have changed since last week" (
  first: Sketch,
  second: Sketch,
  revisions: List<(u8, Measure, Bool)>,
) {
  catalog = revised(revisions)
  reset_by_the_sheet(first.layout(), first.layout(catalog))
  reset_by_the_sheet(first.layout(), second.layout(catalog))
}

test "every kind of step can be followed, there and back" {
  one = layout_of([shelf(100, "M2 O3 B1"), shelf(500, "T1"), shelf(700)])
  other = layout_of([shelf(75, "M3 O1", 90), shelf(550, "B2 T1")])
  reset_by_the_sheet(one, other)
  reset_by_the_sheet(other, one)
}

test "so can every step for a backstop, on a shelf that's near its weight limit in both weeks" {
  one = layout_of([shelf(100, "B4 O2/1 M1/1", 23), shelf(500, "T1/2")])
  other = layout_of([shelf(100, "B5/1 O1/3 M1 T1/2", 19), shelf(500)])
  reset_by_the_sheet(one, other)
  reset_by_the_sheet(other, one)
}

// One block of 100 mm cubes that weigh 500 g, under an empty shelf. It's none if that doesn't fit.
fn cubes(
  facings: Int,
  level: Millimeters,
  depth: Millimeters,
  limit: LimitKilograms,
  above: Millimeters,
) -> Layout? {
  catalog = samples.catalog_of("{samples.products_file}\nC,Cube,100,100,100,500,,1,,1")
  var lower = shelf(level, "C{facings}", limit)
  lower.fitting.depth = depth
  Layout.new(catalog, samples.bay, [lower, shelf(above)]) catch _ { none }
}

test "the top layers come off before a weaker shelf goes in" {
  (some(before), some(after)) =
    (cubes(10, 100, 400, 80, 525), cubes(10, 75, 400, 40, 300)) else panic("both fit")
  reset_by_the_sheet(before, after)
  expect sentences_on(printed_sheet(before, after)) == [
    "Shelf 1, place 1: take packages off Cube [C], leaving at most 4 deep and 2 high.",
    "Shelf 1: lower it from 100 to 75 mm, and swap it for one 400 mm deep for 40 kg.",
    "Shelf 2: lower it from 525 to 300 mm.",
  ]
}

test "the sheet warns against a refill, which would overload the weaker shelf" {
  (some(before), some(after)) =
    (cubes(10, 100, 400, 80, 525), cubes(10, 75, 400, 40, 300)) else panic("both fit")
  expect printed_sheet(before, after).contains("refill nothing until")
}

test "any block that's at its weight limit can safely become any other" {
  var layouts = List<Layout>()
  for facings in [5, 10] {
    for depth in [200, 400] {
      for (level, above) in [(75, 300), (100, 525), (300, 525), (300, 725)] {
        limit = facings * (depth / 100) * ((above - level) / 100) / 2
        layouts.push(cubes(facings, level, depth, limit, above) else panic("it just fits"))
      }
    }
  }

  for before in layouts {
    for after in layouts { reset_by_the_sheet(before, after) }
  }
}
