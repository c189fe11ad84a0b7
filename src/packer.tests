// Someone in the aisle who has only the printed sheet, and does just what its words say. It doesn't
// use the steps that the words were made from, so that a slip in the wording can't go unseen.
import time
import ./arrangement { Block, Fitting, Shelf }
import ./layout { Layout }
import ./printout { printout }
import ./products { Catalog }
import ./samples { Sketch, layout_of, shelf }

type Packer { catalog: Frozen<Catalog>, shelves: List<Shelf> }

// What a sentence has in place of each _ of a form, or none if it doesn't have that form.
fn blanks(sentence: Str, form: Str) -> List<Text>? {
  parts = form.split('_').list()
  var rest = try sentence.strip_prefix(parts[0]), found = List<Text>()
  for index, part in parts[1..] {
    if index == parts.size - 2 { return found + [copy try rest.strip_suffix(part)] }

    (blank, after) = rest.cut_text(part)
    found.push(blank)
    rest = try after
  }

  if rest.is_empty() { found } else { none }
}

fn number(text: Str) -> Int { text.to_int() else panic("{text} isn't a number") }

fn Packer.follow(edit self, sentence: Str) {
  if blanks(sentence, "Shelf _, place _: _ [_]_.") is some([index, place, action, code, rest]) {
    verb = action.strip_suffix(" {@catalog.value[code].name}") else panic("wrong name: {sentence}")
    @handle_block(number(index) - 1, number(place) - 1, code, "{verb} it{rest}")
  } else if blanks(sentence, "Shelf _: _.") is some([index, actions]) {
    for action in actions.split_text(", and ") { @handle_shelf(number(index) - 1, action) }
  } else {
    panic("can't follow: {sentence}")
  }
}

fn Packer.handle_block(edit self, index: Size, place: Size, code: Str, action: Str) {
  edit blocks = @shelves[index].blocks
  if blanks(action, "put on it, _ wide") is some([wide]) {
    blocks.insert(place, Block { code, facings: number(wide) })
    return
  }

  expect blocks[place].code == code
  if blanks(action, "take off it, _ wide") is some([wide]) {
    expect blocks.remove(place).facings == number(wide)
  } else if blanks(action, "_ it from _ to _") is some([verb, from, to]) {
    expect blocks[place].facings == number(from) and from != to
    expect verb == if number(to) > number(from) { "widen" } else { "narrow" }
    blocks[place].facings = number(to)
  } else {
    panic("can't {action}")
  }
}

fn Packer.handle_shelf(edit self, index: Size, action: Str) {
  if blanks(action, "put in a shelf at _ mm, _ mm deep for _ kg") is some([level, depth, limit]) {
    fitting = Fitting { level: number(level), depth: number(depth), max_kilograms: number(limit) }
    @shelves.insert(index, Shelf { fitting })
  } else if blanks(action, "take out the shelf at _ mm") is some([level]) {
    removed = @shelves.remove(index)
    expect removed.fitting.level == number(level) and removed.blocks.is_empty()
  } else if blanks(action, "swap it for one _ mm deep for _ kg") is some([depth, limit]) {
    edit fitting = @shelves[index].fitting
    expect (fitting.depth, fitting.max_kilograms) != (number(depth), number(limit))
    (fitting.depth, fitting.max_kilograms) = (number(depth), number(limit))
  } else if blanks(action, "_ it from _ to _ mm") is some([verb, from, to]) {
    expect @shelves[index].fitting.level == number(from) and from != to
    expect verb == if number(to) > number(from) { "raise" } else { "lower" }
    @shelves[index].fitting.level = number(to)
  } else {
    panic("can't {action}")
  }
}

// The sheet's numbered sentences, each on one line again.
fn printed_sentences(before: Layout, after: Layout) -> List<Text> {
  sheet = printout(after, before.shelves, time.Date.of(2027, 1, 8) else panic("that's a date"))
  var sentences = List<Text>()
  for paragraph in sheet.split_text("\n[ ] ").list()[1..] {
    line = paragraph.words().list().join(" ")
    sentences.push(line.strip_prefix("{sentences.size + 1}. ") else panic("misnumbered: {line}"))
  }

  expect sheet.contains("Nothing has changed") == sentences.is_empty()
  sentences
}

fn reset_by_the_sheet(before: Layout, after: Layout) {
  var packer = Packer { catalog: before.catalog, shelves: before.shelves }
  for sentence in printed_sentences(before, after) { packer.follow(sentence) }
  expect packer.shelves == after.shelves
}

test "following the printed words gives exactly this week's arrangement" (
  first: Sketch,
  second: Sketch,
) {
  reset_by_the_sheet(first.layout(), second.layout())
}

test "so it does when the names are long enough to wrap" (first: Sketch, second: Sketch) {
  catalog = samples.catalog_of(
    samples.products_file.replace(
      "Beans",
      "Baked beans in a rich tomato sauce: 410 g (6 to a tray)",
    )
  )
  reset_by_the_sheet(first.layout(catalog), second.layout(catalog))
}

test "every kind of step can be followed, there and back" {
  one = layout_of([shelf(100, "M2 O3 B1"), shelf(500, "T1"), shelf(700)])
  other = layout_of([shelf(75, "M3 O1", 90), shelf(550, "B2 T1")])
  reset_by_the_sheet(one, other)
  reset_by_the_sheet(other, one)
}
