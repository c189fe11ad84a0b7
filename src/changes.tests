import ./samples { Sketch, shelf }

fn steps_for(before: [Shelf], after: [Shelf]) -> List<Step> {
  between(samples.catalog().value, samples.bay, samples.week_of(before), after)
}

// Does a step by hand, without checking it.
fn perform(edit shelves: List<Shelf>, step: Step) {
  match step {
    :take_off(spot, _) => _ = shelves[spot.shelf].blocks.remove(spot.place)
    :put_on(spot, block) => shelves[spot.shelf].blocks.insert(spot.place, block)
    :resize(spot, _, facings) => shelves[spot.shelf].blocks[spot.place].facings = facings
    :set_backstop(spot, _, backstop) => shelves[spot.shelf].blocks[spot.place].backstop = backstop
    :thin(_, _, _) => {}
    :remove_shelf(index, _) => _ = shelves.remove(index)
    :add_shelf(index, fitting) => shelves.insert(index, Shelf { fitting })
    :adjust_shelf(index, _, to) => shelves[index].fitting = to
  }
}

test "nothing is to be done if nothing has changed" (sketch: Sketch) {
  shelves = sketch.layout().shelves
  expect steps_for(shelves, shelves).is_empty()
}

test "after each step, the shelves are apart and the blocks have room" (
  first: Sketch,
  second: Sketch,
) {
  (before, after) = (first.layout(), second.layout())
  var shelves = before.shelves
  for step in steps_for(before.shelves, after.shelves) {
    perform(edit shelves, step)

    // Nobody refills between two steps. The packer's tests weigh what's really on the shelves.
    var unlimited = shelves
    for edit each in unlimited { each.fitting.max_kilograms = 10_000 }
    expect before.rearranged(unlimited) succeeds
  }

  expect shelves == after.shelves
}

test "even arrangements that don't fit lead to each other" (
  before: List<Shelf>,
  after: List<Shelf>,
) {
  var shelves = before
  for step in steps_for(before, after) { perform(edit shelves, step) }
  expect shelves == after
}

test "a shelf that had no room above it last week has nothing to thin" {
  steps = steps_for([shelf(100, "T1"), shelf(110)], [shelf(100, "T1"), shelf(500)])
  expect steps == [:adjust_shelf(1, shelf(110).fitting, shelf(500).fitting)]
}

test "the last stages clear away what the first ones left" {
  var sheet = Worksheet([shelf(100, "B1 T1"), shelf(500, "O2")])
  add_shelves(edit sheet, [shelf(100)])
  fill(edit sheet, 0, shelf(100, "T2").blocks)
  expect sheet.shelves == [shelf(100, "T2")]
}
