import ./arrangement { Shelf }
import ./samples { layout_of, shelf }

fn list_for(before: [Shelf], take after: List<Shelf>) -> List<Text> {
  change_list(samples.week_of(before), layout_of(after))
}

test "room is made first, then the shelves move, and then they're filled" {
  before = [shelf(100, "M2 O3 B1"), shelf(500, "T1"), shelf(700)]
  expect list_for(before, [shelf(100, "M3 O1"), shelf(550, "B2 T1"), shelf(750)]) == [
    "Shelf 1, place 3: take off Beans [B], 1 wide.",
    "Shelf 1, place 2: narrow Oil [O] from 3 to 1.",
    "Shelf 3: raise it from 700 to 750 mm.",
    "Shelf 2: raise it from 500 to 550 mm.",
    "Shelf 1, place 1: widen Maize [M] from 2 to 3.",
    "Shelf 2, place 1: put on Beans [B], 2 wide.",
  ]
}

test "a shelf that's put in or taken out doesn't disturb those above it" {
  two = [shelf(100, "B1"), shelf(700, "T1 O1")]
  three = [shelf(100, "B1"), shelf(400, "T2"), shelf(700, "T1 O1")]
  expect list_for(two, copy three[..]) == [
    "Shelf 2: put in a shelf at 400 mm, 400 mm deep for 50 kg.",
    "Shelf 2, place 1: put on Tea [T], 2 wide.",
  ]
  expect list_for(three, copy two[..])
    == ["Shelf 2, place 1: take off Tea [T], 2 wide.", "Shelf 2: take out the shelf at 400 mm."]
}

test "only the block that moved along a shelf is handled" {
  expect list_for([shelf(100, "B1 T1 O1")], [shelf(100, "T1 O1 B1")]) == [
    "Shelf 1, place 1: take off Beans [B], 1 wide.",
    "Shelf 1, place 3: put on Beans [B], 1 wide.",
  ]
}

test "a stronger shelf is swapped in, and a product that's no longer listed goes by its code" {
  expect list_for([shelf(100, "X1")], [shelf(75, max_kilograms: 90)]) == [
    "Shelf 1, place 1: take off an unlisted product [X], 1 wide.",
    "Shelf 1: lower it from 100 to 75 mm, and swap it for one 400 mm deep for 90 kg.",
  ]
}

test "the rows behind a new backstop come off first, and it's set before its block is widened" {
  expect list_for([shelf(100, "B2 O1/1 T1/2")], [shelf(100, "B3/2 O1/3 T1")]) == [
    "Shelf 1, place 1: take packages off Beans [B], leaving at most 2 deep and 2 high.",
    "Shelf 1, place 1: put in a backstop behind Beans [B], at 2 deep.",
    "Shelf 1, place 1: widen Beans [B] from 2 to 3.",
    "Shelf 1, place 2: move the backstop behind Oil [O] from 1 to 3 deep.",
    "Shelf 1, place 3: take out the backstop behind Tea [T].",
  ]
}

test "a backstop comes off and goes on with its block" {
  expect list_for([shelf(100, "B2/3"), shelf(500)], [shelf(100), shelf(500, "B2/3")]) == [
    "Shelf 1, place 1: take off Beans [B], 2 wide with a backstop at 3 deep.",
    "Shelf 2, place 1: put on Beans [B], 2 wide with a backstop at 3 deep.",
  ]
}

// The list for a block of beans that stays where it is, after one edit to the product file.
fn list_after_edit(from: Str, to: Str) -> List<Text> {
  before = layout_of([shelf(100, "B2")])
  catalog = samples.catalog_of(samples.products_file.replace(from, to))
  change_list(Week(before), Layout(catalog, before.bay, before.shelves))
}

test "old packages are replaced, and a stack that's now too high is thinned" {
  expect list_after_edit("100,500,2", "100,450,2") == [
    "Shelf 1, place 1: take off Beans [B], 2 wide, as its package has changed.",
    "Shelf 1, place 1: put on Beans [B], 2 wide.",
  ]
  expect list_after_edit("100,500,2", "100,500,1")
    == ["Shelf 1, place 1: take packages off Beans [B], leaving at most 4 deep and 1 high."]
}

test "new sales or a new name need no step" {
  expect list_after_edit("2,5,,3", "2,9,40,2").is_empty()
  expect list_after_edit("Beans", "Baked beans").is_empty()
}
