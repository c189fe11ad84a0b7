import ./arrangement { Bay, Block, Rows, Shelf }
import ./products { Catalog, Label, Product }
import ./samples { Sketch, layout_of, shelf }

fn printed(layout: Layout, last_week: [Shelf]) -> Text {
  date = time.Date.of(2027, 1, 8) else panic("that's a date")
  printout(layout, samples.week_of(last_week), date)
}

test "the sheet has the picture, the shelves, the shortages and the changes" {
  layout = layout_of([shelf(100, "M2 O1 B3"), shelf(600, "T4")])
  expect printed(layout, [shelf(100, "M2 O2 B3"), shelf(550, "T4")]).trim_end() == """
    SHELF PICTURE, 2027-01-08: a bay 1000 mm wide and 1000 mm high

    ╭──────────────────────────────────────────────────────────────────────────────╮
    │┌───────────┬──────────┬───────────┬──────────┐                               │
    ││Tea                                          │                               │
    ││                                             │                               │
    ││                                             │                               │
    ││                                             │                               │
    ││                                             │                               │
    ││                                             │                               │
    ││4× 25.0d+                                    │                               │
    ┝━ Shelf 2 at 600 mm · 10.0 of 50 kg · 400 mm free ━━━━━━━━━━━━━━━━━━━━━━━━━━━━┥
    │                                                                              │
    │                                                                              │
    │                                                                              │
    │┌───────────────┬─────────────┐                                               │
    ││*Maize                       │┌──────┐                                       │
    ││                             ││Oil   │┌───────┬───────┬─────┐                │
    ││                             ││      ││Beans                │                │
    ││                             ││      ││                     │                │
    ││2× 1.3d!                     ││4.0d+ ││3× 4.8d              │                │
    ┝━ Shelf 1 at 100 mm · 36.0 of 50 kg · 200 mm free ━━━━━━━━━━━━━━━━━━━━━━━━━━━━┥

    Blocks show facings × and days of supply: ! runs out, ~ tight, + ample.
    A * marks a member deal.

    SHELVES, FROM THE TOP

    Shelf 2 at 600 mm · 10.0 of 50 kg · 400 mm free · 400 mm deep
    #  Code  Product  Wide  Deep  High  Holds  Lasts
    1  T     Tea         4     5     5    100  25.0d+

    Shelf 1 at 100 mm · 36.0 of 50 kg · 200 mm free · 400 mm deep
    #  Code  Product  Wide  Deep  High  Holds  Lasts
    1  M     *Maize      2     2     1      4  1.3d!
    2  O     Oil         1     4     1      4  4.0d+
    3  B     Beans       3     4     2     24  4.8d

    RUNNING OUT BEFORE THE NEXT REFILL

    Product  Holds  Needs  Lasts  Refill
    *Maize       4      6  1.3d!      2d  due to the lift

    CHANGES FROM LAST WEEK

    Do these in order, and refill nothing until the last is done. Shelves count from
    the bottom and places from the left, as they are at that step. Fill each block
    only as deep and high as its table above says.

    [ ] 1. Shelf 1, place 2: narrow Oil [O] from 2 to 1.
    [ ] 2. Shelf 2: raise it from 550 to 600 mm.
    """
}

test "the sheet lists just the products that run out, deals first and then the soonest" (
  sketch: Sketch,
) {
  layout = sketch.layout()
  sheet = printed(layout, layout.shelves)
  rows = (sheet.cut_text("Refill\n").1 else "").cut_text("\n\n").0.lines()
  expect rows.map(row => copy row.trim_prefix("*")[..1]).sorted() == samples.running_out(layout)
  expect sheet.contains("Everything on the shelves lasts") == rows.is_empty()

  // Whatever runs out has less than ten days, so its days sort as text.
  expect rows.map(row => (not row.starts_with("*"), row.words().list()[3])).is_sorted()
}

test "a block's row says if it has a backstop" {
  layout = layout_of([shelf(100, "O1 B3/2")])
  expect printed(layout, layout.shelves).contains("""
    #  Code  Product  Wide  Deep  High  Holds  Lasts
    1  O     Oil         1     4     1      4  4.0d+
    2  B     Beans       3     2     2     12  2.4d!  backstop
    """)
}

fn fits_the_page(sheet: Str) -> Bool { sheet.lines().all(line => tui.display_width(line) <= 80) }

test "a wide bay is printed in strips that fit the page" {
  layout = Layout(samples.catalog(), Bay { width: 2400, height: 600 }, [shelf(100, "T12 O5", 60)])
  sheet = printed(layout, layout.shelves)
  expect sheet.contains("│Tea") and sheet.contains("│Oil") and sheet.contains("Nothing has changed")
  expect fits_the_page(sheet)
}

// The sheet for a new block of a member deal that runs out.
fn printed_maize(code: Label, name: Label, backstop: Rows? = none) -> Text {
  maize = Product { ..samples.catalog().value["M"], code, name }
  catalog: Catalog = Map.of_pairs([(copy code[..], maize)])
  stocked = Shelf { ..shelf(100), blocks: [Block { code, facings: 2, backstop }] }
  printed(Layout(Frozen.of(catalog), Bay { width: 1000, height: 500 }, [stocked]), [shelf(100)])
}

test "a barcode and a long name don't push the days of supply off the page" {
  sheet = printed_maize("6001234567890", "Super fine white maize meal, fortified, 5 kg")
  expect fits_the_page(sheet) and sheet.contains("1.3d!      2d  due to the lift")
}

test "nor do they push a backstop off it" {
  sheet = printed_maize("6001234567890", "Super fine white maize meal, fortified, 5 kg", 1)
  expect fits_the_page(sheet) and sheet.contains("0.6d!  backstop")
}

test "the sheet fits the page whatever a product is called" (
  code: Label,
  name: Label,
  repeats: u8,
) {
  expect fits_the_page(printed_maize(code, name.repeat(1 + Int(repeats) % 20)))
}

test "a name can't send commands to the terminal or the printer" {
  catalog = samples.catalog_of(samples.products_file.replace("Beans", "\"Be\x1b[2J\x0cans\""))
  sheet = printed(Layout(catalog, samples.bay, [shelf(100, "B1")]), [shelf(100)])
  expect sheet.bytes.all(byte => byte >= ' ' or byte == '\n')
}

// Each strip of the picture, down to its bottom shelf. A strip may have blank rows.
fn strips_of(sheet: Str) -> List<Text> {
  var strips = List<Text>(), strip = ""
  for line in sheet.cut_text("Blocks show").0.lines()[1..] {
    strip.add("{line}\n")
    if line.contains("Shelf 1 at") { strips.push(replace(edit strip, "").trim()) }
  }

  strips
}

// What's written in a strip's blocks.
fn words_in_blocks(strip: Str) -> List<Text> {
  rows = strip.lines().filter(line => not line.contains("━") and not line.starts_with("Part "))
  rows
    .flat_map(row => row.replace("│", " ").words().map(word => copy word))
    .filter(word => not ["─", "┌", "┐", "┬", "╭", "╮"].any(line => word.contains(line)))
}

test "a figure isn't cut in two between a wide bay's strips" {
  rows: List<Text> = ["A,Apples,105,150,100,100,1,1,,1", "B,Beans,100,150,100,100,1,1.5,,14"]
  stocked = Shelf { ..shelf(100, "A8 B4"), fitting: arrangement.standard_fitting(100) }
  layout = samples.bay_of(rows, 400, [stocked], 1800)
  [first, second] = strips_of(printed(layout, layout.shelves)) else panic("it isn't in two strips")
  expect words_in_blocks(first) == ["Apples", "8×", "32.0d+"]
  expect words_in_blocks(second) == ["Beans", "4×", "10.6d!"]
  expect first.starts_with("Part 1 of 2, from the left\n╭")
  expect second.starts_with("Part 2 of 2, from the left\n─")
}

// What's between two of a row's upright lines, cut where each strip of 80 columns ends.
fn cells(row: Str) -> List<List<Text>> {
  var found = List<List<Text>>(), parts = List<Text>()
  for column, character in row.char_list() {
    if character == '│' {
      if not parts.is_empty() { found.push(replace(edit parts, [])) }
    } else {
      if parts.is_empty() or column % 80 == 0 { parts.push("") }
      parts[parts.size - 1].push_char(character)
    }
  }

  found
}

test "every block has its name and as many figures as fit, once and whole, in one headed strip" (
  sketch: samples.WideSketch,
) {
  layout = sketch.layout()
  strips = strips_of(printed(layout, layout.shelves))

  // The strips are laid side by side, and read upward from the shelf.
  rows = List.filled_by(3, up => {
    cells(strips.map(strip => strip.lines().reversed()[up].pad_end(80)).join(""))
  })

  for place, block in layout.shelves[0].blocks {
    room = rows[1][place].map(part => part.char_count()).max() else 0
    cover = supply.supply_in(layout, layout.product(block))
    labels = ["{block.facings}× {cover.days_text()}", cover.days_text(), cover.band.mark]
    label = labels.first_where(text => text.char_count() <= room) else ""
    expect written(rows[1][place]) == written([label])
    expect written(rows[2][place]) == [tui.truncate("2.5kg", room)]
  }

  expect (strips.size == 1) == (layout.bay.width <= 1560)
  for index, strip in strips {
    start = if strips.size == 1 {
      "╭"
    } else {
      "Part {index + 1} of {strips.size}, from the left\n"
    }

    expect strip.starts_with(start)
  }
}

fn written(parts: [Text]) -> List<Text> {
  parts.filter(part => not part.is_blank()).map(part => copy part.trim())
}
