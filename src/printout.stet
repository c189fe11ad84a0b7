// The sheet that goes to the aisle: the picture, what's on each shelf, and the change list.
import time
import unicode { Align }
import extra/prompt/tables
import extra/tui { Frame }
import ./layout { Layout }
import ./picture { starred_name }
import ./supply { Band }
import ./week { Week }
import ./wording
import ./wrapping { wrapped }

const page_columns = 80
const millimeters_per_row = 50

pub fn printout(layout: Layout, last_week: Week, date: time.Date) -> Text {
  title =
    "SHELF PICTURE, {date}: a bay {layout.bay.width} mm wide and {layout.bay.height} mm high\n"
  sections = [
    title,
    bay_picture(layout),
    legend(),
    contents(layout),
    shortages(layout),
    changes(layout, last_week),
  ]
  sections.join("\n")
}

// A bay that's too wide for the page is printed in strips, one under another.
fn bay_picture(layout: Layout) -> Text {
  strips = picture.strips(layout, page_columns, layout.bay.height / millimeters_per_row)
  var text = ""
  for index, strip in strips {
    if index > 0 { text.add("\n") }
    if strips.size > 1 {
      text.add("Part {index + 1} of {strips.size}, from the left\n")
    }

    text.add("{strip.trim_end()}\n")
  }

  text
}

fn legend() -> Text {
  marks =
    Band.all.filter(band => not band.mark.is_empty()).map(band => "{band.mark} {band.meaning}")
  "Blocks show facings × and days of supply: {marks.join(", ")}.\nA * marks a member deal.\n"
}

fn contents(layout: Layout) -> Text {
  var text = "SHELVES, FROM THE TOP\n"
  for index, shelf in reverse layout.shelves {
    text.add("\n{picture.shelf_caption(layout, index)} · {shelf.fitting.depth} mm deep\n")
    if shelf.blocks.is_empty() { continue }

    var rows: List<List<Text>> = [
      ["#", "Code", "Product", "Wide", "Deep", "High", "Holds", "Lasts"],
    ]
    for place, block in shelf.blocks {
      product = layout.product(block)
      fill = layout.fill(index, block)
      var row: List<Text> = [
        "{place + 1}",
        block.code,
        starred_name(product),
        "{block.facings}",
        "{fill.deep}",
        "{fill.high}",
        "{block.facings * fill.packages()}",
        supply.supply_in(layout, product).days_text(),
      ]
      if block.backstop is not none { row.push("backstop") }
      rows.push(row)
    }

    text.add(page_table(rows, [:right, :left, :left, :right, :right, :right, :right]))
  }

  text
}

fn shortages(layout: Layout) -> Text {
  short = supply.shortages(layout)
  if short.is_empty() { return "Everything on the shelves lasts until its refill.\n" }

  var rows: List<List<Text>> = [["Product", "Holds", "Needs", "Lasts", "Refill"]]
  for product in short {
    stock = layout.stock(product.code)
    rows.push([
      starred_name(product),
      "{stock}",
      "{supply.needed(product)}",
      supply.supply(product, stock).days_text(),
      "{product.refill_days}d",
      if supply.is_short_from_lift(product, stock) { "due to the lift" } else { "" },
    ])
  }

  "RUNNING OUT BEFORE THE NEXT REFILL\n\n{page_table(rows, [:left, :right, :right, :right, :right])}"
}

fn changes(layout: Layout, last_week: Week) -> Text {
  steps = wording.change_list(last_week, layout)
  if steps.is_empty() { return "{wording.no_changes}\n" }

  advice = "{wording.how_to_read} Fill each block only as deep and high as its table above says."
  var text = "CHANGES FROM LAST WEEK\n\n{page_paragraph("", advice)}\n"
  for index, step in steps { text.add(page_paragraph("[ ] {index + 1}. ", step)) }
  text
}

// Wraps the widest cells, where a row wouldn't fit the page.
fn page_table(rows: [List<Text>], align: [Align]) -> Text {
  tables.render(rows, tables.Options {
    border: :borderless,
    has_header: false,
    align,
    width: page_columns,
  })
}

// Fits a paragraph to the page, with its later lines indented as far as the prefix.
fn page_paragraph(prefix: Str, paragraph: Str) -> Text {
  var text = ""
  for index, line in wrapped(paragraph, page_columns - prefix.size) {
    start = if index == 0 { copy prefix } else { " ".repeat(prefix.size) }
    text.add("{start}{line}\n")
  }

  text
}
