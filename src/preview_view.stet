// Draws the preview of a balance.
import extra/term_ui as ui
import extra/tui { Style }
import ./picture { band_style, starred_name }
import ./preview { Preview, ProductChange }
import ./products { Product }
import ./supply { Supply }

const bold = Style { bold: true }

// A heading, or a position in one of the preview's lists.
type Row = heading(Text) | shelf(Size) | product(Size) | shortage(Size)

pub fn show(preview: Preview) {
  if preview.shortage_count == 0 {
    return ui.text("Nothing runs out, so there's nothing to cure.")
  }

  ui.text(summary(preview), style: bold)
  rows = section("Shelves that move", preview.shelf_changes.size, index => :shelf(index))
    + section("Products that change", preview.product_changes.size, index => :product(index))
    + section("Still running out", preview.still_short.size, index => :shortage(index))
  ui.scroll_list("preview", rows.size, index => show_row(preview, rows[index]))
}

fn summary(preview: Preview) -> Text {
  if preview.cured_count() == 0 { return "Nothing can be cured." }

  shortages = preview.shortage_count.with_noun("shortage", "shortages")
  moved = preview.shelf_changes.size
  shelves = if moved == 0 { "no shelf" } else { moved.with_noun("shelf", "shelves") }
  "Cures {preview.cured_count()} of {shortages}, and moves {shelves}."
}

fn section(heading: Str, count: Size, row: fn(Size) -> Row) -> List<Row> {
  var rows = List.filled_by(count, index => row(index))
  if count > 0 { rows.insert(0, :heading(heading)) }
  rows
}

fn show_row(preview: Preview, row: Row) {
  match row {
    :heading(text) => ui.label(text, style: bold)
    :shelf(index) => {
      change = preview.shelf_changes[index]
      named_row(
        "Shelf {change.shelf + 1}",
        () => ui.label("{change.levels.0} → {change.levels.1} mm"),
      )
    }
    :product(index) => product_row(preview.product_changes[index])
    :shortage(index) => shortage_row(preview, preview.still_short[index])
  }
}

// The figures take the room that they need, and the name wraps in what's left.
fn named_row(name: Str, figures: fn()) {
  ui.row(gap: 1, () => {
    ui.label("", width: :fixed(1))
    ui.column(width: :fill, () => ui.text(name))
    figures()
  })
}

fn product_row(change: ProductChange) {
  (before, after) = change.facings
  named_row(starred_name(change.product), () => {
    ui.label("{before.sum()} → {after.sum()} facings ")
    days_label(change.supplies.0)
    ui.label("→")
    days_label(change.supplies.1)
  })

  // A total doesn't say which block changes, and hides one that widens as another narrows.
  if before.size > 1 and before != after {
    ui.text("    its blocks, from the bottom up: {sum_text(before)} → {sum_text(after)}")
  }
}

fn sum_text(numbers: [Int]) -> Text { numbers.map(number => "{number}").join(" + ") }

fn days_label(cover: Supply) {
  ui.label(cover.days_text().pad_start(6), style: band_style(cover.band))
}

fn shortage_row(preview: Preview, product: Product) {
  named_row(starred_name(product), () => {
    ui.label("holds {preview.after.stock(product.code)}, needs {supply.needed(product)}")
  })
}
