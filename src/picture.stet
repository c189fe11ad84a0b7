// Draws a bay from the front, with a box for each block and a line for each shelf.
import extra/tui { Color, Frame, Style }
import ./arrangement { Spot }
import ./layout { Layout }
import ./measures { kilograms_text }
import ./products { Product }
import ./supply { Band }

// A block needs one row for its name, and one for its days of supply.
const min_rows = 2

// Any coarser than this, names can't be read. So a wide bay scrolls instead.
const max_millimeters_per_column = 20

// Fixed colors, since black text can't be read on some terminals' own red and blue.
table band_color(band: Band) -> Color {
  :short  => :numbered(203)
  :tight  => :numbered(221)
  :enough => :numbered(114)
  :ample  => :numbered(111)
}

pub fn band_style(band: Band) -> Style {
  Style { color: :numbered(16), background: band_color(band) }
}

pub fn starred_name(product: Product) -> Text {
  if product.is_member_deal() { "*{product.name}" } else { product.name }
}

// The selected block has a border of its own, so that it shows without colors too.
table Border | left: Str | top: Str | divider: Str | right: Str | side: Str {
  plain      | "┌"       | "─"      | "┬"          | "┐"        | "│"
  selected   | "╔"       | "═"      | "╤"          | "╗"        | "║"
}

// How large the picture is. `columns` is the width between the uprights, and `rows` has the height
// of the space above each shelf.
pub data Scale { columns: Int, rows: List<Int> }

// The largest scale at which the bay fits in this many columns and rows, unless that's unreadable.
pub fn Scale.to_fit(layout: Layout, columns: Int, rows: Int) -> Scale {
  count = layout.shelves.size
  total = layout.bay.height
  var scale = Scale {
    columns: max(columns - 2, layout.bay.width.ceil_div(max_millimeters_per_column)),
    rows: List.filled(count, min_rows),
  }

  for bay_rows in 1..=rows * 2 {
    larger =
      List.filled_by(count, shelf => max(min_rows, layout.headroom(shelf) * bay_rows / total))
    if 1 + count + larger.sum() > rows { break }
    scale.rows = larger
  }

  scale
}

pub fn Scale.width(self) -> Int { @columns + 2 }

pub fn Scale.height(self) -> Int { @board_row(0) + 1 }

// The row of a shelf's own line. Row 0 is the top of the bay.
fn Scale.board_row(self, shelf: Size) -> Int { @rows[shelf..].sum(rows => rows + 1) }

// The column at this distance from the left upright, which is in column 0.
fn Scale.column(self, layout: Layout, millimeters: Int) -> Int {
  1 + (millimeters * @columns + layout.bay.width / 2) / layout.bay.width
}

// The part of a picture that a frame shows, by the column and row of its top left corner.
pub data Corner { column: Int, row: Int }

// Where to scroll so that the selection is in the middle of a frame, as far as the edges allow.
pub fn Scale.corner_for(self, layout: Layout, selected: Spot, frame: Frame) -> Corner {
  column = @column(layout, layout.left_edge(selected)) - frame.columns / 2
  row = @board_row(selected.shelf) - frame.rows / 2 - 1
  Corner {
    column: max(min(column, @width() - frame.columns), 0),
    row: max(min(row, @height() - frame.rows), 0),
  }
}

// A frame's columns from `start`, up to but not including `end`.
data Span { start: Int, end: Int }

// `starts` has the picture's first column in each frame that shows it: this one, and any other
// strips of the same size.
pub fn draw(
  edit frame: Frame,
  layout: Layout,
  scale: Scale,
  corner: Corner,
  selected: Spot?,
  starts: [Int],
) {
  left = -corner.column
  frames = starts.map(column => Span { start: left + column, end: left + column + frame.columns })
  frame.put(left, -corner.row, "╭{"─".repeat(scale.columns)}╮", Style {})
  for index, shelf in layout.shelves {
    board = scale.board_row(index) - corner.row
    if board < 0 or board - scale.rows[index] >= frame.rows { continue }

    for row in board - scale.rows[index]..board {
      frame.put(left, row, "│{" ".repeat(scale.columns)}│", Style {})
    }

    is_selected = selected?.shelf == index
    style = Style { bold: is_selected, color: if is_selected { :cyan } else { :usual } }
    frame.put(left, board, "┝{"━".repeat(scale.columns)}┥", style)
    caption = "{if is_selected { "▶" } else { "━" }} {shelf_caption(layout, index)} "
    frame.put(1, board, tui.truncate(caption, min(scale.columns, max(frame.columns - 2, 0))), style)

    var edge = 0
    for place, block in shelf.blocks {
      product = layout.product(block)
      dividers = List.filled_by(block.facings + 1, facing => {
        scale.column(layout, edge + facing * product.width) + left
      })

      edge += layout.width(block)
      stacked = layout.fill(index, block).high * product.height
      rows = (stacked * scale.rows[index]).ceil_div(layout.headroom(index))
      outline = Outline { dividers, top: board - max(rows, min_rows), bottom: board - 1 }
      is_chosen = selected == Spot { shelf: index, place }
      draw_block(edit frame, frames, outline, product, supply.supply_in(layout, product), is_chosen)
    }
  }
}

pub fn shelf_caption(layout: Layout, shelf: Size) -> Text {
  fitting = layout.shelves[shelf].fitting
  load = "{kilograms_text(layout.full_grams(shelf))} of {fitting.max_kilograms} kg"
  "Shelf {shelf + 1} at {fitting.level} mm · {load} · {layout.free_width(shelf)} mm free"
}

// A block's cells. `dividers` has the column where each facing starts, and then the one after the
// last.
data Outline { dividers: List<Int>, top: Int, bottom: Int }

fn draw_block(
  edit frame: Frame,
  frames: [Span],
  outline: Outline,
  product: Product,
  cover: supply.Supply,
  is_selected: Bool,
) {
  facings = outline.dividers.size - 1
  left = outline.dividers[0]
  width = outline.dividers[facings] - left
  if width == 0 or left + width < 0 or left >= frame.columns { return }

  border = if is_selected { Border.selected } else { Border.plain }
  style = Style { ..band_style(cover.band), bold: is_selected }
  has_lid = outline.bottom - outline.top >= min_rows

  // A narrow block shares its right side with its neighbor, to leave room for its days of supply.
  shares_side = width < 7
  inside = if shares_side { width - 1 } else { width - 2 }
  for row in outline.top..=outline.bottom {
    (start, middle, end) = if has_lid and row == outline.top {
      (border.left, border.top, border.right)
    } else {
      (border.side, " ", border.side)
    }

    frame.put(left, row, "{start}{middle.repeat(inside)}", style)
    frame.put(left + 1 + inside, row, end, if shares_side { Style {} } else { style })
  }

  if has_lid and width >= 2 * facings {
    for column in outline.dividers[1..facings] {
      frame.put(column, outline.top, border.divider, style)
    }
  }

  room = widest_part(Span { start: left + 1, end: left + 1 + inside }, frames) else return
  columns = room.end - room.start
  first_row = if has_lid { outline.top + 1 } else { outline.top }
  for offset, line in name_lines(starred_name(product), columns, outline.bottom - first_row) {
    frame.put(room.start, first_row + offset, line, style)
  }

  days = cover.days_text()
  labels = ["{facings}× {days}", days, cover.band.mark]
  if labels.first_where(label => tui.display_width(label) <= columns) is some(label) {
    frame.put(room.start, outline.bottom, label, style)
  }
}

// A block's text goes in the frame that shows the most of it, so that no edge cuts a figure in two.
fn widest_part(inside: Span, frames: [Span]) -> Span? {
  frames
    .map(frame => Span { start: max(inside.start, frame.start), end: min(inside.end, frame.end) })
    .filter(part => part.start < part.end)
    .max_by(part => part.end - part.start)
}

// Wraps a name between its words into at most `rows` lines, and cuts off what doesn't fit.
fn name_lines(name: Str, columns: Size, rows: Int) -> List<Text> {
  var lines = List<Text>()
  for word in name.words() {
    joined = if lines.last() is some(last) { "{last} {word}" } else { "" }
    if not lines.is_empty() and (lines.size == rows or tui.display_width(joined) <= columns) {
      lines[lines.size - 1] = joined
    } else {
      lines.push(word)
    }
  }

  lines.map(line => tui.truncate(line, columns))
}
