// Draws a bay from the front, with a box for each block and a line for each shelf.
import extra/tui { Color, Frame, Style }
import ./arrangement { Spot }
import ./layout { Layout }
import ./measures { kilograms_text }
import ./products { Product }
import ./supply { Band, Supply }

// A block needs one row for its name, and one for its days of supply.
const min_rows = 2

// Any coarser than this, names can't be read. So a wide bay scrolls instead.
const max_millimeters_per_column = 20

// Fixed colors, since black text can't be read on some terminals' own red and blue.
table band_color(band: Band) -> Color {
  :short  => :numbered(203)
  :tight  => :numbered(221)
  :enough => :numbered(114)
  :ample  => :numbered(111)
}

pub fn band_style(band: Band) -> Style {
  Style { color: :numbered(16), background: band_color(band) }
}

pub fn starred_name(product: Product) -> Text {
  if product.is_member_deal() { "*{product.name}" } else { product.name }
}

// The selected block has a border of its own, so that it shows without colors too.
table Border | left: Str | top: Str | divider: Str | right: Str | side: Str {
  plain      | "┌"       | "─"      | "┬"          | "┐"        | "│"
  selected   | "╔"       | "═"      | "╤"          | "╗"        | "║"
}

// How large the picture is. `columns` is the width between the uprights, and `rows` has the height
// of the space above each shelf.
data Scale { columns: Int, rows: List<Int> }

// The largest scale at which the bay fits in this many columns and rows, unless that's unreadable.
fn Scale.to_fit(layout: Layout, columns: Int, rows: Int) -> Scale {
  count = layout.shelves.size
  total = layout.bay.height
  var scale = Scale {
    columns: max(columns - 2, layout.bay.width.ceil_div(max_millimeters_per_column)),
    rows: List.filled(count, min_rows),
  }

  for bay_rows in 1..=rows * 2 {
    larger =
      List.filled_by(count, shelf => max(min_rows, layout.headroom(shelf) * bay_rows / total))
    if 1 + count + larger.sum() > rows { break }
    scale.rows = larger
  }

  scale
}

// A wide bay overflows one strip at the smallest readable scale, which says how many strips it
// needs. It's then enlarged to fill them all.
fn Scale.to_fill_strips(layout: Layout, strip_columns: Size, rows: Int) -> Scale {
  readable = Scale.to_fit(layout, strip_columns, rows)
  Scale.to_fit(layout, readable.width().round_up(strip_columns), rows)
}

fn Scale.width(self) -> Int { @columns + 2 }

fn Scale.height(self) -> Int { @board_row(0) + 1 }

// The row of a shelf's own line. Row 0 is the top of the bay.
fn Scale.board_row(self, shelf: Size) -> Int { @rows[shelf..].sum(rows => rows + 1) }

// The column at this distance from the left upright, which is in column 0.
fn Scale.column(self, layout: Layout, millimeters: Int) -> Int {
  1 + (millimeters * @columns + layout.bay.width / 2) / layout.bay.width
}

// The part of a picture that a frame shows, by the column and row of its top left corner. A strip
// has others of its size beside it, which show the rest.
data Viewport { column: Int, row: Int, is_strip: Bool = false }

// Where to scroll so that the selection is in the middle of a frame, as far as the edges allow.
fn Scale.scrolled_to(self, layout: Layout, selected: Spot, frame: Frame) -> Viewport {
  column = @column(layout, layout.left_edge(selected)) - frame.columns / 2
  row = @board_row(selected.shelf) - frame.rows / 2 - 1
  Viewport {
    column: max(min(column, @width() - frame.columns), 0),
    row: max(min(row, @height() - frame.rows), 0),
  }
}

// Draws the bay on the screen. If it doesn't fit, it's scrolled to the selected block.
pub fn draw_scrolled(edit frame: Frame, layout: Layout, selected: Spot) {
  scale = Scale.to_fit(layout, frame.columns, frame.rows)
  viewport = scale.scrolled_to(layout, selected, frame)
  draw(edit frame, layout, scale, viewport, selected)
}

// The whole bay as text for paper, in strips of this many columns, from left to right.
pub fn strips(layout: Layout, columns: Size, rows: Int) -> List<Text> {
  scale = Scale.to_fill_strips(layout, columns, rows)
  List.filled_by(scale.width().ceil_div(columns), index => {
    var frame = Frame.new((columns, scale.height()))
    viewport = Viewport { column: index * columns, row: 0, is_strip: true }
    draw(edit frame, layout, scale, viewport, none)
    frame.text()
  })
}

fn draw(edit frame: Frame, layout: Layout, scale: Scale, viewport: Viewport, selected: Spot?) {
  left = -viewport.column
  frame.put(left, -viewport.row, "╭{"─".repeat(scale.columns)}╮", Style {})
  for index, shelf in layout.shelves {
    board = scale.board_row(index) - viewport.row
    if board < 0 or board - scale.rows[index] >= frame.rows { continue }

    for row in board - scale.rows[index]..board {
      frame.put(left, row, "│{" ".repeat(scale.columns)}│", Style {})
    }

    is_selected = selected?.shelf == index
    style = Style { bold: is_selected, color: if is_selected { :cyan } else { :usual } }
    frame.put(left, board, "┝{"━".repeat(scale.columns)}┥", style)
    caption = "{if is_selected { "▶" } else { "━" }} {shelf_caption(layout, index)} "
    frame.put(1, board, tui.truncate(caption, min(scale.columns, max(frame.columns - 2, 0))), style)

    var edge = 0
    for place, block in shelf.blocks {
      product = layout.product(block)
      dividers = List.filled_by(block.facings + 1, facing => {
        scale.column(layout, edge + facing * product.width) + left
      })

      edge += layout.width(block)
      stacked = layout.fill(index, block).high * product.height
      rows = (stacked * scale.rows[index]).ceil_div(layout.headroom(index))
      outline = Outline { dividers, top: board - max(rows, min_rows), bottom: board - 1 }
      if not outline.is_in_view(frame) { continue }

      cover = supply.supply_in(layout, product)
      is_chosen = selected == Spot { shelf: index, place }
      draw_block(edit frame, viewport, outline, product, cover, is_chosen)
    }
  }
}

pub fn shelf_caption(layout: Layout, shelf: Size) -> Text {
  fitting = layout.shelves[shelf].fitting
  load = "{kilograms_text(layout.full_grams(shelf))} of {fitting.max_kilograms} kg"
  "Shelf {shelf + 1} at {fitting.level} mm · {load} · {layout.free_width(shelf)} mm free"
}

// A block's cells. `dividers` has the column where each facing starts, and then the one after the
// last.
data Outline { dividers: List<Int>, top: Int, bottom: Int }

fn Outline.facings(self) -> Int { @dividers.size - 1 }

fn Outline.left(self) -> Int { @dividers[0] }

fn Outline.width(self) -> Int { @dividers[@facings()] - @left() }

fn Outline.has_lid(self) -> Bool { @bottom - @top >= min_rows }

// A narrow block shares its right side with its neighbor, to leave room for its days of supply.
fn Outline.shares_side(self) -> Bool { @width() < 7 }

// A block that ends just before the frame may still have a shared side in it.
fn Outline.is_in_view(self, frame: Frame) -> Bool {
  @width() > 0 and @left() + @width() >= 0 and @left() < frame.columns
}

// The columns between its sides.
fn Outline.inside(self) -> Span {
  past_end = @left() + @width()
  Span { start: @left() + 1, end: if @shares_side() { past_end } else { past_end - 1 } }
}

// A frame's columns from `start`, up to but not including `end`.
data Span { start: Int, end: Int }

fn Span.width(self) -> Int { @end - @start }

// The part that's within this many columns from `first`, if any is.
fn Span.clipped(self, first: Int, columns: Int) -> Span? {
  part = Span { start: max(@start, first), end: min(@end, first + columns) }
  if part.width() > 0 { part } else { none }
}

fn draw_block(
  edit frame: Frame,
  viewport: Viewport,
  outline: Outline,
  product: Product,
  cover: Supply,
  is_selected: Bool,
) {
  style = Style { ..band_style(cover.band), bold: is_selected }
  draw_box(edit frame, outline, if is_selected { :selected } else { :plain }, style)
  if span_for_text(outline.inside(), viewport, frame.columns) is some(span) {
    draw_text(edit frame, outline, span, product, cover, style)
  }
}

fn draw_box(edit frame: Frame, outline: Outline, border: Border, style: Style) {
  inside = outline.inside()
  for row in outline.top..=outline.bottom {
    (start, middle, end) = if outline.has_lid() and row == outline.top {
      (border.left, border.top, border.right)
    } else {
      (border.side, " ", border.side)
    }

    frame.put(outline.left(), row, "{start}{middle.repeat(inside.width())}", style)
    frame.put(inside.end, row, end, if outline.shares_side() { Style {} } else { style })
  }

  if outline.has_lid() and outline.width() >= 2 * outline.facings() {
    for column in outline.dividers[1..outline.facings()] {
      frame.put(column, outline.top, border.divider, style)
    }
  }
}

// Where a block's text goes, so that no edge cuts a figure in two. On the screen, that's the part
// that's in view. On paper, it's the widest part, which may be in another strip than this one.
fn span_for_text(inside: Span, viewport: Viewport, columns: Int) -> Span? {
  if not viewport.is_strip { return inside.clipped(0, columns) }

  // This strip is number 0, so those to its left are negative.
  var parts = List<Span>()
  for strip in inside.start.floor_div(columns)..inside.end.ceil_div(columns) {
    if inside.clipped(strip * columns, columns) is some(part) { parts.push(part) }
  }

  parts.max_by(part => part.width())
}

// The name starts at the top of the box, and the figures have its last row.
fn draw_text(
  edit frame: Frame,
  outline: Outline,
  span: Span,
  product: Product,
  cover: Supply,
  style: Style,
) {
  first_row = if outline.has_lid() { outline.top + 1 } else { outline.top }
  for offset, line in name_lines(starred_name(product), span.width(), outline.bottom - first_row) {
    frame.put(span.start, first_row + offset, line, style)
  }

  if figures_that_fit(outline.facings(), cover, span.width()) is some(figures) {
    frame.put(span.start, outline.bottom, figures, style)
  }
}

// Where there's little room, the facings are left out, and then all but the days' mark.
fn figures_that_fit(facings: Int, cover: Supply, columns: Size) -> Text? {
  days = cover.days_text()
  labels: [Text; 3] = ["{facings}× {days}", days, cover.band.mark]
  labels.first_where(label => tui.display_width(label) <= columns)
}

// Wraps a name between its words into at most `rows` lines, and cuts off what doesn't fit.
fn name_lines(name: Str, columns: Size, rows: Int) -> List<Text> {
  var lines = List<Text>()
  for word in name.words() {
    joined = if lines.last() is some(last) { "{last} {word}" } else { "" }
    if not lines.is_empty() and (lines.size == rows or tui.display_width(joined) <= columns) {
      lines[lines.size - 1] = joined
    } else {
      lines.push(word)
    }
  }

  lines.map(line => tui.truncate(line, columns))
}
