// Shows paragraphs whole if there's room, and otherwise a page at a time.
import extra/term_ui as ui
import extra/tui { Run, Style }
import ./wrapping { wrapped }

const dim = Style { dim: true }
const scroll_bar_columns = 1

pub type Pager { paragraphs: List<Text>, columns: Size, unpaged_lines: List<Text> }

pub fn Pager.new(take paragraphs: List<Text>, columns: Size) -> Pager {
  unpaged_lines = lines_of(paragraphs, columns)
  Pager { paragraphs, columns, unpaged_lines }
}

fn lines_of(paragraphs: [Text], columns: Size) -> List<Text> {
  paragraphs.flat_map(paragraph => wrapped(paragraph, columns))
}

// The rows that would show all of it at once.
pub fn Pager.rows_wanted(self) -> Size { @unpaged_lines.size }

// If the text doesn't fit in these rows, it takes Page Up and Page Down from whatever has the
// focus, and its last row says so.
pub fn Pager.show(self, rows: Int) {
  if @rows_wanted() <= rows {
    for line in @unpaged_lines { ui.label(line) }
    return
  }

  lines = lines_of(@paragraphs, @columns - scroll_bar_columns)
  ui.scroll_list("pages", lines.size, takes_focus: false, index => ui.label(lines[index]))
  (first, end) = ui.visible_items("pages")

  // A page repeats the last line of the one before, so that a sentence of two lines is seen whole.
  step = max(end - first - 1, 1)
  ui.intercept_keys(event => {
    match event {
      :key(:page_down, _) => ui.scroll_by("pages", step)
      :key(:page_up, _) => ui.scroll_by("pages", -step)
      else => return false
    }

    true
  })

  var hints = List<Run>()
  if end < lines.size { hints.extend(key_hint("page down", "read on")) }
  if first > 0 { hints.extend(key_hint("page up", "go back")) }
  ui.styled_text(hints, wraps: false)
}

fn key_hint(key: Str, meaning: Str) -> List<Run> {
  [Run { text: key }, Run { text: " {meaning}  ", style: dim }]
}
