// Wraps text for the screen's boxes and for the printout.
import printf
import extra/tui { Run }

// Names come from a file, so their control characters mustn't reach a terminal or a printer.
pub fn wrapped(paragraph: Str, columns: Size) -> List<Text> {
  rows = tui.wrap([Run { text: printf.replace_control_chars(paragraph) }], columns)
  rows.map(row => copy row.map(run => run.text).join("").trim_end())
}
