// The main screen: the picture of the bay, the details of the selected block, and their keys.
import extra/term_ui as ui
import extra/tui { Key, Run, Style }
import ./app { App, Direction, Search }
import ./arrangement { Block }
import ./dialogs { ScreenSize }
import ./layout { Layout }
import ./picture { band_style, starred_name }
import ./products { Product }
import ./supply { Band }

const bold = Style { bold: true }
const dim = Style { dim: true }

// On a screen this wide, there's room to list the shortages beside the picture.
const min_columns_for_list = 110
const list_columns = 34

// These fit on one row of 80 columns. The help lists the rest.
const main_keys: [(Str, Str); 9] = [
  ("a", "add"),
  ("+/-", "facings"),
  ("u/d", "shelf"),
  ("t", "trades"),
  ("b", "balance"),
  ("c", "changes"),
  ("p", "print"),
  ("?", "help"),
  ("q", "quit"),
]

// This runs again after every key, so it changes the state only inside a handler.
pub fn show(edit app: App) {
  ui.intercept_keys(_ => {
    app.notice = none
    false
  })

  shortages = supply.shortages(app.layout)
  ui.with_size((columns, rows) => {
    heading(app.layout, shortages)
    ui.row(height: :fill, gap: 1, () => {
      bay_picture(app)
      if columns >= min_columns_for_list { shortage_list(app.layout, shortages) }
    })

    ui.column(height: :fixed(2), () => details(app, columns))
    status_line(app)
    keys(edit app)
    dialogs.show(edit app, ScreenSize { columns, rows })
  })
}

// A warning has the last row to itself, and floats there so that no dialog can cover it.
pub fn warning(text: Str) {
  ui.label("")
  ui.overlay(:bottom_left, width: :fill, () => {
    ui.label(text, style: Style { color: :red, reverse: true })
  })
}

fn status_line(app: App) {
  if app.dialog is not none or app.waiting_refit is not none { return ui.label("") }
  if app.notice is some(notice) { return dialogs.notice_text(notice) }

  ui.styled_text(
    runs: main_keys.flat_map(((key, meaning)) => {
      runs: List<Run> = [Run { text: key, style: bold }, Run { text: " {meaning} ", style: dim }]
      runs
    }),
    wraps: false,
  )
}

fn heading(layout: Layout, shortages: [Product]) {
  deals = shortages.count(product => product.is_member_deal())
  summary = if shortages.is_empty() {
    "Nothing runs out"
  } else {
    "{shortages.size} running out ({deals.with_noun("*deal", "*deals")})"
  }

  unplaced = layout.catalog.value.size - layout.stocks.size
  ui.row(() => {
    ui.label(
      if unplaced > 0 { "{summary}, {unplaced} not placed" } else { summary },
      style: bold,
      width: :fill,
    )
    for band in Band.all {
      ui.label(" {"{band.mark} {band.meaning}".trim()} ", style: band_style(band))
    }
  })
}

fn bay_picture(app: App) {
  ui.canvas((edit frame) => picture.draw_scrolled(edit frame, app.layout, app.selected))
}

fn shortage_list(layout: Layout, shortages: [Product]) {
  ui.panel("Running out", width: :fixed(list_columns), () => {
    ui.scroll_list("shortages", shortages.size, takes_focus: false, index => {
      product = shortages[index]
      ui.row(gap: 1, () => {
        ui.label(starred_name(product), width: :fill)
        ui.label(supply.supply_in(layout, product).days_text(), style: band_style(:short))
      })
    })
  })
}

fn details(app: App, columns: Size) {
  layout = app.layout
  block = app.selected_block() else return ui.label(
    "This shelf is empty, with {layout.headroom(app.selected.shelf)} mm of headroom. Press a to add a product."
  )

  product = layout.product(block)
  fill = layout.fill(app.selected.shelf, block)
  here = block.facings * fill.packages()
  stock = layout.stock(block.code)
  elsewhere = if stock > here { ", and {stock - here} elsewhere" } else { "" }
  backstop = backstop_note(block, fill.deep)
  figures = "  {block.facings} wide × {fill.deep} deep × {fill.high} high = {here}{backstop}"

  // Nothing else on the screen shows a backstop, so a long name gives way to it.
  var name = starred_name(product)
  if block.backstop is not none {
    name = tui.truncate(name, max(columns - tui.display_width("{figures}…"), 0))
  }

  ui.styled_text(
    runs: [
      Run { text: name, style: bold },
      Run { text: "{figures}{elsewhere}" },
      Run { text: "  {product.width}×{product.height}×{product.depth} mm", style: dim },
    ],
    wraps: false,
  )

  cover = supply.supply(product, stock)
  ui.styled_text(
    runs: [
      Run { text: " {cover.days_text()} ", style: band_style(cover.band) },
      Run { text: " {sales_text(product, stock)}" },
    ],
    wraps: false,
  )
}

// On a shallow shelf, a backstop may allow more rows than the block holds.
fn backstop_note(block: Block, rows_held: Int) -> Text {
  allowed = block.backstop else return ""
  if allowed == rows_held { " (backstop)" } else { " (backstop at {allowed} deep)" }
}

fn sales_text(product: Product, stock: Int) -> Text {
  lift = if product.is_member_deal() { " with members' +{product.lift_percent()}%" } else { "" }
  refill = product.refill_days.with_noun("day", "days")
  need = "{supply.daily_sales_text(product)} a day{lift}, so {supply.needed(product)} in {refill}."
  if supply.is_short_from_lift(product, stock) { "{need} The lift empties it." } else { need }
}

// Not every terminal reports Shift with an arrow, so each direction has a letter too.
table keys_for(direction: Direction) -> (Key, Char, Char) {
  :left  => (:left, 'h', 'H')
  :right => (:right, 'l', 'L')
  :up    => (:up, 'k', 'K')
  :down  => (:down, 'j', 'J')
}

fn keys(edit app: App) {
  for direction in Direction.all {
    (arrow, letter, capital) = keys_for(direction)
    if ui.is_pressed(arrow) or ui.is_pressed(:char(letter)) { app.move_selection(direction) }
    if ui.is_pressed(arrow, mods: :shift) or ui.is_pressed(:char(capital)) {
      app.move_block(direction)
    }
  }

  if ui.is_pressed(:char('a')) { app.dialog = :add_product(Search {}) }
  if ui.is_pressed(:char('+')) or ui.is_pressed(:char('=')) { app.widen() }
  if ui.is_pressed(:char('-')) { app.narrow() }
  if ui.is_pressed(:char('[')) { app.remove_row() }
  if ui.is_pressed(:char(']')) { app.allow_row() }
  if ui.is_pressed(:char('x')) or ui.is_pressed(:delete) { app.take_off() }
  if ui.is_pressed(:char('v')) { app.put_down() }

  if ui.is_pressed(:char('u')) { app.move_shelf(1) }
  if ui.is_pressed(:char('d')) { app.move_shelf(-1) }
  if ui.is_pressed(:char('n')) { app.add_shelf() }
  if ui.is_pressed(:char('X')) { app.remove_shelf() }
  if ui.is_pressed(:char('e')) { app.open_shelf_form() }

  if ui.is_pressed(:char('t')) { app.open_trades() }
  if ui.is_pressed(:char('b')) { app.open_balance() }
  if ui.is_pressed(:char('c')) { app.dialog = :changes }
  if ui.is_pressed(:char('p')) { app.is_printout_wanted = true }
  if ui.is_pressed(:char('w')) { app.dialog = :new_week }
  if ui.is_pressed(:char('z')) { app.undo() }
  if ui.is_pressed(:char('?')) { app.dialog = :help }
  if ui.is_pressed(:char('q')) { ui.quit() }
}
