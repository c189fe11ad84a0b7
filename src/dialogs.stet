// The boxes that open over the main screen.
import unicode
import extra/term_ui as ui
import extra/tui { Style }
import ./app { App, Notice, Search, ShelfForm }
import ./arrangement { Block }
import ./layout { Layout }
import ./pager { Pager }
import ./picture { band_style, starred_name }
import ./preview { Preview }
import ./preview_view
import ./products { Product }
import ./supply
import ./trade_wording
import ./trades { Trade }
import ./wording
import ./wrapping { wrapped }

const dim = Style { dim: true }

pub data ScreenSize { columns: Size, rows: Size }

const wide_box = 76

// The rows of a box that its border and one line of keys take.
const frame_rows = 3

pub fn show(edit app: App, screen: ScreenSize) {
  if app.waiting_refit is some(changes) { return refitted(edit app, changes, screen) }

  dialog = app.dialog else return
  match dialog {
    :add_product(search) => add_product(edit app, search)
    :edit_shelf(form) => edit_shelf(edit app, form)
    :trades(selected) => trade_list(edit app, selected, screen)
    :balance(preview) => balance(edit app, copy preview)
    :changes => change_list(edit app, screen)
    :new_week => new_week(edit app)
    :help => help(edit app)
  }
}

// The columns inside a wide box, between its borders and margins.
fn ScreenSize.inside_box(self) -> Size { max(min(@columns, wide_box) - 4, 1) }

pub fn notice_text(notice: Notice) {
  match notice {
    :done(text) => ui.text(text, style: Style { color: :green })
    :refused(text) => ui.text(text, style: Style { color: :red, bold: true })
  }
}

// The last lines of a dialog: why its action was refused, if it was, and its keys.
fn footer(edit app: App) {
  if ui.is_pressed(:escape, help: "close") { app.dialog = none }
  if app.notice is some(notice) { notice_text(notice) }
  ui.key_help()
}

fn add_product(edit app: App, take search: Search) {
  ui.dialog("add", "Add a product to shelf {app.selected.shelf + 1}", width: :fixed(70), () => {
    is_chosen = ui.text_input("search", edit search.words, placeholder: "Type a name or a code")
    if ui.has_changed("words", search.words) { search.selected = 0 }

    found = matching_products(app.layout, search.words)
    search.selected = ui.list(
      "found",
      found.size,
      search.selected,
      takes_focus: false,
      height: :fixed(10),
      index => { product_row(app.layout, found[index]) },
    )

    app.dialog = :add_product(search)
    if is_chosen and found.get(search.selected) is some(product) {
      if app.place(Block { code: product.code, facings: 1 }) { app.dialog = none }
    }

    ui.label("Enter places the highlighted product.", style: dim)
    footer(edit app)
  })
}

// The products with every one of these words in their name or code. Those that aren't on a shelf
// yet come first.
fn matching_products(layout: Layout, words: Str) -> List<read Product> {
  wanted = unicode.lower(words)
  var found = List<read Product>()
  for code, product in layout.catalog.value {
    text = unicode.lower("{code} {product.name}")
    if wanted.words().all(word => text.contains(word)) { found.push(product) }
  }

  found.sort_by(product => layout.stock(product.code) > 0)
  found
}

fn product_row(layout: Layout, product: Product) {
  ui.row(gap: 1, () => {
    ui.label(starred_name(product), width: :fill)
    ui.label("{product.width}×{product.height}×{product.depth} mm", style: dim)
    if layout.stock(product.code) == 0 {
      ui.label("not placed", align: :right, width: :fixed(10))
    } else {
      cover = supply.supply_in(layout, product)
      ui.label(cover.days_text(), style: band_style(cover.band), align: :right, width: :fixed(10))
    }
  })
}

fn edit_shelf(edit app: App, take form: ShelfForm) {
  ui.dialog("shelf", "Shelf {app.selected.shelf + 1}", () => {
    is_depth_entered = field("Depth in mm", edit form.depth)
    is_limit_entered = field("Weight limit in kg", edit form.max_kilograms)
    app.dialog = :edit_shelf(form)
    if is_depth_entered or is_limit_entered { app.submit_shelf_form(form) }

    ui.label("Tab goes to the other field. Enter sets both.", style: dim)
    footer(edit app)
  })
}

// Returns true at Enter.
fn field(title: Str, edit value: Text) -> Bool {
  var is_entered = false
  ui.row(() => {
    ui.label(title, width: :fixed(20))
    is_entered = ui.text_input(title, edit value)
  })

  is_entered
}

const max_listed = 8
const separator_rows = 1

// The rows of the list of shortages, and of the trade that's below it, past a separator.
data TradeRows { list: Int, trade: Int }

fn TradeRows.total(self) -> Int { @list + separator_rows + @trade }

// If both don't fit, the list gives way, but it keeps up to half of the rows, and at least one.
fn TradeRows.fitted_to(self, available: Size) -> TradeRows {
  for_both = available - separator_rows
  half = max(for_both / 2, 1)
  list = min(@list, max(for_both - @trade, half))
  TradeRows { list, trade: for_both - list }
}

fn trade_list(edit app: App, selected: Size, screen: ScreenSize) {
  shortages = supply.shortages(app.layout)
  title = "Running out before the next refill"
  if shortages.is_empty() {
    return ui.dialog("trades", title, width: :fixed(wide_box), () => {
      ui.text("Everything on the shelves lasts until its refill.")
      footer(edit app)
    })
  }

  product = shortages[selected]
  trade = trades.suggest(app.layout, product)
  pager = Pager(trade_wording.suggestion(app.layout, product, trade), screen.inside_box())
  wanted = TradeRows { list: min(shortages.size, max_listed), trade: pager.rows_wanted() }
  height = min(wanted.total() + frame_rows, screen.rows)
  ui.dialog("trades", title, width: :fixed(wide_box), height: :fixed(height), () => {
    // The keys take their rows first, and these are the rest.
    ui.with_size((_, available) => {
      rows = wanted.fitted_to(available)
      row = ui.list("shortages", shortages.size, selected, height: :fixed(rows.list), index => {
        product_row(app.layout, shortages[index])
      })

      app.dialog = :trades(row)
      ui.separator()

      // Another product, or the next trade for this one, starts at its first line.
      ui.component("{product.code} {app.past.size}", () => pager.show(rows.trade))
    })

    if trade is some(found) and ui.is_pressed(:enter, help: "make this trade") { app.accept(found) }
    footer(edit app)
  })
}

fn balance(edit app: App, preview: Frozen<Preview>) {
  height: ui.Length = if preview.shortage_count == 0 { :fit } else { :percent(85) }
  ui.dialog("balance", "Balance the bay", width: :fixed(wide_box), height: height, () => {
    preview_view.show(preview.value)
    meaning = if preview.value.cured_count() > 0 { "make this balance" } else { "" }
    if ui.is_pressed(:enter, help: meaning) { app.accept_balance(preview) }
    footer(edit app)
  })
}

fn change_list(edit app: App, screen: ScreenSize) {
  steps = wording.change_list(app.last_week, app.layout)
  ui.dialog("changes", "Changes from last week", width: :fixed(wide_box), () => {
    if steps.is_empty() {
      ui.text(wording.no_changes)
    } else {
      step_list(wording.how_to_read, dim, steps, screen)
    }

    footer(edit app)
  })
}

fn new_week(edit app: App) {
  ui.dialog("week", "Start a new week?", () => {
    ui.text(
      "Do this once the bay in the shop matches the picture. This arrangement becomes last week's, so the change list starts again."
    )
    if ui.is_pressed(:char('y'), help: "start it") { app.start_week() }
    footer(edit app)
  })
}

// This dialog opens by itself at the start, so a key that comes sooner was meant for something
// else.
const time_to_notice = 1s

fn refitted(edit app: App, changes: [Text], screen: ScreenSize) {
  ui.dialog("refitted", "The products have changed", width: :fixed(wide_box), () => {
    lead = "The saved plan no longer fits the product file. It would with these changes:"
    step_list(lead, Style {}, changes, screen)
    if ui.is_pressed(:char('y'), help: "accept them") and ui.elapsed() >= time_to_notice {
      app.accept_refit()
    }

    if ui.is_pressed(:char('q'), help: "quit, and leave the plan as it was") { ui.quit() }
    ui.key_help()
  })
}

// The list takes the keys that would scroll the box, so it has to fit on the screen.
fn step_list(lead: Text, lead_style: Style, steps: [Text], screen: ScreenSize) {
  ui.text(lead, style: lead_style)
  room = screen.rows - frame_rows - wrapped(lead, screen.inside_box()).size
  ui.scroll_list(
    "steps",
    steps.size,
    height: :fixed(room.clamp(1, 12)),
    index => ui.text("{index + 1}. {steps[index]}"),
  )
}

const key_meanings: [(Str, Str); 14] = [
  ("arrows, h j k l", "select a block or a shelf"),
  ("a", "add a product to the right of the selection"),
  ("+ -", "widen or narrow the block by one facing"),
  ("[ ]", "hold one row fewer with a backstop, or one more"),
  ("Shift-arrows, H J K L", "move the block"),
  ("x, then v", "take the block off, then put it down elsewhere"),
  ("u d", "move the shelf up or down by {arrangement.notch} mm"),
  ("n X e", "add a shelf, remove it, or edit its depth and limit"),
  ("t", "see what runs out, and who could give up space"),
  ("b", "balance the whole bay, after a preview"),
  ("c", "see the changes from last week"),
  ("p", "save the picture and the changes for printing"),
  ("w", "start a new week from this arrangement"),
  ("z", "undo"),
]

fn help(edit app: App) {
  ui.dialog("help", "Keys", width: :fixed(78), () => {
    for (keys, meaning) in key_meanings {
      ui.row(() => {
        ui.label(keys, style: Style { bold: true }, width: :fixed(23))
        ui.label(meaning)
      })
    }

    ui.separator()
    ui.text("A block shows its facings and its days of supply. A * marks a member deal.")
    footer(edit app)
  })
}
