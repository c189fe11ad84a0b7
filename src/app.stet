// The state of the screen, and what the merchandiser can do to it. There are no ports here.
import ./arrangement { Block, Fitting, Rows, Spot }
import ./edits
import ./fit
import ./layout { Layout, Misfit }
import ./measures { LimitKilograms, Millimeters }
import ./plan { Plan }
import ./preview { Preview }
import ./products { Catalog }
import ./refit { refit }
import ./supply
import ./trades { Trade }
import ./week { Week }
import ./wording

pub type App {
  // The plan as it was when the program started.
  pub readonly opened: Frozen<Plan>,
  pub readonly layout: Layout,
  pub readonly last_week: Week,
  // The changes that made `layout` from a plan that no longer fits, until they're accepted.
  pub readonly waiting_refit: List<Text>?,
  pub readonly past: List<Frozen<Version>> = [],
  // A block, or place 0 of an empty shelf.
  pub readonly selected: Spot = Spot { shelf: 0, place: 0 },
  // The block that was last taken off, which can be put down again.
  pub readonly in_hand: Block? = none,
  pub dialog: Dialog? = none,
  // What came of the last key.
  pub notice: Notice? = none,
  pub is_printout_wanted: Bool = false,
}
  // Only these methods can change the plan, and each change but an undo can itself be undone.
  claim every method {
    before = History {
      layout: old @layout,
      last_week: old @last_week,
      waiting_refit: old @waiting_refit,
      past: old @past,
    }

    after = History {
      layout: @layout,
      last_week: @last_week,
      waiting_refit: @waiting_refit,
      past: @past,
    }

    identical(after, before) or undoes_to(after, before) or undoes_to(before, after)
  }

  // Undoing everything leads back to the plan that was opened.
  claim every method { identical(@opened, old @opened) }
  claim if @past.first() is some(first) {
    first.waiting_refit is not none or plan_of(first.layout, first.last_week) == @opened.value
  } else {
    @waiting_refit is not none or plan_of(@layout, @last_week) == @opened.value
  }

// The plan, and all that an undo could bring back.
spec data History {
  layout: Layout,
  last_week: Week,
  waiting_refit: List<Text>?,
  past: List<Frozen<Version>>,
}

spec fn history(app: App) -> History {
  History {
    layout: app.layout,
    last_week: app.last_week,
    waiting_refit: app.waiting_refit,
    past: app.past,
  }
}

// Whether one undo would turn `later` into `earlier`.
spec fn undoes_to(later: History, earlier: History) -> Bool {
  later.past.last() is some(version)
    and identical(version.layout, earlier.layout)
    and version.last_week == earlier.last_week
    and version.waiting_refit == earlier.waiting_refit
    and identical(later.past[..later.past.size - 1], earlier.past)
}

pub type Dialog =
  | add_product(Search)
  | edit_shelf(ShelfForm)
  | trades(selected: Size)
  | balance(Frozen<Preview>)
  | changes
  | new_week
  | help

pub data Search { words: Text = "", selected: Size = 0 }
pub data ShelfForm { depth: Text, max_kilograms: Text }

pub type Notice = done(Text) | refused(Text)

// What an undo brings back.
pub data Version { layout: Layout, last_week: Week, waiting_refit: List<Text>?, selected: Spot }

// Fails with a Misfit if the plan's shelves are impossible.
pub fn App.new(catalog: Frozen<Catalog>, plan: Plan) -> App {
  // Opening a plan never changes it, and it waits for a refit just when it no longer fits.
  claim if succeeds {
    result.opened.value == plan and result.past.is_empty() and result.plan_to_save() == plan
  }

  claim if succeeds {
    (result.waiting_refit is none) == fit.fits(catalog.value, plan.bay, plan.this_week)
  }

  claim if succeeds {
    result.layout.bay == plan.bay
      and result.last_week == Week { shelves: plan.last_week, packages: plan.last_packages }
  }

  layout = refit(catalog, plan.bay, plan.this_week)
  changes = wording.change_list(Week { shelves: plan.this_week, packages: Map() }, layout)
  App {
    opened: Frozen.of(plan),
    layout,
    last_week: Week { shelves: plan.last_week, packages: plan.last_packages },
    waiting_refit: if layout.shelves == plan.this_week { none } else { changes },
  }
}

fn plan_of(layout: Layout, last_week: Week) -> Plan {
  Plan {
    bay: layout.bay,
    last_week: last_week.shelves,
    last_packages: last_week.packages,
    this_week: layout.shelves,
  }
}

// A refit counts only while it's accepted, so that opening a plan with the wrong product file can't
// empty it.
pub fn App.plan_to_save(self) -> Plan {
  // With nothing left to undo, it's the plan that was opened.
  claim if @past.is_empty() { result == @opened.value }

  if @waiting_refit is none { plan_of(@layout, @last_week) } else { @opened.value }
}

pub fn App.selected_block(self) -> Block? {
  @layout.shelves[@selected.shelf].blocks.get(@selected.place)
}

// Selects the nearest spot that exists.
pub fn App.select(edit self, shelf: Int, place: Int) {
  nearest = shelf.clamp(0, @layout.shelves.size - 1)
  last = max(@layout.shelves[nearest].blocks.size - 1, 0)
  @selected = Spot { shelf: nearest, place: place.clamp(0, last) }
}

pub table Direction | across: Int | upward: Int {
  left              | -1          | 0
  right             | 1           | 0
  up                | 0           | 1
  down              | 0           | -1
}

pub fn App.move_selection(edit self, direction: Direction) {
  if direction.upward == 0 {
    return @select(@selected.shelf, @selected.place + direction.across)
  }

  shelf = @selected.shelf + direction.upward
  if 0 <= shelf < @layout.shelves.size { @select(shelf, @place_in_line(shelf)) }
}

// The place on another shelf that's straight above or below the middle of the selected block. It's
// past the last block if that shelf is empty there.
fn App.place_in_line(self, shelf: Size) -> Size {
  block = @selected_block() else return 0
  middle = @layout.left_edge(@selected) + @layout.width(block) / 2
  var edge = 0
  for place, other in @layout.shelves[shelf].blocks {
    edge += @layout.width(other)
    if edge > middle { return place }
  }

  @layout.shelves[shelf].blocks.size
}

fn App.refuse(edit self, reason: Str) { @notice = :refused(reason) }

// Makes a change that can be undone, and selects `spot`. If the result wouldn't fit, it says why,
// changes nothing and returns false.
fn App.change(edit self, spot: Spot, make: fn(Layout) -> Layout fails Misfit) -> Bool {
  claim if result {
    undoes_to(history(self), history(old self))
  } else {
    identical(history(self), history(old self)) and @notice is some(:refused(_))
  }

  claim @last_week == old @last_week

  changed = make(@layout) catch misfit {
    @refuse("{misfit}")
    return false
  }

  @remember()
  @layout = changed
  @select(spot.shelf, spot.place)
  true
}

fn App.remember(edit self) {
  @past.push(Frozen.of(Version {
    layout: @layout,
    last_week: @last_week,
    waiting_refit: @waiting_refit,
    selected: @selected,
  }))
}

pub fn App.undo(edit self) {
  claim if (old @past).is_empty() {
    identical(history(self), history(old self))
  } else {
    undoes_to(history(old self), history(self))
  }

  version = @past.pop() else return @refuse("There's nothing to undo.")
  (@layout, @last_week, @selected) = (version.layout, version.last_week, version.selected)
  @waiting_refit = version.waiting_refit
}

pub fn App.accept_refit(edit self) {
  claim @plan_to_save() == plan_of(old @layout, old @last_week)
    and undoes_to(history(self), history(old self))

  @remember()
  @waiting_refit = none
}

// Puts a block to the right of the selected one.
pub fn App.place(edit self, block: Block) -> Bool {
  place = if @selected_block() is none { 0 } else { @selected.place + 1 }
  spot = Spot { ..@selected, place }
  @change(spot, layout => edits.place(layout, spot, block))
}

pub fn App.take_off(edit self) {
  block = @selected_block() else return
  spot = @selected
  if @change(spot, layout => edits.take_off(layout, spot)) {
    @notice = :done("Took off {@layout.product(block).name}. Press v to put it down elsewhere.")
    @in_hand = block
  }
}

pub fn App.put_down(edit self) {
  block = @in_hand else return @refuse("Take a block off with x first.")
  _ = @place(block)
}

pub fn App.widen(edit self) {
  spot = @selected
  if @selected_block() is not none { _ = @change(spot, layout => edits.widen(layout, spot)) }
}

pub fn App.narrow(edit self) {
  block = @selected_block() else return
  if block.facings == 1 {
    return @refuse("That's its last facing. Press x to take it off.")
  }

  spot = @selected
  _ = @change(spot, layout => edits.narrow(layout, spot))
}

pub fn App.remove_row(edit self) {
  block = @selected_block() else return
  rows = @layout.fill(@selected.shelf, block).deep
  if rows == 1 {
    return @refuse("That's its last row. Press x to take it off.")
  }

  @set_backstop(rows - 1)
}

// The backstop comes out once it would hold nothing back.
pub fn App.allow_row(edit self) {
  block = @selected_block() else return
  rows =
    block.backstop else return @refuse("It has no backstop, so it's as deep as the shelf allows.")
  most = @layout.fill(@selected.shelf, Block { ..block, backstop: none }).deep
  @set_backstop(if rows + 1 < most { rows + 1 } else { none })
}

fn App.set_backstop(edit self, backstop: Rows?) {
  spot = @selected
  _ = @change(spot, layout => edits.set_backstop(layout, spot, backstop))
}

pub fn App.move_block(edit self, direction: Direction) {
  if @selected_block() is none { return }

  from = @selected
  shelf = from.shelf + direction.upward
  if not 0 <= shelf < @layout.shelves.size { return }

  place = if shelf == from.shelf { from.place + direction.across } else { @place_in_line(shelf) }
  if shelf == from.shelf and not 0 <= place < @layout.shelves[shelf].blocks.size { return }

  to = Spot { shelf, place }
  _ = @change(to, layout => edits.move_block(layout, from, to))
}

pub fn App.move_shelf(edit self, notches: Int) {
  spot = @selected
  _ = @change(spot, layout => edits.move_shelf(layout, spot.shelf, notches))
}

pub fn App.add_shelf(edit self) {
  below = @selected.shelf
  _ = @change(Spot { shelf: below + 1, place: 0 }, layout => edits.add_shelf_above(layout, below))
}

pub fn App.remove_shelf(edit self) {
  spot = @selected
  _ = @change(spot, layout => edits.remove_shelf(layout, spot.shelf))
}

pub fn App.open_shelf_form(edit self) {
  fitting = @layout.shelves[@selected.shelf].fitting
  @dialog =
    :edit_shelf(ShelfForm { depth: "{fitting.depth}", max_kilograms: "{fitting.max_kilograms}" })
}

pub fn App.submit_shelf_form(edit self, form: ShelfForm) {
  (some(millimeters), some(kilograms)) = (
    form.depth.trim().to_int(),
    form.max_kilograms.trim().to_int(),
  ) else return @refuse("Type whole numbers.")
  depth = Millimeters.of(millimeters) else return @refuse("The depth has to be 1 to 10000 mm.")
  max_kilograms =
    LimitKilograms.of(kilograms) else return @refuse("The limit has to be 1 to 10000 kg.")

  spot = @selected
  fitting = Fitting { level: @layout.shelves[spot.shelf].fitting.level, depth, max_kilograms }
  if @change(spot, layout => edits.set_fitting(layout, spot.shelf, fitting)) { @dialog = none }
}

// The list opens at the selected product, if that one is running out.
pub fn App.open_trades(edit self) {
  code = @selected_block()?.code
  @dialog = :trades(supply.shortages(@layout).find_where(product => product.code == code) else 0)
}

// The list is in order of days, so the product may move in it. It stays highlighted while it's
// short.
pub fn App.accept(edit self, trade: Trade) {
  claim identical(@layout, trade.after) and undoes_to(history(self), history(old self))

  _ = @change(trade.spot, _ => trade.after)
  @open_trades()
}

// The balance is worked out just here, and kept for as long as its preview is open.
pub fn App.open_balance(edit self) {
  // It changes nothing by itself, and does nothing at all while a refit waits.
  claim identical(history(self), history(old self))
  claim if @waiting_refit is none {
    @dialog is some(:balance(shown)) and identical(shown.value, Preview(@layout))
  } else {
    identical(self, old self)
  }

  if @waiting_refit is none { @dialog = :balance(Frozen.of(Preview(@layout))) }
}

pub fn App.accept_balance(edit self, preview: Preview) {
  // It makes just what was previewed, as one change. If that's no change, there's nothing to undo.
  claim @layout.shelves == preview.after.shelves and @last_week == old @last_week
  claim if preview.after.shelves == (old @layout).shelves {
    identical(history(self), history(old self))
  } else {
    identical(@layout, preview.after) and undoes_to(history(self), history(old self))
  }

  @dialog = none
  if preview.after.shelves == @layout.shelves { return }

  _ = @change(@selected, _ => preview.after)
  @notice = :done("The bay is balanced. Press z to take it back.")
}

pub fn App.start_week(edit self) {
  claim identical(@layout, old @layout)
    and @last_week.shelves == @layout.shelves
    and undoes_to(history(self), history(old self))

  @remember()
  @last_week = Week(@layout)
  @dialog = none
  @notice = :done("A new week has started. Changes now count from this arrangement.")
}
