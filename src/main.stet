// shelf_picture PRODUCTS FOLDER
//
// Plans one bay of shelves on the terminal. The plan is saved in FOLDER as it changes.
import cli
import file_changes { Snapshot }
import io
import screen_io { ScreenIo }
import system
import terminal
import zone
import extra/term_ui as ui
import extra/tui { Style }
import ./app { App, Notice }
import ./arrangement { Bay }
import ./failure { Failure }
import ./fit
import ./measures { Millimeters }
import ./pipes { is_pipe }
import ./plan { Plan }
import ./printout { printout }
import ./product_file { can_be_reread, change_in_products, load_catalog }
import ./products { Catalog }
import ./view

// Places products on a bay of shelves, and shows which will run out before their next refill.
data Options {
  products: cli.File,    // a CSV file of package sizes and daily sales
  folder: cli.File,      // where this bay's plan is kept
  width: Millimeters?,   // the inside width of a new bay (1200 if not given)
  height: Millimeters?,  // the inside height of a new bay (1800 if not given)
  print: Bool,           // print the picture and the changes from last week, and exit
}

Options is cli.Cli {
  products as "PRODUCTS"
  folder as "FOLDER"
  width as "--width MM"
  height as "--height MM"
}

// How long the program has to finish after a signal such as SIGTERM.
const time_to_stop = 5s
const save_interval = 250ms

// Nothing else writes or removes a file.
claim never uses files except [
  io.read,
  io.read_text,
  io.stat,
  io.make_folders,
  io.lock,
  zone.local,
  system.time_zone,
  State.save,
  rescue,
  save_printout,
]

// Nothing else makes a sheet to print.
claim never uses printout except [todays_printout]
claim never uses save_printout except [State.print]

// Why the plan's file has to be left alone.
type NotOurs = replaced | unreadable(io.Error)

NotOurs is Shown {
  fn text(self) -> Text {
    match self {
      :replaced => "the saved plan has been replaced"
      :unreadable(e) => "the saved plan can't be read: {e.unquoted()}"
    }
  }
}

type State {
  app: App,
  // The plan that the program last read from the file, or wrote to it.
  saved: Plan?,
  // The plan of a later save that failed, which may have replaced the file all the same.
  unconfirmed: Plan? = none,
  // This is set by a change or a failed save, and stays set until a save works.
  is_save_due: Bool = false,
  // Why the last save failed.
  save_problem: Text? = none,
}

fn plan_path(folder: Path) -> Path { "{folder}/plan.json" }

fn load_plan(folder: Path) -> Plan? {
  bytes = io.read(plan_path(folder)) catch e {
    if e.reason is :missing { return none }
    fail Failure { message: "can't read the plan: {e}" }
  }

  Plan.from_json(bytes) catch e { fail Failure { message: "the plan is damaged: {e}" } }
}

fn load(options: Options, take catalog: Catalog) -> State {
  saved = load_plan(options.folder.path())
  bay = Bay {
    width: options.width else saved?.bay.width else 1200,
    height: options.height else saved?.bay.height else 1800,
  }

  current = saved else Plan(bay)
  if current.bay != bay {
    fail Failure {
      message: "that bay is {current.bay.width} by {current.bay.height} mm. Use a new folder for another size",
    }
  }

  app = App(Frozen.of(catalog), current) catch misfit {
    fail Failure { message: "the shelves don't fit the bay: {system.unquoted_line("{misfit}")}" }
  }

  State { app, saved }
}

// Two copies of the program would overwrite each other's changes.
fn lock(folder: Path) -> io.Lock {
  {
    io.make_folders(folder)
    io.lock("{folder}/", 0s)
  } catch e {
    if e.reason is :busy {
      fail Failure { message: "that plan is already open in another window" }
    }

    fail Failure { message: "can't use the folder: {e}" }
  }
}

fn State.is_saved(self) -> Bool { @unconfirmed is none and @saved == @app.plan_to_save() }

fn plan_from(bytes: [u8]) -> Plan? {
  Plan.from_json(bytes) catch _ { none }
}

fn look_at_plan(folder: Path) -> Snapshot {
  if is_pipe(plan_path(folder)) { fail io.error(plan_path(folder), :not_file) }
  file_changes.snapshot(plan_path(folder))
}

// Fails with NotOurs if anything else has taken the saved plan's place.
fn State.save(edit self, folder: Path) {
  // Only the plan on the screen is written, or the one that was opened while a refit is waiting.
  claim before Snapshot.replace_if_unchanged(_, path, bytes, _) {
    wanted = (old @app).plan_to_save()
    path == plan_path(folder)
      and bytes == wanted.to_json().bytes
      and ((old @app).waiting_refit is none or wanted == (old @app).opened.value)
  }

  // It only ever replaces a plan that the program itself last read or wrote. And a file that
  // already holds the right plan is left alone.
  claim before Snapshot.replace_if_unchanged(seen, _, _, _) {
    if seen.bytes is some(bytes) {
      plan_from(bytes) is some(found)
        and (found == old @saved or found == old @unconfirmed)
        and (found != (old @app).plan_to_save() or old @unconfirmed is not none)
    }
  }

  claim never uses files except [files.read, io.make_folders, Snapshot.replace_if_unchanged]

  // A plan counts as saved only once the disk has it, and only until another write is tried.
  claim if Snapshot.replace_if_unchanged never called {
    @saved == old @saved and @unconfirmed == old @unconfirmed
  }

  claim if Snapshot.replace_if_unchanged called and @unconfirmed is none {
    @saved is some(known)
      and last Snapshot.replace_if_unchanged(_, _, bytes, _) returned _
      and bytes == known.to_json().bytes
  }

  claim if succeeds { @saved == @app.plan_to_save() and @unconfirmed is none }

  seen = look_at_plan(folder) catch e { fail NotOurs.unreadable(e) }
  if seen.bytes is some(bytes) {
    found = plan_from(bytes) else fail NotOurs.replaced
    if found != @saved and found != @unconfirmed { fail NotOurs.replaced }
    if @is_saved() { return }
    @saved = found
  } else {
    io.make_folders(folder)
  }

  current = @app.plan_to_save()
  @unconfirmed = current
  seen.replace_if_unchanged(plan_path(folder), current.to_json()) catch e {
    if e.reason is :changed { fail NotOurs.replaced }
    fail e
  }

  (@saved, @unconfirmed) = (current, none)
}

// Saves, or else sets the warning. Returns false if the plan's file is no longer the program's own.
fn State.save_or_warn(edit self, folder: Path) -> Bool {
  (@is_save_due, @save_problem) = (false, none)
  @save(folder) catch failure {
    @is_save_due = true
    @save_problem = match failure {
      NotOurs(why) => "Not saved: {why}. q puts yours in a new file."
      io.Error(e) => "Not saved: {e.unquoted()}"
    }

    return failure is not NotOurs(_)
  }

  true
}

// A save that fails is tried again, and shows a warning until it works.
fn autosave(folder: Path, edit state: State) {
  if not state.is_saved() { state.is_save_due = true }
  if state.is_save_due and ui.every("save", save_interval) { _ = state.save_or_warn(folder) }

  if state.save_problem is some(problem) {
    // The warning has the last row to itself, and floats there so that no dialog can cover it.
    ui.label("")
    ui.overlay(:bottom_left, width: :fill, () => {
      ui.label(problem, style: Style { color: :red, reverse: true })
    })
  }
}

// Puts the plan in a new file beside the saved one, and returns its path.
fn rescue(folder: Path, plan: Plan) -> Path {
  // It overwrites nothing, and the file that it names has the plan.
  claim never uses files except [io.save_new]
  claim if succeeds {
    last io.save_new(path, bytes, _) returned _ and path == result and bytes == plan.to_json().bytes
  }

  var number = 1
  loop {
    path: Path = "{folder}/rescued-{number}.json"
    io.save_new(path, plan.to_json()) catch io.Error { reason: :exists, .. } {
      number += 1
      continue
    }

    return path
  }
}

// Returns false if the plan had to go in a new file.
fn save_or_rescue(folder: Path, edit state: State) -> Bool {
  state.save(folder) catch NotOurs(why) {
    path = rescue(folder, state.app.plan_to_save())
    io.print_error("shelf_picture: {why}. It's been left alone, and yours is in {path.display()}")
    return false
  }

  true
}

fn todays_printout(app: App) -> Text {
  proved require app.waiting_refit is none

  // A picture is only ever of the plan that's being kept, and only if that fits.
  claim before printout(pictured, _, _) {
    kept = app.plan_to_save()
    pictured.shelves == kept.this_week
      and fit.fits(app.layout.catalog.value, kept.bay, kept.this_week)
  }

  today = zone.local(system.time_zone()).to_local(Clock.now()).date
  printout(app.layout, app.last_week, today)
}

fn save_printout(folder: Path, app: App) -> Notice {
  proved require app.waiting_refit is none

  path: Path = "{folder}/printout.txt"
  io.save(path, todays_printout(app)) catch e { return :refused("Can't save the printout: {e}") }

  :done("Saved {path.display()}, ready to print.")
}

// What `p` does. There's no `products_path` if they came through a pipe.
fn State.print(edit self, products_path: Path?, folder: Path) {
  // A sheet is saved only once the product file has been read again, and has the sheet's products.
  claim before save_printout(_, app) {
    products_path is none
      or (last products.read_catalog(_) returned now and now == app.layout.catalog.value)
  }

  is_ours = @save_or_warn(folder)
  if @app.waiting_refit is not none { return }

  @app.notice = if products_path is some(path)
      and change_in_products(path, @app.layout.catalog.value) is some(why) {
    :refused("Not printed: {why}. Quit and open the plan again.")
  } else if is_ours {
    save_printout(folder, @app)
  } else {
    :refused("Not printed, since your work isn't being saved.")
  }
}

// Takes over the terminal, runs the view until it ends, and then puts the terminal back.
fn run_on_screen(products_path: Path?, folder: Path, edit state: State) -> ui.Ending {
  (ending, received) = terminal.full_screen(time_to_stop, screen => with ScreenIo = screen.io() {
    ui.run(edit state, (edit draft, edit provider) => with ui.View = edit provider {
      view.show(edit draft.app)
      if replace(edit draft.app.is_printout_wanted, false) { draft.print(products_path, folder) }
      autosave(folder, edit draft)
    })
  }) catch e {
    fail Failure { message: "can't use the terminal: {e}" }
  }

  // If a signal stopped the program, it exits by that signal once main has returned.
  if received is some(signal) { Signals.exit_with_signal(signal) }
  ending
}

// This changes nothing, so it can run while the plan is open.
fn print(options: Options) -> u8 {
  claim never uses files except [io.read, io.read_text, zone.local, system.time_zone]

  state = load(options, load_catalog(options.products.path()))
  if state.saved is none { fail Failure { message: "that folder has no plan" } }
  if state.app.waiting_refit is not none {
    fail Failure { message: "the plan no longer fits the products. Open it to see why" }
  }

  io.write_stdout(todays_printout(state.app)) catch e {
    fail Failure { message: "can't print: {e}" }
  }

  0
}

fn run(options: Options) -> u8 {
  if options.print { return print(options) }

  products_path = options.products.path()
  path_to_reread: Path? = if can_be_reread(products_path) { products_path } else { none }
  catalog = load_catalog(products_path)
  folder = options.folder.path()
  _lock = lock(folder)
  var state = load(options, catalog)
  ending = run_on_screen(path_to_reread, folder, edit state)

  is_saved = save_or_rescue(folder, edit state) catch e {
    Console.print(state.app.plan_to_save().to_json())
    fail Failure { message: "can't save the plan, so it's printed above: {e}" }
  }

  match ending {
    :quit => if is_saved { 0 } else { 1 }
    :interrupted => 130  // as a shell reports Ctrl-C
  }
}

fn main() -> u8 {
  options = cli.read<Options>("shelf_picture") catch e { return cli.report(e) }
  run(options) catch failure { io.report(1, "shelf_picture: {failure.message}") }
}
