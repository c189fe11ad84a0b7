// shelf_picture PRODUCTS FOLDER
//
// Plans one bay of shelves on the terminal. The plan is saved in FOLDER as it changes.
import cli
import io
import screen_io { ScreenIo }
import system
import terminal
import zone
import extra/term_ui as ui
import extra/tui { Style }
import ./app { App, Notice }
import ./arrangement { Bay }
import ./failure { Failure }
import ./fit
import ./measures { Millimeters }
import ./plan { Plan }
import ./plan_file { NotOurs, PlanFile }
import ./printout { printout }
import ./product_file { can_be_reread, change_in_products, load_catalog }
import ./products { Catalog }
import ./view

// Places products on a bay of shelves, and shows which will run out before their next refill.
data Options {
  products: cli.File,    // a CSV file of package sizes and daily sales
  folder: cli.File,      // where this bay's plan is kept
  width: Millimeters?,   // the inside width of a new bay (1200 if not given)
  height: Millimeters?,  // the inside height of a new bay (1800 if not given)
  print: Bool,           // print the picture and the changes from last week, and exit
}

Options is cli.Cli {
  products as "PRODUCTS"
  folder as "FOLDER"
  width as "--width MM"
  height as "--height MM"
}

// How long the program has to finish after a signal such as SIGTERM.
const time_to_stop = 5s
const save_interval = 250ms

// Nothing else writes or removes a file.
claim never uses files except [
  io.read,
  io.read_text,
  io.stat,
  io.make_folders,
  io.lock,
  zone.local,
  system.time_zone,
  PlanFile.save,
  plan_file.rescue,
  save_printout,
]

// Nothing else makes a sheet to print.
claim never uses printout except [todays_printout]
claim never uses save_printout except [State.print]

type State {
  app: App,
  file: PlanFile,
  // This is set by a change or a failed save, and stays set until a save works.
  is_save_due: Bool = false,
  // Why the last save failed.
  save_problem: Text? = none,
}

fn load(options: Options, take catalog: Catalog) -> State {
  file = PlanFile.load(options.folder.path())
  saved = file.saved
  bay = Bay {
    width: options.width else saved?.bay.width else 1200,
    height: options.height else saved?.bay.height else 1800,
  }

  current = saved else Plan(bay)
  if current.bay != bay {
    fail Failure {
      message: "that bay is {current.bay.width} by {current.bay.height} mm. Use a new folder for another size",
    }
  }

  app = App(Frozen.of(catalog), current) catch misfit {
    fail Failure { message: "the shelves don't fit the bay: {system.unquoted_line("{misfit}")}" }
  }

  State { app, file }
}

// Saves, or else sets the warning. Returns false if the plan's file is no longer the program's own.
fn State.save_or_warn(edit self, folder: Path) -> Bool {
  (@is_save_due, @save_problem) = (false, none)
  @file.save(folder, @app) catch failure {
    @is_save_due = true
    @save_problem = match failure {
      NotOurs(why) => "Not saved: {why}. q puts yours in a new file."
      io.Error(e) => "Not saved: {e.unquoted()}"
    }

    return failure is not NotOurs(_)
  }

  true
}

// A save that fails is tried again, and shows a warning until it works.
fn autosave(folder: Path, edit state: State) {
  if not state.file.is_known_to_hold(state.app.plan_to_save()) { state.is_save_due = true }
  if state.is_save_due and ui.every("save", save_interval) { _ = state.save_or_warn(folder) }

  if state.save_problem is some(problem) {
    // The warning has the last row to itself, and floats there so that no dialog can cover it.
    ui.label("")
    ui.overlay(:bottom_left, width: :fill, () => {
      ui.label(problem, style: Style { color: :red, reverse: true })
    })
  }
}

// Returns false if the plan had to go in a new file.
fn save_or_rescue(folder: Path, edit state: State) -> Bool {
  state.file.save(folder, state.app) catch NotOurs(why) {
    path = plan_file.rescue(folder, state.app.plan_to_save())
    io.print_error("shelf_picture: {why}. It's been left alone, and yours is in {path.display()}")
    return false
  }

  true
}

fn todays_printout(app: App) -> Text {
  proved require app.waiting_refit is none

  // A picture is only ever of the plan that's being kept, and only if that fits.
  claim before printout(pictured, _, _) {
    kept = app.plan_to_save()
    pictured.shelves == kept.this_week
      and fit.fits(app.layout.catalog.value, kept.bay, kept.this_week)
  }

  today = zone.local(system.time_zone()).to_local(Clock.now()).date
  printout(app.layout, app.last_week, today)
}

fn save_printout(folder: Path, app: App) -> Notice {
  proved require app.waiting_refit is none

  path: Path = "{folder}/printout.txt"
  io.save(path, todays_printout(app)) catch e { return :refused("Can't save the printout: {e}") }

  :done("Saved {path.display()}, ready to print.")
}

// What `p` does. There's no `products_path` if they came through a pipe.
fn State.print(edit self, products_path: Path?, folder: Path) {
  // A sheet is saved only once the product file has been read again, and has the sheet's products.
  claim before save_printout(_, app) {
    products_path is none
      or (last products.read_catalog(_) returned now and now == app.layout.catalog.value)
  }

  is_ours = @save_or_warn(folder)
  if @app.waiting_refit is not none { return }

  @app.notice = if products_path is some(path)
      and change_in_products(path, @app.layout.catalog.value) is some(why) {
    :refused("Not printed: {why}. Quit and open the plan again.")
  } else if is_ours {
    save_printout(folder, @app)
  } else {
    :refused("Not printed, since your work isn't being saved.")
  }
}

// Takes over the terminal, runs the view until it ends, and then puts the terminal back.
fn run_on_screen(products_path: Path?, folder: Path, edit state: State) -> ui.Ending {
  (ending, received) = terminal.full_screen(time_to_stop, screen => with ScreenIo = screen.io() {
    ui.run(edit state, (edit draft, edit provider) => with ui.View = edit provider {
      view.show(edit draft.app)
      if replace(edit draft.app.is_printout_wanted, false) { draft.print(products_path, folder) }
      autosave(folder, edit draft)
    })
  }) catch e {
    fail Failure { message: "can't use the terminal: {e}" }
  }

  // If a signal stopped the program, it exits by that signal once main has returned.
  if received is some(signal) { Signals.exit_with_signal(signal) }
  ending
}

// This changes nothing, so it can run while the plan is open.
fn print(options: Options) -> u8 {
  claim never uses files except [io.read, io.read_text, zone.local, system.time_zone]

  state = load(options, load_catalog(options.products.path()))
  if state.file.saved is none { fail Failure { message: "that folder has no plan" } }
  if state.app.waiting_refit is not none {
    fail Failure { message: "the plan no longer fits the products. Open it to see why" }
  }

  io.write_stdout(todays_printout(state.app)) catch e {
    fail Failure { message: "can't print: {e}" }
  }

  0
}

fn run(options: Options) -> u8 {
  if options.print { return print(options) }

  products_path = options.products.path()
  path_to_reread: Path? = if can_be_reread(products_path) { products_path } else { none }
  catalog = load_catalog(products_path)
  folder = options.folder.path()
  _lock = plan_file.lock(folder)
  var state = load(options, catalog)
  ending = run_on_screen(path_to_reread, folder, edit state)

  is_saved = save_or_rescue(folder, edit state) catch e {
    Console.print(state.app.plan_to_save().to_json())
    fail Failure { message: "can't save the plan, so it's printed above: {e}" }
  }

  match ending {
    :quit => if is_saved { 0 } else { 1 }
    :interrupted => 130  // as a shell reports Ctrl-C
  }
}

fn main() -> u8 {
  options = cli.read<Options>("shelf_picture") catch e { return cli.report(e) }
  run(options) catch failure { io.report(1, "shelf_picture: {failure.message}") }
}
