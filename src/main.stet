// shelf_picture PRODUCTS FOLDER
//
// Plans one bay of shelves on the terminal. The plan is saved in FOLDER as it changes.
import cli
import io
import screen_io { ScreenIo }
import system
import terminal
import zone
import extra/term_ui as ui
import extra/tui { Style }
import ./app { App }
import ./arrangement { Bay }
import ./fit
import ./measures { Millimeters }
import ./plan { Plan }
import ./printout { printout }
import ./products { Catalog }
import ./view

// Places products on a bay of shelves, and shows which will run out before their next refill.
data Options {
  products: cli.File,    // a CSV file of package sizes and daily sales
  folder: cli.File,      // where this bay's plan is kept
  width: Millimeters?,   // the inside width of a new bay (1200 if not given)
  height: Millimeters?,  // the inside height of a new bay (1800 if not given)
  print: Bool,           // print the picture and the changes from last week, and exit
}

Options is cli.Cli {
  products as "PRODUCTS"
  folder as "FOLDER"
  width as "--width MM"
  height as "--height MM"
}

// How long the program has to finish after a signal such as SIGTERM.
const time_to_stop = 5s
const save_interval = 250ms

// Nothing else writes or removes a file.
claim never uses files except [
  io.read,
  io.read_text,
  io.make_folders,
  io.lock,
  zone.local,
  system.time_zone,
  State.save,
  save_printout,
]

// Nothing else makes a sheet to print.
claim never uses printout except [todays_printout]

type Failure { message: LogLine }

// `saved` is the plan that the file is known to hold, and `save_problem` is why the last save
// failed.
type State { app: App, saved: Plan?, save_problem: Text? = none }

fn plan_path(folder: Path) -> Path { "{folder}/plan.json" }

fn load_catalog(path: Path) -> Catalog {
  products.read_catalog(io.read_text(path)) catch e {
    fail Failure { message: "can't load the products: {e}" }
  }
}

fn load_plan(folder: Path) -> Plan? {
  bytes = io.read(plan_path(folder)) catch e {
    if e.reason is :missing { return none }
    fail Failure { message: "can't read the plan: {e}" }
  }

  Plan.from_json(bytes) catch e { fail Failure { message: "the plan is damaged: {e}" } }
}

fn load(options: Options, take catalog: Catalog) -> State {
  saved = load_plan(options.folder.path())
  bay = Bay {
    width: options.width else saved?.bay.width else 1200,
    height: options.height else saved?.bay.height else 1800,
  }

  current = saved else Plan(bay)
  if current.bay != bay {
    fail Failure {
      message: "that bay is {current.bay.width} by {current.bay.height} mm. Use a new folder for another size",
    }
  }

  app = App(Frozen.of(catalog), current) catch misfit {
    fail Failure { message: "the shelves don't fit the bay: {system.unquoted_line("{misfit}")}" }
  }

  State { app, saved }
}

// Two copies of the program would overwrite each other's changes.
fn lock(folder: Path) -> io.Lock {
  {
    io.make_folders(folder)
    io.lock("{folder}/", 0s)
  } catch e {
    if e.reason is :busy {
      fail Failure { message: "that plan is already open in another window" }
    }

    fail Failure { message: "can't use the folder: {e}" }
  }
}

fn State.unsaved_plan(self) -> Plan? {
  current = @app.plan_to_save()
  if current == @saved { none } else { current }
}

fn State.save(edit self, folder: Path) {
  // Only the plan on the screen is written, or the one that was opened while a refit is waiting.
  claim before io.save(path, bytes, is_durable) {
    wanted = (old @app).plan_to_save()
    path == plan_path(folder)
      and is_durable
      and bytes == wanted.to_json().bytes
      and ((old @app).waiting_refit is none or wanted == (old @app).opened.value)
  }

  // A file that already holds that plan is left alone.
  claim if old @saved == (old @app).plan_to_save() { io.save never called }

  // A plan counts as saved only once the disk has it, and only until another write is tried.
  claim if io.save never called { @saved == old @saved }
  claim if io.save called and @saved is some(known) {
    last io.save(_, bytes, _) returned _ and bytes == known.to_json().bytes
  }

  claim if succeeds { @saved == @app.plan_to_save() }

  current = @unsaved_plan() else return

  // A save that fails may already have replaced the file.
  @saved = none
  io.save(plan_path(folder), current.to_json())
  @saved = current
}

// A save that fails is tried again, and shows a warning until it works.
fn autosave(folder: Path, edit state: State) {
  if state.unsaved_plan() is none {
    state.save_problem = none
    return
  }

  if ui.every("save", save_interval) {
    state.save_problem = none
    state.save(folder) catch e { state.save_problem = "Not saved: {e.unquoted()}" }
  }

  if state.save_problem is some(problem) {
    // The warning has the last row to itself, and floats there so that no dialog can cover it.
    ui.label("")
    ui.overlay(:bottom_left, width: :fill, () => {
      ui.label(problem, style: Style { color: :red, reverse: true })
    })
  }
}

fn todays_printout(app: App) -> Text {
  proved require app.waiting_refit is none

  // A picture is only ever of the plan that's being kept, and only if that fits.
  claim before printout(pictured, _, _) {
    kept = app.plan_to_save()
    pictured.shelves == kept.this_week
      and fit.fits(app.layout.catalog.value, kept.bay, kept.this_week)
  }

  today = zone.local(system.time_zone()).to_local(Clock.now()).date
  printout(app.layout, app.last_week, today)
}

fn save_printout(folder: Path, edit app: App) {
  if app.waiting_refit is not none { return }

  path: Path = "{folder}/printout.txt"
  io.save(path, todays_printout(app)) catch e {
    app.notice = :refused("Can't save the printout: {e}")
    return
  }

  app.notice = :done("Saved {path.display()}, ready to print.")
}

// Takes over the terminal, runs the view until it ends, and then puts the terminal back.
fn run_on_screen(folder: Path, edit state: State) -> ui.Ending {
  (ending, received) = terminal.full_screen(time_to_stop, screen => with ScreenIo = screen.io() {
    ui.run(edit state, (edit draft, edit provider) => with ui.View = edit provider {
      view.show(edit draft.app)
      if replace(edit draft.app.is_printout_wanted, false) { save_printout(folder, edit draft.app) }
      autosave(folder, edit draft)
    })
  }) catch e {
    fail Failure { message: "can't use the terminal: {e}" }
  }

  // If a signal stopped the program, it exits by that signal once main has returned.
  if received is some(signal) { Signals.exit_with_signal(signal) }
  ending
}

// This changes nothing, so it can run while the plan is open.
fn print(options: Options) -> u8 {
  claim never uses files except [io.read, io.read_text, zone.local, system.time_zone]

  state = load(options, load_catalog(options.products.path()))
  if state.saved is none { fail Failure { message: "that folder has no plan" } }
  if state.app.waiting_refit is not none {
    fail Failure { message: "the plan no longer fits the products. Open it to see why" }
  }

  io.write_stdout(todays_printout(state.app)) catch e {
    fail Failure { message: "can't print: {e}" }
  }

  0
}

fn run(options: Options) -> u8 {
  if options.print { return print(options) }

  catalog = load_catalog(options.products.path())
  folder = options.folder.path()
  _lock = lock(folder)
  var state = load(options, catalog)
  ending = run_on_screen(folder, edit state)

  state.save(folder) catch e {
    if state.unsaved_plan() is some(unsaved) { Console.print(unsaved.to_json()) }
    fail Failure { message: "can't save the plan, so it's printed above: {e}" }
  }

  match ending {
    :quit => 0
    :interrupted => 130  // as a shell reports Ctrl-C
  }
}

fn main() -> u8 {
  options = cli.read<Options>("shelf_picture") catch e { return cli.report(e) }
  run(options) catch failure { io.report(1, "shelf_picture: {failure.message}") }
}
