// shelf_picture PRODUCTS FOLDER
//
// Plans one bay of shelves on the terminal. The plan is saved in FOLDER as it changes.
import cli
import io
import screen_io { ScreenIo }
import system
import terminal
import zone
import extra/term_ui as ui
import ./app { App, Notice }
import ./arrangement { Bay }
import ./failure { Failure }
import ./fit
import ./measures { Millimeters }
import ./plan { Plan }
import ./plan_file { PlanFile }
import ./printout { printout }
import ./product_file { can_be_reread, change_in_products, load_catalog }
import ./products { Catalog }
import ./saving { Saver }
import ./view

// Places products on a bay of shelves, and shows which will run out before their next refill.
data Options {
  products: cli.File,    // a CSV file of package sizes and daily sales
  folder: cli.File,      // where this bay's plan is kept
  width: Millimeters?,   // the inside width of a new bay (1200 if not given)
  height: Millimeters?,  // the inside height of a new bay (1800 if not given)
  print: Bool,           // print the picture and the changes from last week, and exit
}

Options is cli.Cli {
  products as "PRODUCTS"
  folder as "FOLDER"
  width as "--width MM"
  height as "--height MM"
}

// How long the program has to finish after a signal such as SIGTERM.
const time_to_stop = 5s

// Nothing else writes or removes a file.
claim never uses files except [
  io.read,
  io.read_text,
  io.stat,
  io.make_folders,
  io.lock,
  zone.local,
  system.time_zone,
  PlanFile.save,
  plan_file.rescue,
  save_printout,
]

// Nothing else makes a sheet to print.
claim never uses printout except [todays_printout]
claim never uses save_printout except [State.print]

type State { app: App, saver: Saver }

// Opens the saved plan, or else an empty bay of the size that the options give.
fn open_app(options: Options, take catalog: Catalog, saved: Plan?) -> App {
  bay = Bay {
    width: options.width else saved?.bay.width else 1200,
    height: options.height else saved?.bay.height else 1800,
  }

  current = saved else Plan(bay)
  if current.bay != bay {
    fail Failure {
      message: "that bay is {current.bay.width} by {current.bay.height} mm. Use a new folder for another size",
    }
  }

  App(Frozen.of(catalog), current) catch misfit {
    fail Failure { message: "the shelves don't fit the bay: {system.unquoted_line("{misfit}")}" }
  }
}

fn todays_printout(app: App) -> Text {
  proved require app.waiting_refit is none

  // A picture is only ever of the plan that's being kept, and only if that fits.
  claim before printout(pictured, _, _) {
    kept = app.plan_to_save()
    pictured.shelves == kept.this_week
      and fit.fits(app.layout.catalog.value, kept.bay, kept.this_week)
  }

  today = zone.local(system.time_zone()).to_local(Clock.now()).date
  printout(app.layout, app.last_week, today)
}

fn save_printout(folder: Path, app: App) -> Notice {
  proved require app.waiting_refit is none

  path: Path = "{folder}/printout.txt"
  io.save(path, todays_printout(app)) catch e { return :refused("Can't save the printout: {e}") }

  :done("Saved {path.display()}, ready to print.")
}

// What `p` does. There's no `products_path` if they came through a pipe.
fn State.print(edit self, products_path: Path?, folder: Path) {
  // A sheet is saved only once the product file has been read again, and has the sheet's products.
  claim before save_printout(_, app) {
    products_path is none
      or (last products.read_catalog(_) returned now and now == app.layout.catalog.value)
  }

  @saver.try_to_save(folder, @app)
  if @app.waiting_refit is not none { return }

  @app.notice = if products_path is some(path)
      and change_in_products(path, @app.layout.catalog.value) is some(why) {
    :refused("Not printed: {why}. Quit and open the plan again.")
  } else if @saver.status is :blocked(_) {
    :refused("Not printed, since your work isn't being saved.")
  } else {
    save_printout(folder, @app)
  }
}

// Draws a frame, and does the printing and saving that its keys call for.
fn State.show(edit self, products_path: Path?, folder: Path) {
  view.show(edit @app)
  if replace(edit @app.is_printout_wanted, false) { @print(products_path, folder) }
  @saver.autosave(folder, @app)
  if @saver.status.warning() is some(text) { view.warning(text) }
}

// Takes over the terminal, runs the view until it ends, and then puts the terminal back.
fn run_on_screen(products_path: Path?, folder: Path, edit state: State) -> ui.Ending {
  (ending, received) = terminal.full_screen(time_to_stop, screen => with ScreenIo = screen.io() {
    ui.run(edit state, (edit draft, edit provider) => with ui.View = edit provider {
      draft.show(products_path, folder)
    })
  }) catch e {
    fail Failure { message: "can't use the terminal: {e}" }
  }

  // If a signal stopped the program, it exits by that signal once main has returned.
  if received is some(signal) { Signals.exit_with_signal(signal) }
  ending
}

// This changes nothing, so it can run while the plan is open.
fn print(options: Options) -> u8 {
  claim never uses files except [io.read, io.read_text, zone.local, system.time_zone]

  catalog = load_catalog(options.products.path())
  file = PlanFile.load(options.folder.path())
  app = open_app(options, catalog, file.saved)
  if file.saved is none { fail Failure { message: "that folder has no plan" } }
  if app.waiting_refit is not none {
    fail Failure { message: "the plan no longer fits the products. Open it to see why" }
  }

  io.write_stdout(todays_printout(app)) catch e { fail Failure { message: "can't print: {e}" } }

  0
}

fn run(options: Options) -> u8 {
  if options.print { return print(options) }

  products_path = options.products.path()
  path_to_reread: Path? = if can_be_reread(products_path) { products_path } else { none }
  catalog = load_catalog(products_path)
  folder = options.folder.path()
  _lock = plan_file.lock(folder)
  file = PlanFile.load(folder)
  var state = State { app: open_app(options, catalog, file.saved), saver: Saver(file) }
  ending = run_on_screen(path_to_reread, folder, edit state)

  outcome = state.saver.finish(folder, state.app) catch e {
    Console.print(state.app.plan_to_save().to_json())
    fail Failure { message: "can't save the plan, so it's printed above: {e}" }
  }

  match ending {
    :quit => if outcome is :saved { 0 } else { 1 }
    :interrupted => 130  // as a shell reports Ctrl-C
  }
}

fn main() -> u8 {
  options = cli.read<Options>("shelf_picture") catch e { return cli.report(e) }
  run(options) catch failure { io.report(1, "shelf_picture: {failure.message}") }
}
