// shelf_picture PRODUCTS FOLDER
//
// Plans one bay of shelves on the terminal. The plan is saved in FOLDER as it changes.
import cli
import io
import system
import zone
import ./app { App }
import ./arrangement { Bay }
import ./failure { Failure }
import ./measures { Millimeters }
import ./plan { Plan }
import ./plan_file { PlanFile }
import ./printing
import ./printout { printout }
import ./product_file { can_be_reread, load_catalog }
import ./products { Catalog }
import ./saving { Saver }
import ./session { Session }

// Places products on a bay of shelves, and shows which will run out before their next refill.
data Options {
  products: cli.File,    // a CSV file of package sizes and daily sales
  folder: cli.File,      // where this bay's plan is kept
  width: Millimeters?,   // the inside width of a new bay (1200 if not given)
  height: Millimeters?,  // the inside height of a new bay (1800 if not given)
  print: Bool,           // print the picture and the changes from last week, and exit
}

Options is cli.Cli {
  products as "PRODUCTS"
  folder as "FOLDER"
  width as "--width MM"
  height as "--height MM"
}

// Nothing else writes or removes a file.
claim never uses files except [
  io.read,
  io.read_text,
  io.stat,
  io.make_folders,
  io.lock,
  zone.local,
  system.time_zone,
  PlanFile.save,
  plan_file.rescue,
  printing.save_printout,
]

// Nothing else makes a sheet to print.
claim never uses printout except [printing.todays_printout]
claim never uses printing.save_printout except [Session.check_and_save_printout]

// Opens the saved plan, or else an empty bay of the size that the options give.
fn open_app(options: Options, take catalog: Catalog, saved: Plan?) -> App {
  bay = Bay {
    width: options.width else saved?.bay.width else 1200,
    height: options.height else saved?.bay.height else 1800,
  }

  current = saved else Plan(bay)
  if current.bay != bay {
    fail Failure {
      message: "that bay is {current.bay.width} by {current.bay.height} mm. Use a new folder for another size",
    }
  }

  App(Frozen.of(catalog), current) catch misfit {
    fail Failure { message: "the shelves don't fit the bay: {system.unquoted_line("{misfit}")}" }
  }
}

// This changes nothing, so it can run while the plan is open.
fn print_plan(options: Options) -> u8 {
  claim never uses files except [io.read, io.read_text, zone.local, system.time_zone]

  catalog = load_catalog(options.products.path())
  file = PlanFile.load(options.folder.path())
  app = open_app(options, catalog, file.saved)
  if file.saved is none { fail Failure { message: "that folder has no plan" } }

  printing.print_to_stdout(app)
  0
}

fn edit_plan(options: Options) -> u8 {
  products_path = options.products.path()
  path_to_reread: Path? = if can_be_reread(products_path) { products_path } else { none }
  catalog = load_catalog(products_path)
  folder = options.folder.path()
  _lock = plan_file.lock(folder)
  file = PlanFile.load(folder)
  var session = Session { app: open_app(options, catalog, file.saved), saver: Saver(file) }
  ending = session.run(path_to_reread, folder)

  outcome = session.saver.finish(folder, session.app) catch e {
    Console.print(session.app.plan_to_save().to_json())
    fail Failure { message: "can't save the plan, so it's printed above: {e}" }
  }

  match ending {
    :quit => if outcome is :saved { 0 } else { 1 }
    :interrupted => 130  // as a shell reports Ctrl-C
  }
}

fn run(options: Options) -> u8 {
  if options.print { print_plan(options) } else { edit_plan(options) }
}

fn main() -> u8 {
  options = cli.read<Options>("shelf_picture") catch e { return cli.report(e) }
  run(options) catch failure { io.report(1, "shelf_picture: {failure.message}") }
}
