// shelf_picture PRODUCTS
//
// Plans one bay of shelves on the terminal.
import cli
import io
import screen_io { ScreenIo }
import terminal
import extra/term_ui as ui
import ./app { App }
import ./arrangement { Bay }
import ./layout { Layout }
import ./products { Catalog }
import ./view

// Places products on a bay of shelves, and shows which will run out before their next refill.
data Options {
  products: cli.File,  // a CSV file of package sizes and daily sales
}

Options is cli.Cli { products as "PRODUCTS" }

// How long the program has to finish after a signal such as SIGTERM.
const time_to_stop = 5s

const standard_bay = Bay { width: 1200, height: 1800 }

type Failure { message: LogLine }

fn load_catalog(path: Path) -> Catalog {
  products.read_catalog(io.read_text(path)) catch e {
    fail Failure { message: "can't load the products: {e}" }
  }
}

// Takes over the terminal, runs the view until it ends, and then puts the terminal back.
fn run_on_screen(edit app: App) -> ui.Ending {
  (ending, received) = terminal.full_screen(time_to_stop, screen => with ScreenIo = screen.io() {
    ui.run(edit app, (edit draft, edit provider) => with ui.View = edit provider {
      view.show(edit draft)
    })
  }) catch e {
    fail Failure { message: "can't use the terminal: {e}" }
  }

  // If a signal stopped the program, it exits by that signal once main has returned.
  if received is some(signal) { Signals.exit_with_signal(signal) }
  ending
}

fn run(options: Options) -> u8 {
  catalog = Frozen.of(load_catalog(options.products.path()))
  layout = Layout.new(catalog, standard_bay, arrangement.standard_shelves(standard_bay)) catch e {
    panic("the standard shelves fit: {e}")
  }

  var app = App { layout }
  match run_on_screen(edit app) {
    :quit => 0
    :interrupted => 130  // as a shell reports Ctrl-C
  }
}

fn main() -> u8 {
  options = cli.read<Options>("shelf_picture") catch e { return cli.report(e) }
  run(options) catch failure { io.report(1, "shelf_picture: {failure.message}") }
}
