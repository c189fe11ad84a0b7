// A plan that's open on the terminal. This joins the view to saving and printing.
import screen_io { ScreenIo }
import terminal
import extra/term_ui as ui
import ./app { App }
import ./failure { Failure }
import ./printing { save_printout }
import ./product_file { change_in_products }
import ./products
import ./saving { Saver }
import ./view

// How long the program has to finish after a signal such as SIGTERM.
const time_to_stop = 5s

pub data Session { app: App, saver: Saver }

// Takes over the terminal, runs the view until it ends, and then puts the terminal back.
// There's no `products_path` if they came through a pipe.
pub fn Session.run(edit self, products_path: Path?, folder: Path) -> ui.Ending {
  (ending, received) = terminal.full_screen(time_to_stop, screen => with ScreenIo = screen.io() {
    ui.run(edit self, (edit draft, edit provider) => with ui.View = edit provider {
      draft.show(products_path, folder)
    })
  }) catch e {
    fail Failure { message: "can't use the terminal: {e}" }
  }

  // If a signal stopped the program, it exits by that signal once main has returned.
  if received is some(signal) { Signals.exit_with_signal(signal) }
  ending
}

// Draws a frame, and does the printing and saving that its keys call for.
fn Session.show(edit self, products_path: Path?, folder: Path) {
  view.show(edit @app)
  if replace(edit @app.is_printout_wanted, false) {
    @check_and_save_printout(products_path, folder)
  }

  @saver.autosave(folder, @app)
  if @saver.status.warning() is some(text) { view.warning(text) }
}

// What `p` does.
fn Session.check_and_save_printout(edit self, products_path: Path?, folder: Path) {
  // A sheet is saved only once the product file has been read again, and has the sheet's products.
  claim before save_printout(_, app) {
    products_path is none
      or (last products.read_catalog(_) returned now and now == app.layout.catalog.value)
  }

  @saver.try_to_save(folder, @app)
  if @app.waiting_refit is not none { return }

  @app.notice = if products_path is some(path)
      and change_in_products(path, @app.layout.catalog.value) is some(why) {
    :refused("Not printed: {why}. Quit and open the plan again.")
  } else if @saver.status is :blocked(_) {
    :refused("Not printed, since your work isn't being saved.")
  } else {
    save_printout(folder, @app)
  }
}
