// Sends today's sheet to standard output for `--print`, or to printout.txt for `p`.
import io
import system
import zone
import ./app { App, Notice }
import ./failure { Failure }
import ./fit
import ./printout { printout }

fn todays_printout(app: App) -> Text {
  proved require app.waiting_refit is none

  // A picture is only ever of the plan that's being kept, and only if that fits.
  claim before printout(pictured, _, _) {
    kept = app.plan_to_save()
    pictured.shelves == kept.this_week
      and fit.fits(app.layout.catalog.value, kept.bay, kept.this_week)
  }

  today = zone.local(system.time_zone()).to_local(Clock.now()).date
  printout(app.layout, app.last_week, today)
}

pub fn print_to_stdout(app: App) {
  if app.waiting_refit is not none {
    fail Failure { message: "the plan no longer fits the products. Open it to see why" }
  }

  io.write_stdout(todays_printout(app)) catch e { fail Failure { message: "can't print: {e}" } }
}

pub fn save_printout(folder: Path, app: App) -> Notice {
  proved require app.waiting_refit is none

  path: Path = "{folder}/printout.txt"
  io.save(path, todays_printout(app)) catch e { return :refused("Can't save the printout: {e}") }

  :done("Saved {path.display()}, ready to print.")
}
