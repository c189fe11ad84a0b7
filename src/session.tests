import io
import system { FakeDisk }
import ./plan { Plan }
import ./plan_file { PlanFile }
import ./samples

test "a refit's question doesn't cover the warning of a failed save, however short the screen"
    with Fs, Disk, FileInfo, FileControl = FakeDisk.new() {
  too_wide = Plan { ..Plan(samples.bay), this_week: [samples.shelf(100, "B11")] }
  var session = Session {
    app: App(samples.catalog(), too_wide),
    saver: Saver(PlanFile.load("bay")),
  }

  io.make_folders("bay")
  io.save("bay/plan.json", "shopping list")
  session.saver.try_to_save("bay", session.app)

  var screen = ui.Session.new((80, each(1..=24)))
  frame =
    screen.render((edit provider) => with ui.View = edit provider { session.show(none, "bay") })

  expect frame.text().lines().last()
    == "Not saved: the saved plan has been replaced. q puts yours in a new file."
}
