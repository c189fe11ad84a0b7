import io
import system { FakeDisk }
import server/scenarios { read_file, write_file }
import ./machine { complaint, open, quit, with_tool }
import ./plan { Plan }
import ./samples

test "a second copy can't open the same plan" with scenarios {
  with_tool(() => {
    first = open()
    expect complaint() == "that plan is already open in another window"
    quit(first)
    quit(open())
  })
}

test "a damaged plan is left alone" with scenarios {
  with_tool(() => {
    write_file("bay/plan.json", "shopping list")
    expect complaint().starts_with("the plan is damaged")
      and read_file("bay/plan.json") == "shopping list"
  })
}

test "a power cut during a save leaves the old plan or the new one"
    with Fs, Disk, FileInfo, FileControl = FakeDisk.new() {
  first = Plan(samples.bay)
  var app = App(samples.catalog(), first), file = PlanFile { saved: none }
  io.make_folders("bay")
  file.save("bay", app)
  app.move_shelf(1)

  Disk.power_loss_after = each(0..10)
  file.save("bay", app) catch _ {}
  Disk.restart(each(0..10))

  // Once a save has been reported, only the new plan will do.
  (found, moved) = (PlanFile.load("bay").saved, app.plan_to_save())
  expect found == moved or (found == first and not file.is_known_to_hold(moved))
}
