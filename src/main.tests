import system { FakeDisk }
import server/scenarios { read_file, write_file }
import ./machine { complaint, open, quit, saved_plan, with_tool }
import ./samples { products_file }

test "a power cut during a save leaves the old plan or the new one"
    with Fs, Disk, FileInfo, FileControl = FakeDisk.new() {
  first = Plan(samples.bay)
  var state = State { app: App(samples.catalog(), first), saved: none }
  io.make_folders("bay")
  state.save("bay")
  state.app.move_shelf(1)

  Disk.power_loss_after = each(0..10)
  state.save("bay") catch _ {}
  Disk.restart(each(0..10))

  // Once a save has been reported, only the new plan will do.
  found = load_plan("bay")
  expect found == state.app.plan_to_save() or (found == first and not state.is_saved())
}

test "a second copy can't open the same plan" with scenarios {
  with_tool(() => {
    first = open()
    expect complaint() == "that plan is already open in another window"
    quit(first)
    quit(open())
  })
}

test "a refit's question doesn't cover the warning of a failed save, however short the screen"
    with Fs, Disk, FileInfo, FileControl = FakeDisk.new() {
  too_wide = Plan { ..Plan(samples.bay), this_week: [samples.shelf(100, "B11")] }
  var state = State {
    app: App(samples.catalog(), too_wide),
    saved: none,
    save_problem: "Not saved",
  }

  var session = ui.Session.new((80, each(1..=24)))
  frame = session.render((edit provider) => with ui.View = edit provider {
    view.show(edit state.app)
    autosave("bay", edit state)
  })

  expect frame.text().lines().last() == "Not saved"
}

test "a bay's size is chosen when it's new" with scenarios {
  with_tool(() => {
    expect complaint("--height 100")
      == "the shelves don't fit the bay: There would be no room above shelf 1."
    quit(open("--width 900 --height 1200"))
    expect saved_plan().bay == Bay { width: 900, height: 1200 } and saved_plan().this_week.size == 3
    quit(open())
    expect complaint("--width 1000")
      == "that bay is 900 by 1200 mm. Use a new folder for another size"
  })
}

test "a damaged plan is left alone" with scenarios {
  with_tool(() => {
    write_file("bay/plan.json", "shopping list")
    expect complaint().starts_with("the plan is damaged")
      and read_file("bay/plan.json") == "shopping list"
  })
}

test "it says so if there's no terminal, or a mistake in the product file" with scenarios {
  with_tool(() => {
    expect complaint().starts_with("can't use the terminal")
    write_file("products.csv", products_file.lines()[0])
    expect complaint() == "can't load the products: it lists no products"
  })
}
