import system { FakeDisk }
import server/scenarios { write_file }
import ./machine { complaint, open, quit, saved_plan, with_tool }
import ./samples { products_file }

test "a refit's question doesn't cover the warning of a failed save, however short the screen"
    with Fs, Disk, FileInfo, FileControl = FakeDisk.new() {
  too_wide = Plan { ..Plan(samples.bay), this_week: [samples.shelf(100, "B11")] }
  var state = State { app: App(samples.catalog(), too_wide), saver: Saver(PlanFile.load("bay")) }
  io.make_folders("bay")
  io.save("bay/plan.json", "shopping list")
  state.saver.try_to_save("bay", state.app)

  var session = ui.Session.new((80, each(1..=24)))
  frame =
    session.render((edit provider) => with ui.View = edit provider { state.show(none, "bay") })

  expect frame.text().lines().last()
    == "Not saved: the saved plan has been replaced. q puts yours in a new file."
}

test "a bay's size is chosen when it's new" with scenarios {
  with_tool(() => {
    expect complaint("--height 100")
      == "the shelves don't fit the bay: There would be no room above shelf 1."
    quit(open("--width 900 --height 1200"))
    expect saved_plan().bay == Bay { width: 900, height: 1200 } and saved_plan().this_week.size == 3
    quit(open())
    expect complaint("--width 1000")
      == "that bay is 900 by 1200 mm. Use a new folder for another size"
  })
}

test "it says so if there's no terminal, or a mistake in the product file" with scenarios {
  with_tool(() => {
    expect complaint().starts_with("can't use the terminal")
    write_file("products.csv", products_file.lines()[0])
    expect complaint() == "can't load the products: it lists no products"
  })
}
