import system { FakeDisk }
import tasks
import server/scenarios { main_host, read_file, remove_file, run_command, write_file }
import ./arrangement { Shelf }
import ./demo { demo_products, facings, maize }
import ./machine {
  arguments, beans_plan, complaint, narrow_and_save, open, press, quit, save_beans, saved_blocks,
  saved_plan, screen_of, with_demo, with_tool,
}
import ./samples { products_file }

test "a power cut during a save leaves the old plan or the new one"
    with Fs, Disk, FileInfo, FileControl = FakeDisk.new() {
  first = Plan(samples.bay)
  var state = State { app: App(samples.catalog(), first), saved: none }
  io.make_folders("bay")
  state.save("bay")
  state.app.move_shelf(1)

  Disk.power_loss_after = each(0..10)
  state.save("bay") catch _ {}
  Disk.restart(each(0..10))

  // Once a save has been reported, only the new plan will do.
  found = load_plan("bay")
  expect found == state.app.plan_to_save() or (found == first and not state.is_saved())
}

test "a second copy can't open the same plan" with scenarios {
  with_tool(() => {
    first = open()
    expect complaint() == "that plan is already open in another window"
    quit(first)
    quit(open())
  })
}

test "a refit's question doesn't cover the warning of a failed save, however short the screen"
    with Fs, Disk, FileInfo, FileControl = FakeDisk.new() {
  too_wide = Plan { ..Plan(samples.bay), this_week: [samples.shelf(100, "B11")] }
  var state = State {
    app: App(samples.catalog(), too_wide),
    saved: none,
    save_problem: "Not saved",
  }

  var session = ui.Session.new((80, each(1..=24)))
  frame = session.render((edit provider) => with ui.View = edit provider {
    view.show(edit state.app)
    autosave("bay", edit state)
  })

  expect frame.text().lines().last() == "Not saved"
}

test "a bay's size is chosen when it's new" with scenarios {
  with_tool(() => {
    expect complaint("--height 100")
      == "the shelves don't fit the bay: There would be no room above shelf 1."
    quit(open("--width 900 --height 1200"))
    expect saved_plan().bay == Bay { width: 900, height: 1200 } and saved_plan().this_week.size == 3
    quit(open())
    expect complaint("--width 1000")
      == "that bay is 900 by 1200 mm. Use a new folder for another size"
  })
}

test "a damaged plan is left alone" with scenarios {
  with_tool(() => {
    write_file("bay/plan.json", "shopping list")
    expect complaint().starts_with("the plan is damaged")
      and read_file("bay/plan.json") == "shopping list"
  })
}

test "it says so if there's no terminal, or a mistake in the product file" with scenarios {
  with_tool(() => {
    expect complaint().starts_with("can't use the terminal")
    write_file("products.csv", products_file.lines()[0])
    expect complaint() == "can't load the products: it lists no products"
  })
}

test "p saves the same sheet that --print prints, even while the plan is open" with scenarios {
  with_tool(() => {
    save_beans()
    press(open(), "p", "Saved bay/printout.txt")
    printed = run_command("{arguments} --print")
    expect printed.exit_code == 0 and read_file("bay/printout.txt") == printed.stdout
    expect printed.stdout.contains("[ ] 1. Shelf 1, place 1: put on Beans [B], 2 wide.")
  })
}

test "--print doesn't make up a plan, or print one that no longer fits" with scenarios {
  with_tool(() => {
    expect complaint("--print") == "that folder has no plan"
    save_beans()
    write_file("products.csv", products_file.replace("Beans,100", "Beans,700"))
    expect complaint("--print") == "the plan no longer fits the products. Open it to see why"
  })
}

test "the demo's plan fits its products, and has shortages and changes to show" with scenarios {
  with_demo(() => {
    sheet = run_command("{arguments} --print").stdout
    expect sheet.contains("due to the lift") and sheet.contains("CHANGES FROM LAST WEEK")
  })
}

test "no sheet is printed if the lift's heading is misspelled" with scenarios {
  with_demo(() => {
    write_file("products.csv", demo_products.replace("member_lift_percent", "Member Lift"))
    expect complaint("--print")
      == "can't load the products: it has no column headed member_lift_percent. The cells under member_lift_percent may be left blank"
  })
}

test "every missing column is named, and no folder is made" with scenarios {
  with_tool(() => {
    write_file(
      "products.csv",
      demo_products.replace("weight_g", "weight").replace("refill_days", "refill"),
    )
    expect complaint() == "can't load the products: it has no column headed weight_g or refill_days"
    expect not main_host().run_function(() => io.exists("bay"))
  })
}

test "bottles are stacked only if their cell under max_stack is blank" with scenarios {
  with_tool(() => {
    header = products_file.lines()[0].replace("max_stack", "MAX_STACK")
    vinegar = "{header}\nV,Vinegar,100,150,100,500,1,3,,2"
    shelves = [Shelf { ..samples.shelf(100, "V1"), fitting: arrangement.standard_fitting(100) }]
    plan = Plan { bay: Bay { width: 600, height: 500 }, last_week: shelves, this_week: shelves }
    write_file("bay/plan.json", plan.to_json())

    for (stack, row) in [("1", "Vinegar 1 4 1 4 1.3d! "), ("", "Vinegar 1 4 2 8 2.6d ")] {
      write_file("products.csv", vinegar.replace("500,1", "500,{stack}"))
      expect run_command("{arguments} --print").stdout.words().list().join(" ").contains(row)
    }

    write_file("products.csv", vinegar.replace("MAX_STACK", "Max Stack"))
    expect complaint(each("", "--print"))
      == "can't load the products: it has no column headed max_stack. The cells under max_stack may be left blank"
  })
}

const demo_jam = "Apricot jam 450 g,75,100,75,500"

test "p is refused while the jam's weight is corrected, or the product file is gone"
    with scenarios {
  with_demo(() => {
    process = open()
    press(process, "p", "ready to print")
    first = read_file("bay/printout.txt")

    write_file("products.csv", demo_products.replace(demo_jam, demo_jam.replace("500", "900")))
    narrow_and_save(process)
    press(process, "p", "Not printed: the product file has changed. Quit and open the plan again.")
    expect read_file("bay/printout.txt") == first and facings(saved_plan(), maize) == 1

    remove_file("products.csv")
    press(process, "p", "no such file")
    expect screen_of(process).contains("open the plan again")
    expect read_file("bay/printout.txt") == first

    write_file("products.csv", demo_products)
    press(process, "p", "ready to print")
    expect read_file("bay/printout.txt") != first
  })
}

// What can become of a product file. Only the first three leave its products as they were.
type Revision =
  | restored
  | reordered
  | with_notes
  | cell(row: u8, column: u8)
  | without_row(u8)
  | with_new_product
  | without_heading
  | not_text
  | removed

fn revise_products(revision: Revision) {
  var rows = products_file.lines().map(line => line.split(',').map(cell => copy cell))
  match revision {
    :restored | :not_text | :removed => {}
    :reordered => rows[1..].reverse()
    :with_notes => for edit row in rows { row.push("notes") }
    :cell(row, column) => rows[1 + row % 4][column % 10].add("1")
    :without_row(row) => _ = rows.remove(1 + row % 4)
    :with_new_product => rows.push(samples.cube("N", 1).split(',').map(cell => copy cell))
    :without_heading => _ = rows.remove(0)
  }

  write_file("products.csv", rows.map(row => row.join(",")).join("\n"))
  if revision is :not_text { write_file("products.csv", [0xff]) }
  if revision is :removed { remove_file("products.csv") }
}

test "p prints just when the file gives the same products, and then agrees with a fresh --print" (
  revisions: List<Revision>,
) with scenarios {
  with_tool(() => {
    write_file("bay/plan.json", beans_plan(1))
    process = open()
    for done, revision in revisions.first_items(5) {
      revise_products(revision)
      write_file("bay/printout.txt", "an old sheet")
      process.type_text("+p")
      _ = tasks.sleep(1s)

      expect saved_blocks() == "B{done + 2}"
      if revision is :restored | :reordered | :with_notes {
        expect read_file("bay/printout.txt") == run_command("{arguments} --print").stdout
      } else {
        expect read_file("bay/printout.txt") == "an old sheet"
        expect screen_of(process).words().list().join(" ").contains("open the plan again")
      }
    }
  })
}

test "two columns of notes are ignored, but a second daily_sales is named" with scenarios {
  with_demo(() => {
    sheet = run_command("{arguments} --print")
    rows = demo_products.utf8_lossy().lines()
    body = rows[1..].map(row => "{row},,").join("\n")
    write_file("products.csv", "{rows[0]},Notes,notes\n{body}")
    expect run_command("{arguments} --print") == sheet

    write_file("products.csv", "{rows[0]},Notes,Daily_Sales\n{body}")
    expect complaint("--print")
      == "can't load the products: it has more than one column headed daily_sales"
  })
}
