// What the running program makes of the product file, at the start and again for `p`.
import io
import tasks
import server/scenarios { main_host, read_file, remove_file, run_command, write_file }
import ./arrangement { Bay, Shelf }
import ./demo { demo_products, facings, maize, with_heavier_jam }
import ./machine {
  arguments, beans_plan, complaint, narrow_and_save, open, press, saved_blocks, saved_plan,
  screen_of, with_demo, with_tool,
}
import ./plan { Plan }
import ./samples { products_file }

test "tabs or bars in place of commas give the same sheet" with scenarios {
  with_demo(() => {
    sheet = run_command("{arguments} --print")
    write_file("products.csv", demo_products.replace(",", each("\t", "|")))
    expect sheet.exit_code == 0 and run_command("{arguments} --print") == sheet
  })
}

test "no sheet is printed if the lift's heading is misspelled" with scenarios {
  with_demo(() => {
    write_file("products.csv", demo_products.replace("member_lift_percent", "Member Lift"))
    expect complaint("--print")
      == "can't load the products: it has no column headed member_lift_percent. The cells under member_lift_percent may be left blank"
  })
}

test "every missing column is named, and no folder is made" with scenarios {
  with_tool(() => {
    write_file(
      "products.csv",
      demo_products.replace("weight_g", "weight").replace("refill_days", "refill"),
    )
    expect complaint() == "can't load the products: it has no column headed weight_g or refill_days"
    expect not main_host().run_function(() => io.exists("bay"))
  })
}

test "bottles are stacked only if their cell under max_stack is blank" with scenarios {
  with_tool(() => {
    header = products_file.lines()[0].replace("max_stack", "MAX_STACK")
    vinegar = "{header}\nV,Vinegar,100,150,100,500,1,3,,2"
    shelves = [Shelf { ..samples.shelf(100, "V1"), fitting: arrangement.standard_fitting(100) }]
    plan = Plan { bay: Bay { width: 600, height: 500 }, last_week: shelves, this_week: shelves }
    write_file("bay/plan.json", plan.to_json())

    for (stack, row) in [("1", "Vinegar 1 4 1 4 1.3d! "), ("", "Vinegar 1 4 2 8 2.6d ")] {
      write_file("products.csv", vinegar.replace("500,1", "500,{stack}"))
      expect run_command("{arguments} --print").stdout.words().list().join(" ").contains(row)
    }

    write_file("products.csv", vinegar.replace("MAX_STACK", "Max Stack"))
    expect complaint(each("", "--print"))
      == "can't load the products: it has no column headed max_stack. The cells under max_stack may be left blank"
  })
}

test "two columns of notes are ignored, but a second daily_sales is named" with scenarios {
  with_demo(() => {
    sheet = run_command("{arguments} --print")
    rows = demo_products.utf8_lossy().lines()
    body = rows[1..].map(row => "{row},,").join("\n")
    write_file("products.csv", "{rows[0]},Notes,notes\n{body}")
    expect run_command("{arguments} --print") == sheet

    write_file("products.csv", "{rows[0]},Notes,Daily_Sales\n{body}")
    expect complaint("--print")
      == "can't load the products: it has more than one column headed daily_sales"
  })
}

test "p is refused while the jam's weight is corrected, or the product file is gone"
    with scenarios {
  with_demo(() => {
    process = open()
    press(process, "p", "ready to print")
    first = read_file("bay/printout.txt")

    write_file("products.csv", with_heavier_jam())
    narrow_and_save(process)
    press(process, "p", "Not printed: the product file has changed. Quit and open the plan again.")
    expect read_file("bay/printout.txt") == first and facings(saved_plan(), maize) == 1

    remove_file("products.csv")
    press(process, "p", "no such file")
    expect screen_of(process).contains("open the plan again")
    expect read_file("bay/printout.txt") == first

    write_file("products.csv", demo_products)
    press(process, "p", "ready to print")
    expect read_file("bay/printout.txt") != first
  })
}

// What can become of a product file. Only the first three leave its products as they were.
type Revision =
  | restored
  | reordered
  | with_notes
  | cell(row: u8, column: u8)
  | without_row(u8)
  | with_new_product
  | without_heading
  | not_text
  | removed

fn revise_products(revision: Revision) {
  var rows = products_file.lines().map(line => line.split(',').map(cell => copy cell))
  match revision {
    :restored | :not_text | :removed => {}
    :reordered => rows[1..].reverse()
    :with_notes => for edit row in rows { row.push("notes") }
    :cell(row, column) => rows[1 + row % 4][column % 10].add("1")
    :without_row(row) => _ = rows.remove(1 + row % 4)
    :with_new_product => rows.push(samples.cube("N", 1).split(',').map(cell => copy cell))
    :without_heading => _ = rows.remove(0)
  }

  write_file("products.csv", rows.map(row => row.join(",")).join("\n"))
  if revision is :not_text { write_file("products.csv", [0xff]) }
  if revision is :removed { remove_file("products.csv") }
}

test "p prints just when the file gives the same products, and then agrees with a fresh --print" (
  revisions: List<Revision>,
) with scenarios {
  with_tool(() => {
    write_file("bay/plan.json", beans_plan(1))
    process = open()
    for done, revision in revisions.first_items(5) {
      revise_products(revision)
      write_file("bay/printout.txt", "an old sheet")
      process.type_text("+p")
      _ = tasks.sleep(1s)

      expect saved_blocks() == "B{done + 2}"
      if revision is :restored | :reordered | :with_notes {
        expect read_file("bay/printout.txt") == run_command("{arguments} --print").stdout
      } else {
        expect read_file("bay/printout.txt") == "an old sheet"
        expect screen_of(process).words().list().join(" ").contains("open the plan again")
      }
    }
  })
}
