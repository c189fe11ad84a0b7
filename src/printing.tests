// What the running program prints, for `p` and for `--print`.
import server/scenarios { read_file, run_command, write_file }
import ./demo { demo_products, facings, maize }
import ./machine {
  arguments, complaint, open, press, quit, save_beans, saved_plan, with_demo, with_tool,
}
import ./samples { products_file }

test "p saves the same sheet that --print prints, even while the plan is open" with scenarios {
  with_tool(() => {
    save_beans()
    press(open(), "p", "Saved bay/printout.txt")
    printed = run_command("{arguments} --print")
    expect printed.exit_code == 0 and read_file("bay/printout.txt") == printed.stdout
    expect printed.stdout.contains("[ ] 1. Shelf 1, place 1: put on Beans [B], 2 wide.")
  })
}

test "--print doesn't make up a plan, or print one that no longer fits" with scenarios {
  with_tool(() => {
    expect complaint("--print") == "that folder has no plan"
    save_beans()
    write_file("products.csv", products_file.replace("Beans,100", "Beans,700"))
    expect complaint("--print") == "the plan no longer fits the products. Open it to see why"
  })
}

test "the demo's plan fits its products, and has shortages and changes to show" with scenarios {
  with_demo(() => {
    sheet = run_command("{arguments} --print").stdout
    expect sheet.contains("due to the lift") and sheet.contains("CHANGES FROM LAST WEEK")
  })
}

// The demo's sheet, once the maize meal has these daily sales and this lift.
fn sheet_with_maize(sales: Str, lift: Int) -> Text {
  write_file("products.csv", demo_products.replace("5020,1,2.5,60", "5020,1,{sales},{lift}"))
  run_command("{arguments} --print").stdout
}

fn maize_row(sheet: Str) -> Str {
  sheet.lines().first_where(line => line.starts_with("1  {maize}")) else panic("it has no row")
}

test "a product with no sales says so, and doesn't run out" with scenarios {
  with_demo(() => {
    sheet = sheet_with_maize("0", 60)
    expect sheet.contains("2× no sales") and maize_row(sheet).ends_with("no sales")
    shortages = sheet.cut_text("RUNNING OUT").1 else panic("others still run out")
    expect not shortages.cut_text("CHANGES").0.contains("Maize")
    press(open(), "", "6 running out (5 *deals)")
  })
}

test "a lift of 0 is no member deal" with scenarios {
  with_demo(() => {
    sheet = sheet_with_maize("2.5", 0)
    expect not maize_row(sheet).contains("*") and maize_row(sheet).ends_with("2.4d~")
    press(open(), "", "2.5 a day, so 5 in 2 days.")
  })
}

test "a printout that can't be saved doesn't stop the plan from being saved" with scenarios {
  with_demo(() => {
    write_file("bay/printout.txt/notes.txt", "It's a folder.")
    process = open()
    press(process, "-p", "Can't save the printout")
    quit(process)
    expect not process.terminal_output().contains("Not saved") and facings(saved_plan(), maize) == 1
  })
}
