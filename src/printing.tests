// What the running program prints, for `p` and for `--print`.
import server/scenarios { read_file, run_command, write_file }
import ./machine { arguments, complaint, open, press, save_beans, with_demo, with_tool }
import ./samples { products_file }

test "p saves the same sheet that --print prints, even while the plan is open" with scenarios {
  with_tool(() => {
    save_beans()
    press(open(), "p", "Saved bay/printout.txt")
    printed = run_command("{arguments} --print")
    expect printed.exit_code == 0 and read_file("bay/printout.txt") == printed.stdout
    expect printed.stdout.contains("[ ] 1. Shelf 1, place 1: put on Beans [B], 2 wide.")
  })
}

test "--print doesn't make up a plan, or print one that no longer fits" with scenarios {
  with_tool(() => {
    expect complaint("--print") == "that folder has no plan"
    save_beans()
    write_file("products.csv", products_file.replace("Beans,100", "Beans,700"))
    expect complaint("--print") == "the plan no longer fits the products. Open it to see why"
  })
}

test "the demo's plan fits its products, and has shortages and changes to show" with scenarios {
  with_demo(() => {
    sheet = run_command("{arguments} --print").stdout
    expect sheet.contains("due to the lift") and sheet.contains("CHANGES FROM LAST WEEK")
  })
}
