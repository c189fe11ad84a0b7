import system { FakeDisk }
import tasks
import server/scenarios {
  HostProcess, becomes_true, main_host, read_file, remove_file, run_command, start_command,
  write_file,
}
import ./arrangement { Shelf }
import ./demo { demo_plan, demo_products, facings, maize }
import ./machine {
  arguments, beans_plan, complaint, narrow_and_save, open, open_with_wrong_products, press, quit,
  refit_question, save_beans, saved_blocks, saved_plan, screen_of, with_demo, with_tool,
}
import ./samples { products_file }
import ./week { Week }

test "the plan is saved at q, and opens as it was left" with scenarios {
  with_tool(() => {
    save_beans()
    expect saved_blocks() == "B2"
    press(open(), "", "Beans  2 wide")
  })
}

test "Ctrl-C and signals save the plan too, and put the terminal back" with scenarios {
  with_tool(() => {
    process = open()
    press(process, "abeans\r", "Beans  1 wide")
    code = each(129, 130, 143)
    match code {
      129 => process.signal(:hup)
      143 => process.signal(:term)
      else => process.type_text("\x03")
    }

    expect process.wait_for_exit(10s) == code and saved_blocks() == "B1"
    expect process.terminal_output().contains("\x1b[?1049l")
  })
}

test "a change is saved within a second, even if the program is killed" with scenarios {
  with_tool(() => {
    process = open()
    press(process, "abeans\r", "Beans  1 wide")
    _ = tasks.sleep(1s)
    process.signal(:kill)
    expect saved_blocks() == "B1"
  })
}

test "a power cut during a save leaves the old plan or the new one"
    with Fs, Disk, FileInfo, FileControl = FakeDisk.new() {
  first = Plan(samples.bay)
  var state = State { app: App(samples.catalog(), first), saved: none }
  io.make_folders("bay")
  state.save("bay")
  state.app.move_shelf(1)

  Disk.power_loss_after = each(0..10)
  state.save("bay") catch _ {}
  Disk.restart(each(0..10))

  // Once a save has been reported, only the new plan will do.
  found = load_plan("bay")
  expect found == state.app.plan_to_save() or (found == first and not state.is_saved())
}

test "a second copy can't open the same plan" with scenarios {
  with_tool(() => {
    first = open()
    expect complaint() == "that plan is already open in another window"
    quit(first)
    quit(open())
  })
}

test "a full disk is reported, and the save is tried again or printed at the end" with scenarios {
  with_tool(() => {
    save_beans()
    process = open()
    main_host().edit_disk(disk => disk.free_bytes = 0)
    press(process, "+", "Not saved")
    expect saved_blocks() == "B2"

    if each(true, false) {
      main_host().edit_disk(disk => disk.free_bytes = 1 << 20)
      expect becomes_true(1s, () => saved_blocks() == "B3")
    } else {
      process.type_text("q")
      expect process.wait_for_exit(5s) == 1 and process.terminal_output().contains(`"facings": 3`)
    }
  })
}

test "a refit's question doesn't cover the warning of a failed save, however short the screen"
    with Fs, Disk, FileInfo, FileControl = FakeDisk.new() {
  too_wide = Plan { ..Plan(samples.bay), this_week: [samples.shelf(100, "B11")] }
  var state = State {
    app: App(samples.catalog(), too_wide),
    saved: none,
    save_problem: "Not saved",
  }

  var session = ui.Session.new((80, each(1..=24)))
  frame = session.render((edit provider) => with ui.View = edit provider {
    view.show(edit state.app)
    autosave("bay", edit state)
  })

  expect frame.text().lines().last() == "Not saved"
}

test "an edit that's undone after its save failed doesn't come back" with scenarios {
  with_tool(() => {
    save_beans()
    process = open()

    // The file is replaced, and then its folder can't be synced.
    main_host().edit_disk(disk => disk.syncs_before_failure = 1)
    press(process, "+", "Not saved")
    press(process, "z", "Beans  2 wide")
    main_host().edit_disk(disk => disk.syncs_before_failure = none)
    quit(process)
    expect saved_blocks() == "B2"
  })
}

test "a plan that no longer fits is changed only if that's accepted" with scenarios {
  with_tool(() => {
    save_beans()
    write_file("products.csv", products_file.replace("Beans,100", "Beans,700"))
    process = start_command(arguments, has_terminal: true)
    press(process, "", "1. Shelf 1, place 1: narrow Beans [B] from 2 to 1.")
    _ = tasks.sleep(1s)

    is_accepted = each(true, false)
    if is_accepted { press(process, "y", "q quit") }
    quit(process)
    expect saved_blocks() == if is_accepted { "B1" } else { "B2" }
  })
}

test "no other key accepts a refit or prints it, and nor does any that's typed ahead"
    with scenarios {
  with_tool(() => {
    save_beans()
    saved = read_file("bay/plan.json")
    write_file("products.csv", products_file.replace("Beans,100", "Beans,700"))
    process = start_command(arguments, has_terminal: true)
    all_but_quit = List.filled_by(95, index => "{Char(u8(32 + index))}").join("").replace("q", "")
    process.type_text(each("c", "p", "x", "\x1b", all_but_quit[..]))
    press(process, "", "The products have changed")

    for key in ' '..='~' {
      if key != 'y' and key != 'q' { process.type_text("{Char(key)}") }
    }

    for keys in ["\r", "\t", "\x1b[3~", "\x1b[<0;1;1M", "\x1b[200~y\x1b[201~", "\x1b"] {
      process.type_text(keys)
      _ = tasks.sleep(1s)
    }

    press(process, "", "The products have changed")
    quit(process)
    expect read_file("bay/plan.json") == saved and read_file("bay/printout.txt") is none
  })
}

test "a y that was typed before the refit appeared doesn't accept it" with scenarios {
  with_tool(() => {
    save_beans()
    write_file("products.csv", products_file.replace("B,Beans", "C,Curry"))
    process = start_command(arguments, has_terminal: true)
    process.type_text("acurry\r")
    _ = tasks.sleep(2s)
    quit(process)
    expect saved_blocks() == "B2"
  })
}

// Each of these leaves no dialog open, apart from a refit's question.
table Action   | keys: Str {
  accept       | "y"
  undo         | "z"
  widen        | "+"
  narrow       | "-"
  remove_row   | "["
  allow_row    | "]"
  take_off     | "x"
  put_down     | "v"
  move_up      | "K"
  raise_shelf  | "u"
  add_shelf    | "n"
  remove_shelf | "X"
  balance      | "b\r"
  start_week   | "wy"
  print_sheet  | "p"
}

table Beans | row_start: Str {
  unchanged | "B,Beans,100"
  thinner   | "B,Beans,90"
  too_wide  | "B,Beans,700"
  unlisted  | "C,Curry,100"
}

test "undoing everything and quitting leaves the saved plan as it was found" (
  actions: List<(Action, Bool)>,
  is_interrupted: Bool,
) with scenarios {
  with_tool(() => {
    last_week = Week(samples.layout_of([samples.shelf(100, "B1 M1")]))
    found = Plan {
      bay: samples.bay,
      last_week: last_week.shelves,
      last_packages: last_week.packages,
      this_week: [samples.shelf(100, "B2 T1"), samples.shelf(500)],
    }

    write_file("bay/plan.json", found.to_json())
    write_file(
      "products.csv",
      products_file.replace(Beans.unchanged.row_start, each(Beans.all).row_start),
    )
    process = start_command(arguments, has_terminal: true)
    _ = tasks.sleep(2s)

    // Most keys do nothing until a refit is accepted.
    var done: List<(Action, Bool)> = [(:accept, true)]
    done.extend(actions.first_items(12))
    for (action, is_saved) in done {
      process.type_text(action.keys)
      if is_saved { _ = tasks.sleep(1s) }
    }

    // A `wy` that's typed at the question only accepts it, so no action needs two undos.
    process.type_text("z".repeat(done.size))
    process.type_text(if is_interrupted { "\x03" } else { "q" })
    expect process.wait_for_exit(5s) == if is_interrupted { 130 } else { 0 }
    expect saved_plan() == found
  })
}

test "the change list knows how high last week's stacks were" with scenarios {
  with_tool(() => {
    // Four facings of these, stacked two high, are all that the shelf can carry.
    write_file("products.csv", products_file.replace("100,500,2", "100,2500,2"))
    first = open()
    press(first, "abeans\r+++wy", "80.0 of 80 kg")
    quit(first)

    write_file("products.csv", products_file.replace("100,500,2", "100,2500,1"))
    second = open()
    press(second, "++++", "Beans  8 wide")
    press(second, "c", "1. Shelf 1, place 1: take packages off Beans")
  })
}

test "a bay's size is chosen when it's new" with scenarios {
  with_tool(() => {
    expect complaint("--height 100")
      == "the shelves don't fit the bay: There would be no room above shelf 1."
    quit(open("--width 900 --height 1200"))
    expect saved_plan().bay == Bay { width: 900, height: 1200 } and saved_plan().this_week.size == 3
    quit(open())
    expect complaint("--width 1000")
      == "that bay is 900 by 1200 mm. Use a new folder for another size"
  })
}

test "a damaged plan is left alone" with scenarios {
  with_tool(() => {
    write_file("bay/plan.json", "shopping list")
    expect complaint().starts_with("the plan is damaged")
      and read_file("bay/plan.json") == "shopping list"
  })
}

test "it says so if there's no terminal, or a mistake in the product file" with scenarios {
  with_tool(() => {
    expect complaint().starts_with("can't use the terminal")
    write_file("products.csv", products_file.lines()[0])
    expect complaint() == "can't load the products: it lists no products"
  })
}

test "p saves the same sheet that --print prints, even while the plan is open" with scenarios {
  with_tool(() => {
    save_beans()
    press(open(), "p", "Saved bay/printout.txt")
    printed = run_command("{arguments} --print")
    expect printed.exit_code == 0 and read_file("bay/printout.txt") == printed.stdout
    expect printed.stdout.contains("[ ] 1. Shelf 1, place 1: put on Beans [B], 2 wide.")
  })
}

test "--print doesn't make up a plan, or print one that no longer fits" with scenarios {
  with_tool(() => {
    expect complaint("--print") == "that folder has no plan"
    save_beans()
    write_file("products.csv", products_file.replace("Beans,100", "Beans,700"))
    expect complaint("--print") == "the plan no longer fits the products. Open it to see why"
  })
}

test "the demo's plan fits its products, and has shortages and changes to show" with scenarios {
  with_demo(() => {
    sheet = run_command("{arguments} --print").stdout
    expect sheet.contains("due to the lift") and sheet.contains("CHANGES FROM LAST WEEK")
  })
}

test "a balance is saved and printed once it's made, and not before" with scenarios {
  with_demo(() => {
    process = open()
    press(process, "b", "Cures 5 of 7")
    _ = tasks.sleep(1s)
    expect saved_plan() == Plan.from_json(demo_plan)

    press(process, "\r", "2 running out")
    quit(process)
    expect run_command("{arguments} --print").stdout
      .contains("narrow Coffee creamer 750 g [4004] from 3 to 1.")
  })
}

test "a backstop is saved, lasts into a new week and is printed in just its row" with scenarios {
  with_demo(() => {
    jam = "Apricot jam 450 g  2 wide × 4 deep × 2 high = 16 (backstop)"
    first = open()
    press(first, "kkllll[[-", jam)
    press(first, "", "13.3d ")
    press(first, "wy", "A new week has started")
    quit(first)

    second = open()
    press(second, "kkllll", jam)
    press(second, "", "13.3d ")
    sheet = run_command("{arguments} --print").stdout
    expect sheet.lines().filter(line => line.contains("backstop"))
      == ["5  3005  Apricot jam 450 g     2     4     2     16  13.3d  backstop"]
  })
}

test "no sheet is printed if the lift's heading is misspelled" with scenarios {
  with_demo(() => {
    write_file("products.csv", demo_products.replace("member_lift_percent", "Member Lift"))
    expect complaint("--print")
      == "can't load the products: it has no column headed member_lift_percent. The cells under member_lift_percent may be left blank"
  })
}

test "every missing column is named, and no folder is made" with scenarios {
  with_tool(() => {
    write_file(
      "products.csv",
      demo_products.replace("weight_g", "weight").replace("refill_days", "refill"),
    )
    expect complaint() == "can't load the products: it has no column headed weight_g or refill_days"
    expect not main_host().run_function(() => io.exists("bay"))
  })
}

test "bottles are stacked only if their cell under max_stack is blank" with scenarios {
  with_tool(() => {
    header = products_file.lines()[0].replace("max_stack", "MAX_STACK")
    vinegar = "{header}\nV,Vinegar,100,150,100,500,1,3,,2"
    shelves = [Shelf { ..samples.shelf(100, "V1"), fitting: arrangement.standard_fitting(100) }]
    plan = Plan { bay: Bay { width: 600, height: 500 }, last_week: shelves, this_week: shelves }
    write_file("bay/plan.json", plan.to_json())

    for (stack, row) in [("1", "Vinegar 1 4 1 4 1.3d! "), ("", "Vinegar 1 4 2 8 2.6d ")] {
      write_file("products.csv", vinegar.replace("500,1", "500,{stack}"))
      expect run_command("{arguments} --print").stdout.words().list().join(" ").contains(row)
    }

    write_file("products.csv", vinegar.replace("MAX_STACK", "Max Stack"))
    expect complaint(each("", "--print"))
      == "can't load the products: it has no column headed max_stack. The cells under max_stack may be left blank"
  })
}

fn saved_block_count() -> Int { saved_plan().this_week.sum(shelf => shelf.blocks.size) }

fn accept_and_save(process: HostProcess) {
  press(process, "y", "? help")
  expect becomes_true(1s, () => saved_block_count() == 9)
}

test "z takes back a refit that's been saved, and asks again" with scenarios {
  with_demo(() => {
    sheet = run_command("{arguments} --print").stdout
    process = open_with_wrong_products()
    asked = screen_of(process)
    accept_and_save(process)

    press(process, "z", refit_question)
    expect screen_of(process) == asked
    press(process, "\x1b[F", "14. Shelf")
    expect not screen_of(process).contains("15. Shelf")
    expect becomes_true(1s, () => saved_block_count() == 23)
    quit(process)
    expect saved_plan() == Plan.from_json(demo_plan)

    write_file("products.csv", demo_products)
    press(open(), "", "? help")
    expect run_command("{arguments} --print").stdout == sheet
  })
}

test "a refit is undone after the changes that followed it, and then z does nothing"
    with scenarios {
  with_demo(() => {
    process = open_with_wrong_products()
    asked = screen_of(process)
    press(process, "y-wy", "A new week has started")
    expect becomes_true(1s, () => saved_plan().last_packages.size == 9)

    process.type_text("z")
    expect becomes_true(1s, () => saved_plan().last_packages.size == 22)
    press(process, "", "Maize meal 5 kg  1 wide")
    press(process, "z", "Maize meal 5 kg  2 wide")
    expect not screen_of(process).contains(refit_question)
    press(process, "z", refit_question)

    process.type_text("z")
    _ = tasks.sleep(1s)
    expect screen_of(process) == asked
    quit(process)
    expect saved_plan() == Plan.from_json(demo_plan)
  })
}

test "a refit that was undone can be accepted again" with scenarios {
  with_demo(() => {
    process = open_with_wrong_products()
    press(process, "y", "? help")
    press(process, "z", refit_question)
    process.type_text("y")
    quit(process)
    expect saved_block_count() == 9
    expect saved_plan() == Plan { ..Plan.from_json(demo_plan), this_week: saved_plan().this_week }
  })
}

test "an old plan that can't be written back is reported, and tried again or printed"
    with scenarios {
  with_demo(() => {
    process = open_with_wrong_products()
    accept_and_save(process)
    main_host().edit_disk(disk => disk.free_bytes = 0)
    press(process, "z", "Not saved")
    expect screen_of(process).contains(refit_question) and saved_block_count() == 9

    if each(true, false) {
      main_host().edit_disk(disk => disk.free_bytes = 1 << 20)
      expect becomes_true(1s, () => not screen_of(process).contains("Not saved"))
      expect saved_plan() == Plan.from_json(demo_plan)
    } else {
      process.type_text("q")
      expect process.wait_for_exit(5s) == 1 and process.terminal_output().contains(`"code": "5005"`)
    }
  })
}

test "nothing is printed once a refit has been undone" with scenarios {
  with_demo(() => {
    process = open_with_wrong_products()
    accept_and_save(process)
    press(process, "zp", refit_question)
    _ = tasks.sleep(1s)
    expect complaint("--print") == "the plan no longer fits the products. Open it to see why"
    process.type_text("p")
    quit(process)
    expect read_file("bay/printout.txt") is none
  })
}

const demo_jam = "Apricot jam 450 g,75,100,75,500"

test "p is refused while the jam's weight is corrected, or the product file is gone"
    with scenarios {
  with_demo(() => {
    process = open()
    press(process, "p", "ready to print")
    first = read_file("bay/printout.txt")

    write_file("products.csv", demo_products.replace(demo_jam, demo_jam.replace("500", "900")))
    narrow_and_save(process)
    press(process, "p", "Not printed: the product file has changed. Quit and open the plan again.")
    expect read_file("bay/printout.txt") == first and facings(saved_plan(), maize) == 1

    remove_file("products.csv")
    press(process, "p", "no such file")
    expect screen_of(process).contains("open the plan again")
    expect read_file("bay/printout.txt") == first

    write_file("products.csv", demo_products)
    press(process, "p", "ready to print")
    expect read_file("bay/printout.txt") != first
  })
}

// What can become of a product file. Only the first three leave its products as they were.
type Revision =
  | restored
  | reordered
  | with_notes
  | cell(row: u8, column: u8)
  | without_row(u8)
  | with_new_product
  | without_heading
  | not_text
  | removed

fn revise_products(revision: Revision) {
  var rows = products_file.lines().map(line => line.split(',').map(cell => copy cell))
  match revision {
    :restored | :not_text | :removed => {}
    :reordered => rows[1..].reverse()
    :with_notes => for edit row in rows { row.push("notes") }
    :cell(row, column) => rows[1 + row % 4][column % 10].add("1")
    :without_row(row) => _ = rows.remove(1 + row % 4)
    :with_new_product => rows.push(samples.cube("N", 1).split(',').map(cell => copy cell))
    :without_heading => _ = rows.remove(0)
  }

  write_file("products.csv", rows.map(row => row.join(",")).join("\n"))
  if revision is :not_text { write_file("products.csv", [0xff]) }
  if revision is :removed { remove_file("products.csv") }
}

test "p prints just when the file gives the same products, and then agrees with a fresh --print" (
  revisions: List<Revision>,
) with scenarios {
  with_tool(() => {
    write_file("bay/plan.json", beans_plan(1))
    process = open()
    for done, revision in revisions.first_items(5) {
      revise_products(revision)
      write_file("bay/printout.txt", "an old sheet")
      process.type_text("+p")
      _ = tasks.sleep(1s)

      expect saved_blocks() == "B{done + 2}"
      if revision is :restored | :reordered | :with_notes {
        expect read_file("bay/printout.txt") == run_command("{arguments} --print").stdout
      } else {
        expect read_file("bay/printout.txt") == "an old sheet"
        expect screen_of(process).words().list().join(" ").contains("open the plan again")
      }
    }
  })
}

test "two columns of notes are ignored, but a second daily_sales is named" with scenarios {
  with_demo(() => {
    sheet = run_command("{arguments} --print")
    rows = demo_products.utf8_lossy().lines()
    body = rows[1..].map(row => "{row},,").join("\n")
    write_file("products.csv", "{rows[0]},Notes,notes\n{body}")
    expect run_command("{arguments} --print") == sheet

    write_file("products.csv", "{rows[0]},Notes,Daily_Sales\n{body}")
    expect complaint("--print")
      == "can't load the products: it has more than one column headed daily_sales"
  })
}
