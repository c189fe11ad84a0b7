// When the running program saves its plan, and what it does if a save fails.
import tasks
import server/scenarios { becomes_true, main_host, run_command, start_command, write_file }
import ./demo { demo_plan, facings, vinegar }
import ./machine {
  arguments, open, press, quit, save_beans, saved_blocks, saved_plan, screen_of, with_demo,
  with_tool,
}
import ./plan { Plan }
import ./samples { products_file }
import ./week { Week }

test "the plan is saved at q, and opens as it was left" with scenarios {
  with_tool(() => {
    save_beans()
    expect saved_blocks() == "B2"
    press(open(), "", "Beans  2 wide")
  })
}

test "Ctrl-C and signals save the plan too, and put the terminal back" with scenarios {
  with_tool(() => {
    process = open()
    press(process, "abeans\r", "Beans  1 wide")
    code = each(129, 130, 143)
    match code {
      129 => process.signal(:hup)
      143 => process.signal(:term)
      else => process.type_text("\x03")
    }

    expect process.wait_for_exit(10s) == code and saved_blocks() == "B1"
    expect process.terminal_output().contains("\x1b[?1049l")
  })
}

test "a change is saved within a second, even if the program is killed" with scenarios {
  with_tool(() => {
    process = open()
    press(process, "abeans\r", "Beans  1 wide")
    _ = tasks.sleep(1s)
    process.signal(:kill)
    expect saved_blocks() == "B1"
  })
}

test "= and Delete can be undone, and then neither is saved" with scenarios {
  with_demo(() => {
    process = open()
    press(process, "kll=", "Brown vinegar 750 ml  3 wide × 6 deep × 1 high = 18")
    expect screen_of(process).contains("76.7 of 80 kg · 35 mm free")
    press(process, "\x1b[3~", "62.5 of 80 kg · 260 mm free")
    process.type_text("zz")
    quit(process)
    expect facings(saved_plan(), vinegar) == 2
  })
}

test "a balance is saved and printed once it's made, and not before" with scenarios {
  with_demo(() => {
    process = open()
    press(process, "b", "Cures 5 of 7")
    _ = tasks.sleep(1s)
    expect saved_plan() == Plan.from_json(demo_plan)

    press(process, "\r", "2 running out")
    quit(process)
    expect run_command("{arguments} --print").stdout
      .contains("narrow Coffee creamer 750 g [4004] from 3 to 1.")
  })
}

test "a backstop is saved, lasts into a new week and is printed in just its row" with scenarios {
  with_demo(() => {
    jam = "Apricot jam 450 g  2 wide × 4 deep × 2 high = 16 (backstop)"
    first = open()
    press(first, "kkllll[[-", jam)
    press(first, "", "13.3d ")
    press(first, "wy", "A new week has started")
    quit(first)

    second = open()
    press(second, "kkllll", jam)
    press(second, "", "13.3d ")
    sheet = run_command("{arguments} --print").stdout
    expect sheet.lines().filter(line => line.contains("backstop"))
      == ["5  3005  Apricot jam 450 g     2     4     2     16  13.3d  backstop"]
  })
}

test "the change list knows how high last week's stacks were" with scenarios {
  with_tool(() => {
    // Four facings of these, stacked two high, are all that the shelf can carry.
    write_file("products.csv", products_file.replace("100,500,2", "100,2500,2"))
    first = open()
    press(first, "abeans\r+++wy", "80.0 of 80 kg")
    quit(first)

    write_file("products.csv", products_file.replace("100,500,2", "100,2500,1"))
    second = open()
    press(second, "++++", "Beans  8 wide")
    press(second, "c", "1. Shelf 1, place 1: take packages off Beans")
  })
}

test "a full disk is reported, and the save is tried again or printed at the end" with scenarios {
  with_tool(() => {
    save_beans()
    process = open()
    main_host().edit_disk(disk => disk.free_bytes = 0)
    press(process, "+", "Not saved")
    expect saved_blocks() == "B2"

    if each(true, false) {
      main_host().edit_disk(disk => disk.free_bytes = 1 << 20)
      expect becomes_true(1s, () => saved_blocks() == "B3")
    } else {
      process.type_text("q")
      expect process.wait_for_exit(5s) == 1 and process.terminal_output().contains(`"facings": 3`)
    }
  })
}

test "an edit that's undone after its save failed doesn't come back" with scenarios {
  with_tool(() => {
    save_beans()
    process = open()

    // The file is replaced, and then its folder can't be synced.
    main_host().edit_disk(disk => disk.syncs_before_failure = 1)
    press(process, "+", "Not saved")
    press(process, "z", "Beans  2 wide")
    main_host().edit_disk(disk => disk.syncs_before_failure = none)
    quit(process)
    expect saved_blocks() == "B2"
  })
}

// Each of these leaves no dialog open, apart from a refit's question.
table Action   | keys: Str {
  accept       | "y"
  undo         | "z"
  widen        | "+"
  narrow       | "-"
  remove_row   | "["
  allow_row    | "]"
  take_off     | "x"
  put_down     | "v"
  move_up      | "K"
  raise_shelf  | "u"
  add_shelf    | "n"
  remove_shelf | "X"
  balance      | "b\r"
  start_week   | "wy"
  print_sheet  | "p"
}

table Beans | row_start: Str {
  unchanged | "B,Beans,100"
  thinner   | "B,Beans,90"
  too_wide  | "B,Beans,700"
  unlisted  | "C,Curry,100"
}

test "undoing everything and quitting leaves the saved plan as it was found" (
  actions: List<(Action, Bool)>,
  is_interrupted: Bool,
) with scenarios {
  with_tool(() => {
    last_week = Week(samples.layout_of([samples.shelf(100, "B1 M1")]))
    found = Plan {
      bay: samples.bay,
      last_week: last_week.shelves,
      last_packages: last_week.packages,
      this_week: [samples.shelf(100, "B2 T1"), samples.shelf(500)],
    }

    write_file("bay/plan.json", found.to_json())
    write_file(
      "products.csv",
      products_file.replace(Beans.unchanged.row_start, each(Beans.all).row_start),
    )
    process = start_command(arguments, has_terminal: true)
    _ = tasks.sleep(2s)

    // Most keys do nothing until a refit is accepted.
    var done: List<(Action, Bool)> = [(:accept, true)]
    done.extend(actions.first_items(12))
    for (action, is_saved) in done {
      process.type_text(action.keys)
      if is_saved { _ = tasks.sleep(1s) }
    }

    // A `wy` that's typed at the question only accepts it, so no action needs two undos.
    process.type_text("z".repeat(done.size))
    process.type_text(if is_interrupted { "\x03" } else { "q" })
    expect process.wait_for_exit(5s) == if is_interrupted { 130 } else { 0 }
    expect saved_plan() == found
  })
}
