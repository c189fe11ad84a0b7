// What the running program does when its plan's file is replaced, damaged or removed.
import io
import sim
import tasks
import server/scenarios {
  HostProcess, main_host, read_file, read_file_bytes, remove_file, run_command, write_file,
}
import ./demo { demo_plan, facings, maize, rice, with_heavier_jam }
import ./machine {
  arguments, beans_plan, narrow_and_save, open, open_with_wrong_products, plan_in, press, quit,
  saved_blocks, saved_plan, screen_of, with_demo, with_tool,
}
import ./plan { Plan }

const replaced_warning = "Not saved: the saved plan has been replaced"

// Quits, and returns the plan in the new file, which the program has to name.
fn quit_to(process: HostProcess, rescued: Str) -> Plan {
  process.type_text("q")
  expect process.wait_for_exit(5s) == 1 and screen_of(process).replace("\n", "").contains(rescued)
  plan_in(rescued)
}

test "a restored backup is left alone, and my plan goes in a new file each time" with scenarios {
  with_demo(() => {
    var first: Text? = none
    for rescued in ["bay/rescued-1.json", "bay/rescued-2.json"] {
      process = open()
      narrow_and_save(process)
      write_file("bay/plan.json", demo_plan)
      press(process, "p", "Not printed")
      expect screen_of(process).contains(replaced_warning)
      expect facings(quit_to(process, rescued), maize) == 1
      expect read_file_bytes("bay/plan.json") == demo_plan and read_file("bay/printout.txt") is none
      first = first else read_file(rescued)
    }

    expect read_file("bay/rescued-1.json") == first
  })
}

test "a rescue takes the first free name, and p gives both reasons that it can't print"
    with scenarios {
  with_demo(() => {
    write_file("bay/rescued-1.json", "first")
    write_file("bay/rescued-3.json", "third")
    process = open()
    write_file("bay/plan.json", beans_plan(1))
    write_file("products.csv", with_heavier_jam())
    press(process, "p", "Not printed: the product file has changed.")
    expect screen_of(process).contains(replaced_warning) and read_file("bay/printout.txt") is none
    expect quit_to(process, "bay/rescued-2.json") == Plan.from_json(demo_plan)
    expect read_file("bay/rescued-1.json") == "first" and read_file("bay/rescued-3.json") == "third"
  })
}

test "a plan that's put in a copy of the folder isn't overwritten" with scenarios {
  with_demo(() => {
    process = open()
    main_host().run_function(() => io.rename("bay", "old") catch e { panic("{e}") })
    var theirs = Plan.from_json(demo_plan)
    theirs.this_week[1].blocks.retain(block => block.code != rice)
    write_file("bay/plan.json", theirs.to_json())

    process.type_text("-")
    mine = quit_to(process, "bay/rescued-1.json")
    expect saved_plan() == theirs and facings(mine, rice) == 2 and facings(mine, maize) == 1
  })
}

test "a saved plan that can't be read is left alone too" with scenarios {
  with_demo(() => {
    process = open()
    remove_file("bay/plan.json")
    write_file("bay/plan.json/notes.txt", "It's a folder now.")
    press(process, "p", "Not printed")
    expect screen_of(process).contains("Not saved: the saved plan can't be read")
    expect quit_to(process, "bay/rescued-1.json") == Plan.from_json(demo_plan)
  })
}

test "a change that's undone at once still brings the warning" with scenarios {
  with_demo(() => {
    process = open()
    write_file("bay/plan.json", beans_plan(1))
    press(process, "-z", replaced_warning)
  })
}

test "the plan that was opened is the one that's rescued while a refit waits" with scenarios {
  with_demo(() => {
    process = open_with_wrong_products()
    write_file("bay/plan.json", beans_plan(1))
    expect quit_to(process, "bay/rescued-1.json") == Plan.from_json(demo_plan)
  })
}

test "a plan that can't be rescued is printed" with scenarios {
  with_demo(() => {
    process = open()
    narrow_and_save(process)
    mine = saved_plan()
    write_file("bay/plan.json", demo_plan)
    main_host().edit_disk(disk => disk.free_bytes = 0)
    process.type_text("q")
    expect process.wait_for_exit(5s) == 1 and read_file_bytes("bay/plan.json") == demo_plan
    expect process.terminal_output().replace("\r", "").contains(mine.to_json())
  })
}

test "a plan that's only removed is written back, even if its folder went too" with scenarios {
  with_demo(() => {
    process = open()
    narrow_and_save(process)
    remove_file("bay/plan.json")
    if each(false, true) {
      main_host().run_function(() => io.remove("bay") catch e { panic("{e}") })
    }

    quit(process)
    expect facings(saved_plan(), maize) == 1
  })
}

test "an exact copy of the saved plan is no replacement" with scenarios {
  with_demo(() => {
    process = open()
    remove_file("bay/plan.json")
    write_file("bay/plan.json", demo_plan)
    press(process, "-p", "ready to print")
    quit(process)
    expect not process.terminal_output().contains("Not saved")
    expect facings(saved_plan(), maize) == 1 and read_file("bay/rescued-1.json") is none
    expect read_file("bay/printout.txt") == run_command("{arguments} --print").stdout
  })
}

test "nor is the same plan on one line, which is left as it is" with scenarios {
  with_demo(() => {
    process = open()
    one_line = demo_plan.replace("\n", "")
    write_file("bay/plan.json", one_line)
    press(process, "p", "ready to print")
    quit(process)
    expect not process.terminal_output().contains("Not saved")
    expect read_file("bay/rescued-1.json") is none and read_file_bytes("bay/plan.json") == one_line
  })
}

test "a plan that's put in place during a save is kept, up to the instant before the rename"
    with scenarios {
  with_tool(() => {
    var overwritten_at = List<Int>()
    for operation in 1..=40 {
      write_file("bay/plan.json", beans_plan(2))
      process = open()
      (code, put) = sim.pause_at_file_operation(
        operation,
        1m,
        () => {
          process.type_text("+q")
          process.wait_for_exit(2m)
        },
        _ => write_file("bay/plan.json", beans_plan(1)),
      )

      if operation == 40 { expect put is none }  // So no operation was left out.
      if code == 1 {
        expect saved_blocks() == "B1" and read_file("bay/rescued-1.json") == beans_plan(3)
        remove_file("bay/rescued-1.json")
      } else {
        expect code == 0
        if put is not none and saved_blocks() != "B1" { overwritten_at.push(operation) }
      }
    }

    // That instant is the five calls between the library's last look at the file and its rename.
    expect overwritten_at.size == 5 and overwritten_at[4] == overwritten_at[0] + 4
  })
}

// What she does, and what others do to the plan's file meanwhile.
table Happening | keys: Str {
  widen         | "+"
  undo          | "z"
  print_sheet   | "p"
  colleagues    | ""
  backup        | ""
  damaged       | ""
  emptied       | ""
  put_back      | ""
  removed       | ""
}

table Exit  | keys: Str | code: Int | code_after_rescue: Int {
  quit      | "q"       | 0         | 1
  interrupt | "\x03"    | 130       | 130
  hang_up   | ""        | 129       | 129
}

test "whatever happens to the file, neither my plan nor one that's put in its place is lost" (
  happenings: List<Happening>,
  exit: Exit,
) with scenarios {
  with_tool(() => {
    // `ours` is what the program last read or wrote, and `theirs` is anything else in its place.
    var mine = 2, ours = beans_plan(2), theirs: Text? = none
    write_file("bay/plan.json", ours)
    process = open()

    for happening in happenings.first_items(8) {
      is_change = happening is :widen or (happening is :undo and mine > 2)
      if is_change {
        mine += if happening is :widen { 1 } else { -1 }
      }

      put: Text? = match happening {
        :colleagues => beans_plan(1)
        :backup => beans_plan(2)
        :damaged => ours[..40]
        :emptied => ""
        :put_back => ours
        else => none
      }

      if put is some(text) {
        write_file("bay/plan.json", text)
        theirs = if text == ours { none } else { text }
      } else if happening is :removed {
        if read_file("bay/plan.json") is not none { remove_file("bay/plan.json") }
        theirs = none
      }

      write_file("bay/printout.txt", "an old sheet")
      process.type_text(happening.keys)
      _ = tasks.sleep(1s)

      is_printed = read_file("bay/printout.txt") != "an old sheet"
      expect is_printed == (happening is :print_sheet and theirs is none)
      if theirs is none {
        ours = read_file("bay/plan.json") else ours
        expect ours == beans_plan(mine) and not screen_of(process).contains("Not saved")
      } else {
        expect read_file("bay/plan.json") == theirs
        if is_change or happening is :print_sheet {
          expect screen_of(process).contains(replaced_warning)
        }
      }
    }

    if exit is :hang_up { process.signal(:hup) } else { process.type_text(exit.keys) }
    code = process.wait_for_exit(10s)
    found = (read_file("bay/plan.json"), read_file("bay/rescued-1.json"))
    if theirs is none {
      expect code == exit.code and found.0 == beans_plan(mine) and found.1 is none
    } else {
      expect code == exit.code_after_rescue and found.0 == theirs and found.1 == beans_plan(mine)
      expect process.terminal_output().contains("bay/rescued-1.json")
    }
  })
}
