// What the running program does with a plan that no longer fits its products.
import tasks
import server/scenarios {
  HostProcess, becomes_true, main_host, read_file, run_command, start_command, write_file,
}
import ./demo { demo_plan, demo_products }
import ./machine {
  arguments, complaint, open, open_with_wrong_products, press, quit, refit_question, save_beans,
  saved_blocks, saved_plan, screen_of, with_demo, with_tool,
}
import ./plan { Plan }
import ./samples { products_file }

fn saved_block_count() -> Int { saved_plan().this_week.sum(shelf => shelf.blocks.size) }

fn accept_and_save(process: HostProcess) {
  press(process, "y", "? help")
  expect becomes_true(1s, () => saved_block_count() == 9)
}

test "a plan that no longer fits is changed only if that's accepted" with scenarios {
  with_tool(() => {
    save_beans()
    write_file("products.csv", products_file.replace("Beans,100", "Beans,700"))
    process = start_command(arguments, has_terminal: true)
    press(process, "", "1. Shelf 1, place 1: narrow Beans [B] from 2 to 1.")
    _ = tasks.sleep(1s)

    is_accepted = each(true, false)
    if is_accepted { press(process, "y", "q quit") }
    quit(process)
    expect saved_blocks() == if is_accepted { "B1" } else { "B2" }
  })
}

test "no other key accepts a refit or prints it, and nor does any that's typed ahead"
    with scenarios {
  with_tool(() => {
    save_beans()
    saved = read_file("bay/plan.json")
    write_file("products.csv", products_file.replace("Beans,100", "Beans,700"))
    process = start_command(arguments, has_terminal: true)
    all_but_quit = List.filled_by(95, index => "{Char(u8(32 + index))}").join("").replace("q", "")
    process.type_text(each("c", "p", "x", "\x1b", all_but_quit[..]))
    press(process, "", "The products have changed")

    for key in ' '..='~' {
      if key != 'y' and key != 'q' { process.type_text("{Char(key)}") }
    }

    for keys in ["\r", "\t", "\x1b[3~", "\x1b[<0;1;1M", "\x1b[200~y\x1b[201~", "\x1b"] {
      process.type_text(keys)
      _ = tasks.sleep(1s)
    }

    press(process, "", "The products have changed")
    quit(process)
    expect read_file("bay/plan.json") == saved and read_file("bay/printout.txt") is none
  })
}

test "a y that was typed before the refit appeared doesn't accept it" with scenarios {
  with_tool(() => {
    save_beans()
    write_file("products.csv", products_file.replace("B,Beans", "C,Curry"))
    process = start_command(arguments, has_terminal: true)
    process.type_text("acurry\r")
    _ = tasks.sleep(2s)
    quit(process)
    expect saved_blocks() == "B2"
  })
}

test "z takes back a refit that's been saved, and asks again" with scenarios {
  with_demo(() => {
    sheet = run_command("{arguments} --print").stdout
    process = open_with_wrong_products()
    asked = screen_of(process)
    accept_and_save(process)

    press(process, "z", refit_question)
    expect screen_of(process) == asked
    press(process, "\x1b[F", "14. Shelf")
    expect not screen_of(process).contains("15. Shelf")
    expect becomes_true(1s, () => saved_block_count() == 23)
    quit(process)
    expect saved_plan() == Plan.from_json(demo_plan)

    write_file("products.csv", demo_products)
    press(open(), "", "? help")
    expect run_command("{arguments} --print").stdout == sheet
  })
}

test "a refit is undone after the changes that followed it, and then z does nothing"
    with scenarios {
  with_demo(() => {
    process = open_with_wrong_products()
    asked = screen_of(process)
    press(process, "y-wy", "A new week has started")
    expect becomes_true(1s, () => saved_plan().last_packages.size == 9)

    process.type_text("z")
    expect becomes_true(1s, () => saved_plan().last_packages.size == 22)
    press(process, "", "Maize meal 5 kg  1 wide")
    press(process, "z", "Maize meal 5 kg  2 wide")
    expect not screen_of(process).contains(refit_question)
    press(process, "z", refit_question)

    process.type_text("z")
    _ = tasks.sleep(1s)
    expect screen_of(process) == asked
    quit(process)
    expect saved_plan() == Plan.from_json(demo_plan)
  })
}

test "a refit that was undone can be accepted again" with scenarios {
  with_demo(() => {
    process = open_with_wrong_products()
    press(process, "y", "? help")
    press(process, "z", refit_question)
    process.type_text("y")
    quit(process)
    expect saved_block_count() == 9
    expect saved_plan() == Plan { ..Plan.from_json(demo_plan), this_week: saved_plan().this_week }
  })
}

test "an old plan that can't be written back is reported, and tried again or printed"
    with scenarios {
  with_demo(() => {
    process = open_with_wrong_products()
    accept_and_save(process)
    main_host().edit_disk(disk => disk.free_bytes = 0)
    press(process, "z", "Not saved")
    expect screen_of(process).contains(refit_question) and saved_block_count() == 9

    if each(true, false) {
      main_host().edit_disk(disk => disk.free_bytes = 1 << 20)
      expect becomes_true(1s, () => not screen_of(process).contains("Not saved"))
      expect saved_plan() == Plan.from_json(demo_plan)
    } else {
      process.type_text("q")
      expect process.wait_for_exit(5s) == 1 and process.terminal_output().contains(`"code": "5005"`)
    }
  })
}

test "nothing is printed once a refit has been undone" with scenarios {
  with_demo(() => {
    process = open_with_wrong_products()
    accept_and_save(process)
    press(process, "zp", refit_question)
    _ = tasks.sleep(1s)
    expect complaint("--print") == "the plan no longer fits the products. Open it to see why"
    process.type_text("p")
    quit(process)
    expect read_file("bay/printout.txt") is none
  })
}
