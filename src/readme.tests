// The example in README.md. If either one changes, change the other.
import tasks
import server/scenarios { read_file, run_command }
import ./machine { arguments, open, press, quit, with_demo }
import ./screen { down, escape }

test "README.md's example runs as it's shown" with scenarios {
  with_demo(() => {
    process = open()
    press(process, "", "7 running out (6 *deals)")
    press(process, "t{down}", "Give Sunflower oil 2 L a facing")
    press(process, "", "Brown vinegar 750 ml gives up 1")
    press(process, "\r{escape}", "q quit")
    press(process, "b", "Cures 4 of 6 shortages")
    press(process, "\r", "2 running out")
    press(process, "p", "Saved bay/printout.txt")
    quit(process)

    sheet = run_command("{arguments} --print").stdout
    expect read_file("bay/printout.txt") == sheet
    expect sheet.contains("\n*Maize meal 5 kg ") and sheet.contains("\n*Rice 2 kg ")
    first_step = "[ ] 1. Shelf 2, place 3: narrow Brown vinegar 750 ml [2002] from 2 to 1."
    expect sheet.contains(first_step)
  })
}
