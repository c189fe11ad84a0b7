// Runs the real main on a simulated machine, where waiting takes no time.
import tasks
import extra/tui
import server/scenarios {
  HostProcess, becomes_true, read_file_bytes, run_command, start_command, write_file,
}
import ./demo { demo_plan, demo_products }
import ./main
import ./plan { Plan }
import ./samples { products_file }

pub const arguments = "products.csv bay"

pub fn with_tool(scene: fn()) {
  scenarios.run(main.main, autostart: false, files: [("products.csv", products_file)], scene)
}

pub fn with_demo(scene: fn()) {
  with_tool(() => {
    write_file("products.csv", demo_products)
    write_file("bay/plan.json", demo_plan)
    scene()
  })
}

pub fn screen_of(process: HostProcess) -> Text {
  var pane = tui.Pane.new(80, 24, 0)
  _ = pane.push(process.terminal_output().bytes)
  pane.frame(0).text()
}

// Types the keys, and waits for the screen to show the text.
pub fn press(process: HostProcess, keys: Str, expected: Str) {
  process.type_text(keys)
  expect becomes_true(2s, () => screen_of(process).contains(expected))
}

pub fn open(options: Str = "") -> HostProcess {
  process = start_command("{arguments} {options}", has_terminal: true)
  press(process, "", "Shelf 1 at")
  process
}

pub fn quit(process: HostProcess) {
  process.type_text("q")
  expect process.wait_for_exit(5s) == 0
}

pub fn complaint(options: Str = "") -> Text {
  result = run_command("{arguments} {options}")
  expect result.exit_code == 1 and result.stdout.is_empty()
  result.stderr.trim().trim_prefix("shelf_picture: ")
}

pub fn plan_in(path: Str) -> Plan {
  Plan.from_json(read_file_bytes(path) else panic("no {path}")) catch e { panic("{e}") }
}

pub fn saved_plan() -> Plan { plan_in("bay/plan.json") }

pub fn saved_blocks() -> Text { samples.blocks_text(saved_plan().this_week[..1]) }

pub fn beans_plan(count: Int) -> Text {
  Plan { ..Plan(samples.bay), this_week: [samples.shelf(100, "B{count}")] }.to_json()
}

// Saves a plan with two facings of beans on the bottom shelf.
pub fn save_beans() {
  process = open()
  press(process, "abeans\r+", "Beans  2 wide")
  quit(process)
}

pub fn narrow_and_save(process: HostProcess) {
  press(process, "-", "Maize meal 5 kg  1 wide")
  _ = tasks.sleep(1s)
}

pub const refit_question = "The products have changed"

// Opens the demo with only products 1001 to 2004, and waits until a `y` would count.
pub fn open_with_wrong_products() -> HostProcess {
  write_file("products.csv", demo_products.utf8_lossy().lines()[..10].join("\n"))
  process = start_command(arguments, has_terminal: true)
  press(process, "", refit_question)
  _ = tasks.sleep(1s)
  process
}
