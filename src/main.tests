// These tests run the real main on a fake terminal. Time is simulated, so waiting takes no time.
import sockets { FakeSignals }
import system { FakeDisk, FakeEnv, FakeLog, FakeStdin, FakeStdout }
import unix { FakeTerminal }

const products_file = """
  code,name,width_mm,height_mm,depth_mm,weight_g,daily_sales,refill_days
  B,Beans,100,100,100,500,10,3
  """

fn disk_with_products() -> FakeDisk {
  var disk = FakeDisk.new()
  disk.files["products.csv"] = copy products_file.bytes
  disk
}

with Env = FakeEnv { vars: Map(), arguments: ["products.csv"] },
  Fs, Disk, FileInfo, FileControl = disk_with_products(),
  Log = FakeLog.new(),
  Signals = FakeSignals.new(),
  Stdin = FakeStdin { input: [], stays_open: true },
  Stdout, Console = FakeStdout.new(),
  Terminal = FakeTerminal.new()

test "q quits, and the terminal is put back" {
  // If the q were lost, the program would rightly keep running.
  run_as_written()
  Stdin.after(2s, "q")
  expect main() == 0 and Terminal.mode is :normal
  expect Stdout.out.contains("Shelf 5 at 1500 mm")
}

test "Ctrl-C isn't a success" {
  run_as_written()
  Stdin.after(1s, "\x03")
  expect main() == 130
}

test "the terminal is put back after SIGTERM" {
  run_as_written()  // If the signal were lost, the program would rightly keep running.
  Signals.after(1s, :term)
  _ = main()
  expect Terminal.mode is :normal and Signals.exit_signal == :term
}

test "it says so if there's no terminal" {
  Terminal.attached = false
  expect main() == 1 and Log.lines.any(line => line.contains("can't use the terminal"))
}

test "a mistake in the product file stops the program before it takes the screen" {
  Fs.files["products.csv"] = copy "code,name\n".bytes
  Stdin.after(1s, "q")
  expect main() == 1 and Stdout.out.is_empty()
  expect Log.lines == ["shelf_picture: can't load the products: it lists no products"]
}
