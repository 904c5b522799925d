// These tests run the real main on a fake terminal. Time is simulated, so waiting takes no time.
import sockets { FakeSignals }
import system { FakeDisk, FakeEnv, FakeLog, FakeStdin, FakeStdout }
import unix { FakeTerminal }

fn disk_with_site() -> FakeDisk {
  var disk = FakeDisk.new()
  disk.files["site/index.html"] = copy `<a href="About.html">`.bytes
  disk.files["site/about.html"] = []
  disk
}

with Env = FakeEnv { arguments: ["site"] },
  Fs, Disk, FileInfo, FileControl = disk_with_site(),
  Log = FakeLog.new(),
  Signals = FakeSignals.new(),
  Stdin = FakeStdin { input: [], stays_open: true },
  Stdout, Console = FakeStdout.new(),
  Terminal = FakeTerminal.new()

test "q quits, and the terminal is put back" {
  // If the q were lost, the program would rightly keep running.
  run_as_written()
  Stdin.after(2s, "q")
  expect main() == 0 and Terminal.mode is :normal
  expect Stdout.out.contains("about.html")
}

test "Ctrl-C isn't a success" {
  run_as_written()
  Stdin.after(1s, "\x03")
  expect main() == 130
}

test "the terminal is put back after SIGTERM" {
  run_as_written()  // If the signal were lost, the program would rightly keep running.
  Signals.after(1s, :term)
  _ = main()
  expect Terminal.mode is :normal and Signals.exit_signal == :term
}

test "it says so if there's no terminal" {
  run_as_written()
  Terminal.attached = false
  expect main() == 1 and Log.lines.any(line => line.contains("can't use the terminal"))
}

test "it says so if the folder isn't there" with Env = FakeEnv { arguments: ["nowhere"] } {
  run_as_written()
  expect main() == 1 and Log.lines == [`handover: "nowhere": no such file or folder`]
}

test "--home names the home page"
    with Env = FakeEnv { arguments: ["site", "--home", "gone.html"] } {
  run_as_written()
  Stdin.after(1s, "q")
  expect main() == 0 and Stdout.out.contains("gone.html is missing")
}
