// Runs the built program, PROGRAM, on a terminal of its own, for the scripts beside this file.
import exec
import settings
import tasks
import extra/tui

// `screen` is a terminal emulator, on which the program's output is played.
pub type Driver { child: exec.Child, screen: tui.Pane }

// Opens the folder called site.
pub fn Driver.start() -> Driver {
  program = settings.program("PROGRAM") else panic("PROGRAM isn't set")
  options = exec.Start {
    input: :terminal,
    output: :terminal,
    rows: 24,
    columns: 100,
    input_permit: exec.any_input(),
  }

  :started(child) = exec.start("{program} site", options) else panic("it didn't start")
  Driver { child, screen: tui.Pane.new(100, 24, 0) }
}

pub fn Driver.press(self, keys: Str) {
  terminal = Exec.stream(@child, :input) else panic("it has no terminal")
  terminal.add(keys.bytes)
}

fn Driver.next_output(self) -> List<u8>? {
  terminal = Exec.stream(@child, :input) else panic("it has no terminal")
  tasks.limit_waits(30s, () => terminal.next())
}

pub fn Driver.wait_for(edit self, text: Str) {
  while not @screen.frame(0).text().contains(text) {
    output = @next_output() catch _ { none }
    _ = @screen.push(output else panic("it didn't show {text}, but {@screen.frame(0).text()}"))
  }
}

pub fn Driver.quit(self) {
  @press("q")

  // Read to the end, since it can't end while the terminal's buffer is full.
  while @next_output() is not none {}
  if not exec.wait_for_end(@child) is :exited(0) { panic("it didn't end cleanly") }
}
