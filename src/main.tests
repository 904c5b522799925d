// These tests run the real main on a fake terminal. Time is simulated, so waiting takes no time.
import sockets { FakeSignals }
import system { FakeDisk, FakeEnv, FakeLog, FakeStdin, FakeStdout }
import tasks
import unix { FakeTerminal }
import ./screens { lines_of, played }

fn disk_with_site() -> FakeDisk {
  var disk = FakeDisk.new()
  disk.files["site/index.html"] = copy `<a href="About.html">`.bytes
  disk.files["site/about.html"] = []
  disk
}

with Env = FakeEnv { arguments: ["site"] },
  Fs, Disk, FileInfo, FileControl = disk_with_site(),
  Log = FakeLog.new(),
  Signals = FakeSignals.new(),
  Stdin = FakeStdin { input: [], stays_open: true },
  Stdout, Console = FakeStdout.new(),
  Terminal = FakeTerminal.new()

test "q quits, and the terminal is put back" {
  // If the q were lost, the program would rightly keep running.
  run_as_written()
  Stdin.after(2s, "q")
  expect main() == 0 and Terminal.mode is :normal
  expect Stdout.out.contains("about.html")
}

test "Ctrl-C isn't a success" {
  run_as_written()
  Stdin.after(1s, "\x03")
  expect main() == 130
}

test "the terminal is put back after SIGTERM" {
  run_as_written()  // If the signal were lost, the program would rightly keep running.
  Signals.after(1s, :term)
  _ = main()
  expect Terminal.mode is :normal and Signals.exit_signal == :term
}

test "the program says so if there's no terminal" {
  run_as_written()
  Terminal.attached = false
  expect main() == 1 and Log.lines.any(line => line.contains("can't use the terminal"))
}

test "the program says so if the folder isn't there" with Env = FakeEnv { arguments: ["nowhere"] } {
  run_as_written()
  expect main() == 1 and Log.lines == [`handover: "nowhere": no such file or folder`]
}

test "--home names the home page"
    with Env = FakeEnv { arguments: ["site", "--home", "gone.html"] } {
  run_as_written()
  Stdin.after(1s, "q")
  expect main() == 0 and Stdout.out.contains("gone.html is missing")
}

// A terminal would obey these. The last stands for a byte of a file's name that isn't UTF-8.
const controls = [
  "\x1b]0;title\x07",
  "\x1b[666m",
  "\x1bc",
  "\r",
  "\n",
  "\t",
  "\x08",
  "\x0e",
  "\x7f",
  "\u{9b}666m",
  "\u{2028}",
  "\u{202e}",
  "\u{10fe9b}",
]

// Each control is put between a word and a ~, by which it's told from the program's own output.
fn expect_no_control(output: [u8], control: Str) {
  text = output.utf8() else panic("the output isn't UTF-8")
  expect not text.contains("{control}~")
  expect text.chars.all(c => c is '\x1b' | '\r' | '\n' or not c.is_unsafe_to_print())
}

test "control characters in a site never reach the terminal" {
  run_as_written()
  control = each(controls)
  name = "name{control}~.html"
  escaped = system.encode_file_name(name)?.percent_encode() else panic("it's a valid name")
  top = "top{control}~"
  Env.arguments = [top]
  Fs.write_file("{top}/{name}", `<a href=index.html>`)
  Fs.write_file("{top}/index.html", concat([
    "<a href=\"{escaped}\">words{control}~</a>",
    "<a href=\"address{control}~\">",
    "<a href=\"{escaped.upper_ascii()}#part{control}~\">",
  ]))

  // Open index.html, go through its links and open the other file. Then look at its links in.
  for at, key in ["\r", "\x1b[B", "\r", "\x1b[C", "l", "\x1b[B", "q"] {
    Stdin.after(1s * (at + 1), key)
  }

  expect main() == 0
  expect_no_control(Stdout.out, control)
  for shown in ["top", "name", "words", "address", "#part"] { expect Stdout.out.contains(shown) }
}

test "control characters on the command line never reach the terminal" {
  run_as_written()
  control = each(controls)
  Env.arguments = ["site", "--home", "home{control}~"]
  Stdin.after(1s, "q")
  _ = main()
  expect_no_control(Stdout.out, control)
  expect Stdout.out.contains("No home page")

  Env.arguments = ["gone{control}~"]
  expect main() == 1 and Log.lines.size == 1
  expect_no_control(Log.lines[0], control)
}

test "looking at a site changes nothing on the disk" {
  run_as_written()
  before = copy Fs.files
  Stdin.after(1s, "\rrl23456rq")
  expect main() == 0 and Fs.files == before and Fs.changes_tried == 0
}

test "if the folder is renamed while it's open, r keeps the old results and s saves them" {
  run_as_written()
  Fs.write_file("shop/index.html", `<a href="gone.html">`)
  Env.arguments = ["shop"]
  for at, key in ["r", "s", "q"] { Stdin.after(1s * (at + 2), key) }
  (exit_code, _) = tasks.all(
    () => main(),
    () => {
      _ = tasks.sleep(1s)
      io.rename("shop", "renamed")
    },
  )

  expect exit_code == 0 and last_screen().has("Saved handover-report.txt")
  expect last_screen()[1].starts_with("These are the old results")
  expect io.read_text(report.file_name).lines() == [
    "Missing 1, Anchors 0, Capitals 0, Unreachable 0, Unread 0",
    "index.html",
    "  Line 1: gone.html → missing: gone.html",
  ]
}

test "a wrong command line exits with 2" with Env = FakeEnv { arguments: [] } {
  run_as_written()
  expect main() == 2
}

// What was on the screen just before the program gave the terminal back.
fn last_screen() -> List<Text> { lines_of(played(Stdout.out.cut_bytes("\x1b[?1049l").0)) }

test "--bare-pages finds about.html at about" {
  run_as_written()
  Fs.write_file("site/index.html", "<a href=about>")
  Env.arguments = ["site", "--bare-pages"]
  Stdin.after(1s, "q")
  expect main() == 0 and last_screen().has("about.html 1 0 1")
}

test "the heading shows the address, even after a long folder name" {
  run_as_written()
  top = each("site", "long/".repeat(14) + "site")
  Fs.write_file("{top}/index.html", "")
  Env.arguments = [top, "--at", "https://ann.example/bakery"]
  Stdin.after(1s, "q")
  expect main() == 0
  expect last_screen()[..2].any(line => line.ends_with("https://ann.example/bakery"))
}

test "a wrong address is a wrong command line, and the message says why" {
  run_as_written()
  (options, why) = each(
    ("--at bakery.example", "begin with http:// or https://"),
    ("--at https://bakery.example/?p=1", "can't have a query"),
    ("--at https://bakery.example:8443/", "can't have a port"),
    ("--at http://localhost/", "needs a public host"),
    ("--at http://shop.test/", "needs a public host"),
    ("--at https://bakery.example/index.html", "--at needs the folder's address, not a page's"),
    ("--at https://ann.example/shop/Home.PHP", "--at needs the folder's address, not a page's"),
    ("--was old.example", "needs --at"),
    ("--at https://bakery.example --was https://old.example/", "takes just a host"),
    ("--at https://bakery.example --was www.bakery.example", "can't name the host of --at"),
  )
  Env.arguments = "site {options}".words().map(word => copy word)
  Stdin.after(1s, "q")  // It would otherwise wait forever if the options were accepted.
  expect main() == 2 and Log.lines[0].contains(why)
}

test "control characters in --at never reach the terminal" {
  run_as_written()
  control = each(controls)
  Env.arguments = ["site", "--at", "https://ann.example/path{control}~"]
  Stdin.after(1s, "q")
  expect main() == 0 and Stdout.out.contains("ann.example/path")
  expect_no_control(Stdout.out, control)
}

test "--at, --bare-pages and --home work together with PHP index pages" {
  run_as_written()
  links = ["/bakery", "/Bakery/blog/", "https://ann.example/bakery/blog/#x"]
  Fs.write_file("shop/blog.html", links.map(link => "<a href='{link}'>\n").join(""))
  for page in ["index.php", "blog/index.php"] { Fs.write_file("shop/{page}", "") }
  Env.arguments = ["shop", "--at", "https://ann.example/bakery/", "--bare-pages", "--home", "blog"]
  Stdin.after(1s, "s")
  Stdin.after(2s, "q")
  expect main() == 0
  for row in ["blog.html 0 3 0 capitals", "blog/index.php 2 0 1 unread", "index.php 1 0 1 unread"] {
    expect last_screen().has(row)
  }

  expect io.read_text(report.file_name).lines()[..4] == [
    "Missing 0, Anchors 0, Capitals 1, Unreachable 0, Unread 2",
    "blog.html",
    "  Line 2: /Bakery/blog/ → capitals differ from /bakery/blog/index.php",
    "blog/index.php",
  ]
}

test "the options apply before and after r" {
  run_as_written()
  Fs.write_file("site/start.html", `<a href="https://ann.example/bakery/about">`)
  Env.arguments = "site --at https://ann.example/bakery --bare-pages --home start.html".words()
    .map(word => copy word)
  if each(false, true) { Stdin.after(1s, "r") }
  Stdin.after(2s, "q")
  expect main() == 0
  expect last_screen()[0] == "site 3 files, 2 links, at https://ann.example/bakery"
  expect last_screen().has("about.html 2 0 1")
}

test "each --was applies before and after r" {
  run_as_written()
  Fs.write_file("site/about.html", `<a href="//a.example"><a href="//b.example">`)
  Env.arguments = [
    "site", "--at", "https://ann.example", "--was", "a.example", "--was", "b.example",
  ]
  if each(false, true) { Stdin.after(1s, "r") }
  Stdin.after(2s, "q")
  expect main() == 0 and last_screen().has("about.html 1 2 - missing, unreachable")
  expect last_screen().count(line => line.ends_with("→ still points to an old host")) == 2
}
