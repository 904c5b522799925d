// What s does. The scenarios run the real main on a simulated machine, whose files can change while
// it's open.
import sim
import extra/term_ui as ui
import server/scenarios { HostProcess, read_file, start_command, wait, write_file }
import ./main
import ./screens { Screen, bakery_after, bakery_frame, bakery_screen, lines_of, played }
import ./screens { down, escape, right, up }

const report_file = "handover-report.txt"
const saved = "Saved handover-report.txt"

const three_faults: [(Str, [u8])] = [
  ("site/index.html", "<a href=gone.html>\n<a href=Menu.html>\n<a href=about.html#team>\n"),
  ("site/about.html", ""),
  ("site/menu.html", ""),
]

const three_faults_report = """
  Missing 1, Anchors 1, Capitals 1, Unreachable 1, Unread 0
  index.html
    Line 1: gone.html → missing: gone.html
    Line 2: Menu.html → capitals differ from menu.html
    Line 3: about.html#team → no #team in about.html
  menu.html
    Unreachable on a server: the way here only works if capitals are ignored.

  """

fn open(arguments: Str = "site") -> HostProcess {
  program = start_command(arguments, has_terminal: true)
  wait(1s)
  program
}

// Returns what's then on the screen.
fn press(program: HostProcess, keys: Str) -> Text {
  program.type_text(keys)
  wait(1s)
  played(program.terminal_output().bytes).text()
}

fn quit(program: HostProcess) {
  program.type_text("q")
  expect program.wait_for_exit(1s) == 0
}

test "s saves the same report from any filter or file, and stays there" with scenarios {
  (keys, still_shown) = each(
    ("s", "Every file in the folder"),
    ("6s", "Files and folders that couldn't be checked"),
    ("\rs", "\nabout.html (page)\n"),
  )
  scenarios.run(main.main, autostart: false, files: three_faults, () => {
    screen = press(open(), keys)
    expect screen.contains(saved) and screen.contains(still_shown)
    expect read_file(report_file) == three_faults_report
  })
}

test "no report is made without s" with scenarios {
  scenarios.run(main.main, autostart: false, files: three_faults, () => {
    quit(open())
    expect read_file(report_file) is none
  })
}

test "the report is of the site as it was last read" with scenarios {
  scenarios.run(main.main, autostart: false, files: three_faults, () => {
    program = open()
    write_file("site/gone.html", "")
    _ = press(program, "s")
    expect read_file(report_file) == three_faults_report

    _ = press(program, "rs")
    expect read_file(report_file) == three_faults_report
      .replace("Missing 1", "Missing 0")
      .replace("  Line 1: gone.html → missing: gone.html\n", "")
  })
}

test "nothing in the report is cut short, even on a narrow screen" with scenarios {
  names = ["a", "b", "c", "d", "e".repeat(200)]
  scenarios.run(main.main, autostart: false, () => {
    write_file("site/index.html", names.map(name => "<a href={name}>\n").join(""))
    program = open()
    program.resize(60, 24)
    _ = press(program, "s")

    var expected = "Missing 1, Anchors 0, Capitals 0, Unreachable 0, Unread 0\nindex.html\n"
    for at, name in names { expected.add("  Line {at + 1}: {name} → missing: {name}\n") }
    expect read_file(report_file) == expected
  })
}

test "a longer report is replaced whole" with scenarios {
  scenarios.run(main.main, autostart: false, () => {
    write_file("site/index.html", "")
    write_file(report_file, "An earlier line\n".repeat(100))
    _ = press(open(), "s")
    expect read_file(report_file) == "Missing 0, Anchors 0, Capitals 0, Unreachable 0, Unread 0\n"
  })
}

test "the report warns of a missing home page and an unread file" with scenarios {
  scenarios.run(main.main, autostart: false, () => {
    write_file("site/send.php", "")
    _ = press(open(), "s")
    expect read_file(report_file) == """
      Missing 0, Anchors 0, Capitals 0, Unreachable 1, Unread 1
      No home page: index.html is missing. Name another with --home.
      send.php
        Not read: a server builds it, so its links aren't checked.
        Unreachable: no other page or style sheet links here.

      """
  })
}

test "the report follows --at and --was" with scenarios {
  addresses = ["https://old.example/a.html", "/a.html", "https://other.example/"]
  scenarios.run(main.main, autostart: false, () => {
    write_file("site/index.html", addresses.map(address => "<a href='{address}'>\n").join(""))
    _ = press(open("site --at https://ann.example/bakery/ --was old.example"), "s")
    expect read_file(report_file) == """
      Missing 1, Anchors 0, Capitals 0, Unreachable 0, Unread 0
      index.html
        Line 1: https://old.example/a.html → still points to an old host
        Line 2: /a.html → leaves the site's folder

      """
  })
}

test "if a folder has the report's name, the screen says so and carries on" with scenarios {
  scenarios.run(main.main, autostart: false, files: three_faults, () => {
    write_file("{report_file}/kept", "kept")
    program = open()
    expect press(program, "s").contains("Not saved: handover-report.txt: it's a folder.")
    expect read_file("{report_file}/kept") == "kept"

    screen = press(program, "\r")
    expect screen.contains("\nabout.html (page)\n") and not screen.contains("Not saved")
    quit(program)
  })
}

test "started inside the site, s says why it doesn't save" with scenarios {
  scenarios.run(main.main, autostart: false, files: three_faults, () => {
    expect press(open("."), "s").contains("Not saved: it would be inside the site.")
    expect read_file(report_file) is none
  })
}

test "whatever fails, an earlier report is replaced whole or left as it was" with scenarios {
  earlier = "An earlier line\n".repeat(100)
  scenarios.run(main.main, autostart: false, files: three_faults, () => {
    write_file(report_file, earlier)
    program = open()
    screen = simulate(() => press(program, "s"))
    scenarios.power_loss()
    now = read_file(report_file)
    expect now == three_faults_report or (now == earlier and not screen.contains(saved))
  })
}

test "two copies that save at once leave the whole report of one" with scenarios {
  scenarios.run(main.main, autostart: false, files: three_faults, () => {
    write_file("other/index.html", "")
    programs = [open("site"), open("other")]

    // Otherwise the simulator may hold a copy back for longer than the test waits.
    sim.set_max_delay(10ms)
    simulate(only: [], () => {
      for program in programs { program.type_text("s") }
      wait(1s)
    })

    for program in programs { expect press(program, "").contains(saved) }
    now = read_file(report_file)
    expect now == three_faults_report
      or now == "Missing 0, Anchors 0, Capitals 0, Unreachable 0, Unread 0\n"
  })
}

test "the key help shows s, even at 60 columns" {
  var screen = bakery_screen(columns: 60)

  // In an opened file it wraps onto a second row.
  expect screen.press(each("", "\r")).join(" ").ends_with("s save q quit")
}

// The screen after each of `presses`, when r can't read the folder and s can't save.
fn failing_screens(presses: [Str]) -> List<Text> {
  var screen = Screen { ..bakery_screen(), in_folder: none, can_save: false }
  presses.map(keys => screen.frame_after(keys).text())
}

test "what s says goes when a file is opened, the filter changes or r is pressed" {
  (before, after) = each(("", "\r"), ("", "2"), ("", right), ("", "r"), ("\r", "\r"), ("\r", "r"))
  expect bakery_after("{before}s").has(saved)
  expect bakery_after("{before}s{after}") == bakery_after("{before}{after}")

  shown = failing_screens(["{before}s", after])
  expect shown[0].contains("Not saved: no room.") and not shown[0].contains(saved)
  expect shown[1] == failing_screens(["{before}{after}"])[0]
}

test "s keeps the filter, the selection, the focus and the way back" {
  (before, after) = each(
    ("5{down}", ""),
    ("5{down}", "{down}"),
    ("\r{down}", ""),
    ("\r{right}", ""),
    ("2\r\t{up}", "{up}"),
    ("4\r{down}\r", escape),
    ("4\r{down}\r", "l"),
  )
  with_s = bakery_frame("{before}s{after}")
  without = bakery_frame("{before}{after}")
  expect ui.highlighted_text(with_s) == ui.highlighted_text(without)
  expect lines_of(with_s).filter(line => line != saved and line != "")
    == lines_of(without).filter(line => line != "")
}
