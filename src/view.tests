import ./filter { is_broken }
import ./folder { Source }
import ./plans { Name, Plan }
import ./samples
import ./screens { Screen, bakery_after, bakery_frame, bakery_screen, lines_after, lines_of }
import ./screens { down, escape, right, up }

test "each file is listed with its links in and out, its clicks and its problems" {
  lines = bakery_after("")
  expect lines[..2]
    == ["site 8 files, 10 links", "All 8 Missing 1 Anchors 1 Capitals 1 Unreachable 3 Unread 0"]
  expect lines[4..14] == [
    "File In Out Clicks Problems",
    "about.html 1 2 1 anchor, capitals",
    "css/main.css 1 1 0",
    "img/paper.png 1 0 0",
    "img/team.jpg 1 0 - unreachable",
    "index.html 1 2 0",
    "menu/index.html 1 2 2 missing",
    "old/a.html 1 1 - unreachable",
    "old/b.html 1 2 - unreachable",
    "",
  ]
}

test "the selected file's problems are explained" {
  expect bakery_after("").has("Line 1: menu/#cakes → no #cakes in menu/index.html")
  expect bakery_after("").has("Line 2: img/Team.jpg → capitals differ from img/team.jpg")
  expect bakery_after(down).has("No problems.")
  expect bakery_after("2").has("Line 1: prices.pdf → missing: menu/prices.pdf")
  expect bakery_after("5")
    .has("Unreachable on a server: the way here only works if capitals are ignored.")
}

test "problems that don't fit are counted" {
  expect lines_after(samples.sources([("index.html", "<a href=a>".repeat(5))]), "")
    .has("and 3 more")
}

test "a digit or an arrow chooses a filter" {
  expect bakery_after(each("2", right))[5..7] == ["menu/index.html 1 2 2 missing", ""]
  expect bakery_after("6").has("There are none.")
}

test "the selection stays on its file when the filter changes" {
  expect ui.highlighted_text(bakery_frame("5{down}1")).contains("old/a.html")
}

test "a long path keeps its end" {
  lines = lines_after(samples.sources([("folder/".repeat(20) + "end.png", "")]), "")
  expect lines.any(line => line.starts_with("…") and line.contains("/end.png 0 0"))
}

test "a missing home page and an unread file are announced" {
  expect lines_after([], "")[1] == "No home page: index.html is missing. Name another with --home."
  lines =
    lines_after([Source { path: "index.html", kind: :page, why_unread: "access is denied" }], "")
  expect lines[1].starts_with("Not everything could be read")
    and lines.has("Not read: access is denied.")
}

test "opening a file shows the shortest trail to it" {
  expect bakery_after("2\r")[1] == "menu/index.html (page)"
  expect bakery_after("2\r")[2].contains("Shortest trail: 2 clicks")
  expect bakery_after("2\r")[3..6] == [
    "start index.html",
    "click “About”, line 1 → about.html",
    "click “Cakes”, line 1 → no #cakes in menu/index.html",
  ]
  expect bakery_after("{down}{down}\r")[3..6]
    == ["start index.html", "loads line 1 → css/main.css", "loads line 1 → img/paper.png"]
}

test "a step of a trail keeps the name of its file" {
  path = "services/web-design/portfolio/2019/bakery.html"
  sources =
    samples.sources([("index.html", "<a href={path}>Read the bakery case study"), (path, "")])
  expect lines_after(sources, "{down}\r")[4].ends_with("/2019/bakery.html")
}

// The rows of the trail to a file, from the start to its last step.
fn trail_rows(site: Site, path: Str, columns: Size) -> List<Text> {
  var screen = Screen.new(site, columns, rows: 40)
  screen.app.open(site.find(path) else panic("the site has it"))
  lines = screen.press("")
  below_title =
    lines[(lines.find_where(line => line.starts_with("╭")) else panic("it's open")) + 1..]
  copy below_title[..(below_title.find_where(line => line.starts_with("╰")) else panic("it fits"))]
}

test "a long step of a trail says that its capitals are wrong" {
  link =
    `<a href="products/seasonal/autumn/Pumpkin-Spice-Loaf.html">See our autumn specials now</a>`
  site = samples.site_of([
    ("index.html", link),
    ("order.html", ""),
    ("products/seasonal/autumn/pumpkin-spice-loaf.html", `<a href="/order.html">`),
  ])
  rows = trail_rows(site, "order.html", each(80, 60))
  expect rows[1].contains("capitals differ from") and rows[1].ends_with("loaf.html")
  expect rows[2] == "click line 1 → order.html"
}

fn step_to_pie(address: Str, columns: Size) -> Text {
  link = "<a href={address}>See our autumn specials now"
  site = samples.site_of([("index.html", link), ("menu/pumpkin-pie.html", "")])
  copy trail_rows(site, "menu/pumpkin-pie.html", columns)[1]
}

test "a step with a fault gives up its link's words, and then parts of its path and its anchor" {
  expect step_to_pie("Menu/pumpkin-pie.html", 80)
    == "click “See our autumn…”, line 1 → capitals differ from menu/pumpkin-pie.html"
  expect step_to_pie("Menu/pumpkin-pie.html", 60)
    == "click line 1 → capitals differ from …nu/pumpkin-pie.html"
  expect step_to_pie("menu/pumpkin-pie.html#how-it-is-baked", 60)
    == "click line 1 → no #how-it-is-b… in menu/pumpkin-pie.html"
  expect step_to_pie("Menu/pumpkin-pie.html#how-it-is-baked", 60)
    == "click line 1 → capitals, no #how-it… in …umpkin-pie.html"
}

type Depth = Int where 0 <= it <= 30
type Columns = Int where 60 <= it <= 140

test "each row of a trail names its file, however deep that is" (depth: Depth, columns: Columns) {
  top = each("folder/", "資料/").repeat(depth)
  words = each("", "Go", "many words ".repeat(9), "言葉".repeat(9))
  sources = samples.sources([
    ("{top}a.html", "<a href=b.html#gone>{words}"),
    ("{top}b.html", "<a href=C.html>{words}"),
    ("{top}c.html", "<img src=d.png>"),
    ("{top}d.png", ""),
  ])

  rows = trail_rows(Site.of(sources, "{top}a.html"), "{top}d.png", columns)
  expect rows[0].starts_with("start ")
  for row, name in ["a.html", "b.html", "c.html", "d.png"] { expect rows[row].ends_with(name) }
}

data Step {
  depth: Depth,
  has_wrong_capitals: Bool,
  anchor_words: Depth,  // The anchor is missing, unless this is 0.
  caption_words: Depth,
  line_digits: Int where 0 <= it <= 4,
}

test "a step names each of its faults, no other, and its file" (step: Step, columns: Columns) {
  word = each("a-", "資料", "é", "\x01a")
  path = "{word}/".repeat(step.depth) + "loaf.html"
  anchor = word.repeat(step.anchor_words)
  written = if step.has_wrong_capitals { path.upper_ascii() } else { copy path }
  line = 10.pow(step.line_digits)
  link = "<a href='./{written}#{anchor}'>{"{word} ".repeat(step.caption_words)}"
  site = samples.site_of([("index.html", "\n".repeat(line - 1) + link), (path, "")])

  row = trail_rows(site, path, columns)[1]
  expect row.starts_with("click ") and row.contains("line {line} → ")
  expect row.contains("capitals") == step.has_wrong_capitals
  expect row.contains("no #") == (step.anchor_words > 0)
  expect row.contains("loaf.html")

  // The link's words give way first, so while any are shown, all that follows them is whole.
  if is_broken(site.links[0]) and row.contains("“") {
    expect row.cut_text("→").1 is some(outcome) and not outcome.contains("…")
  }
}

test "an unreachable file has no trail, unless one works on a laptop" {
  expect bakery_after("5{down}\r")[2].starts_with("Unreachable: there are links here")
  expect not bakery_after("5{down}\r").has("start index.html")
  expect bakery_after("5\r")[3].contains("Trail on a laptop: 1 click")
  expect bakery_after("5\r").has("loads line 2 → capitals differ from img/team.jpg")
}

test "an opened file lists its links out, broken ones first, and its links in" {
  sources =
    samples.sources([("index.html", "<a href=z.html>\n<a href=a>"), ("z.html", "<a href=/>")])
  expect lines_after(sources, "\r")[8..10] == ["2 a missing: a", "1 z.html z.html"]
  expect lines_after(sources, "\r{right}")[8..10] == ["1 z.html index.html", ""]
}

test "Enter follows a link in either direction, or a step of the trail" {
  expect bakery_after("\r{down}\r")[1] == "img/team.jpg (file)"
  expect bakery_after("\r{right}\r")[1] == "index.html (page)"
  expect bakery_after("2\r\t{up}\r")[1] == "about.html (page)"
  expect bakery_after("2\r\r") == bakery_after("2\r")  // A missing file can't be opened.
}

test "Esc goes back to where the user was, and l goes to the list" {
  expect bakery_after("\r{down}\r{escape}") == bakery_after("\r{down}")
  expect bakery_after("4\r\r\rl") == bakery_after("4")
}

test "a file with no links at all can be opened and left" {
  sources = samples.sources([("a.png", "")])
  expect lines_after(sources, "\r").has("Unreachable: no other page or style sheet links here.")
  expect lines_after(sources, "\r\r{escape}") == lines_after(sources, "")
}

test "r reads the folder again, and keeps the user's place" {
  expect bakery_after("r")[0].starts_with("site 7 files")
  expect ui.highlighted_text(bakery_frame("5{down}r")).contains("old/a.html")
  expect bakery_after("2\rr")[1..3]
    == ["menu/index.html (page)", "Unreachable: no other page or style sheet links here."]
}

test "once the folder can be read again, the screen stops saying that its results are old" {
  var screen = bakery_screen()
  screen.app.reread_failure = "These are the old results"
  expect screen.press("r") == bakery_after("r")
}

test "an opened file that's gone is closed" { expect bakery_after("\rr") == bakery_after("r") }

// Opens a.html, and follows its link to b.html and that one's to c.html. Then it presses r, which
// finds that `deleted` is gone, and returns what's shown then and after each Esc.
fn way_back_after_r(deleted: Str?) -> List<Text> {
  chain = samples.sources([
    ("a.html", "<a href=b.html>"),
    ("b.html", "<a href=c.html>"),
    ("c.html", ""),
    ("index.html", "<a href=a.html>"),
  ])

  var screen = Screen.new(Site.of(chain))
  screen.in_folder = Site.of(chain.filter(source => deleted != source.path))
  ["\r\r\rr", escape, escape, escape].map(keys => {
    lines = screen.press(keys)
    if lines[1].starts_with("All ") { "the list" } else { copy lines[1] }
  })
}

test "after r, going back passes through the opened files that are still there" {
  expect way_back_after_r(deleted: none)
    == ["c.html (page)", "b.html (page)", "a.html (page)", "the list"]
  expect way_back_after_r(deleted: "b.html")
    == ["c.html (page)", "a.html (page)", "the list", "the list"]
}

test "if the folder can't be read again, the screen says that its results are old" {
  var screen = bakery_screen()
  screen.in_folder = none
  text = screen.frame_after("r").text()
  expect text.contains("These are the old results") and text.contains("about.html")
}

const saved = "Saved handover-report.txt"

// The screen after each of `presses`, when r can't read the folder and s can't save.
fn failing_screens(presses: [Str]) -> List<Text> {
  var screen = Screen { ..bakery_screen(), in_folder: none, can_save: false }
  presses.map(keys => screen.frame_after(keys).text())
}

test "the key help shows s, even at 60 columns" {
  var screen = bakery_screen(columns: 60)

  // In an opened file it wraps onto a second row.
  expect screen.press(each("", "\r")).join(" ").ends_with("s save q quit")
}

test "what s says goes when a file is opened, the filter changes or r is pressed" {
  (before, after) = each(("", "\r"), ("", "2"), ("", right), ("", "r"), ("\r", "\r"), ("\r", "r"))
  expect bakery_after("{before}s").has(saved)
  expect bakery_after("{before}s{after}") == bakery_after("{before}{after}")

  shown = failing_screens(["{before}s", after])
  expect shown[0].contains("Not saved: no room.") and not shown[0].contains(saved)
  expect shown[1] == failing_screens(["{before}{after}"])[0]
}

test "s keeps the filter, the selection, the focus and the way back" {
  (before, after) = each(
    ("5{down}", ""),
    ("5{down}", "{down}"),
    ("\r{down}", ""),
    ("\r{right}", ""),
    ("2\r\t{up}", "{up}"),
    ("4\r{down}\r", escape),
    ("4\r{down}\r", "l"),
  )
  with_s = bakery_frame("{before}s{after}")
  without = bakery_frame("{before}{after}")
  expect ui.highlighted_text(with_s) == ui.highlighted_text(without)
  expect lines_of(with_s).filter(line => line != saved and line != "")
    == lines_of(without).filter(line => line != "")
}

test "no keys or clicks break the view, at any size" (choices: List<u8>, columns: u8, rows: u8) {
  var screen = bakery_screen(Int(columns) % 100, Int(rows) % 30)
  _ = screen.press("")
  for choice in choices.first_items(30) {
    events = screen.session.active_events()
    screen.session.send_event(events[Int(choice) % events.size])
    _ = screen.press("")
    expect screen.app.listed().is_empty() or screen.app.selected_file() is not none
  }
}

// A screen that's large enough to cut nothing short. It shows `first` until r finds `second`.
fn planned_screen(first: Plan, second: Plan) -> Screen {
  Screen { ..Screen.new(first.site(), columns: 130, rows: 30), in_folder: second.site() }
}

fn planned_row(plan: Plan, name: Name) -> Text {
  clicks = plan.clicks(on_laptop: false)[Int(name)].map(count => "{count}") else "-"
  filters = plan.filters(name)
  var tags = List<Str>()
  for at, tag in ["missing", "anchor", "capitals", "unreachable", "unread"] {
    if filters[at + 1] { tags.push(tag) }
  }

  counts = "{plan.links_in(name).size} {plan.links_out(name).size}"
  copy "{name.path} {counts} {clicks} {tags.join(", ")}".trim()
}

fn expect_list(lines: [Text], plan: Plan, filter: Filter) {
  var tabs = List<Text>()
  for at, title in ["All", "Missing", "Anchors", "Capitals", "Unreachable", "Unread"] {
    tabs.push("{title} {plan.files().count(name => plan.filters(name)[at])}")
  }

  expect lines.has(tabs.join(" "))
  expect lines.any(line => line.starts_with("Not everything could be read"))
    == plan.files().any(name => plan.unread == name)

  below_titles = lines[(lines.find("File In Out Clicks Problems") else lines.size - 1) + 1..]
  rows = below_titles[..(below_titles.find("") else 0)]
  listed = plan.files().filter(name => plan.filters(name)[Int(filter)])
  expect rows == listed.map(name => planned_row(plan, name))
}

test "the list is that of a generated site, before and after r" (
  first: Plan,
  second: Plan,
  filter: Filter,
) {
  var screen = planned_screen(first, second)
  expect_list(screen.press("{Int(filter) + 1}"), first, filter)
  expect_list(screen.press("r"), second, filter)
}

fn expect_opened(lines: [Text], plan: Plan, name: Name) {
  expect lines.has("{name.path} ({name.kind.label})")
  expect lines.has("Links out {plan.links_out(name).size} Links in {plan.links_in(name).size}")
  expect lines.has("Not read: access is denied.") == (plan.unread == name)

  on_server = plan.clicks(on_laptop: false)[Int(name)]
  expect lines.any(line => line.starts_with("Unreachable")) == (on_server is none)
  if (on_server else plan.clicks(on_laptop: true)[Int(name)]) is some(clicks) {
    title = if on_server is none { "Trail on a laptop" } else { "Shortest trail" }
    expect lines.any(line => line.contains("{title}: {clicks} click"))
  } else {
    expect not lines.any(line => line.contains("Shortest trail") or line.contains("Trail on"))
  }
}

test "an opened file is that of a generated site, before and after r" (
  first: Plan,
  second: Plan,
  name: Name,
) {
  row = first.files().find(name) else return
  var screen = planned_screen(first, second)
  expect_opened(screen.press(down.repeat(row) + "\r"), first, name)

  lines = screen.press("r")
  if second.files().has(name) {
    expect_opened(lines, second, name)
  } else {
    expect_list(lines, second, :everything)
  }
}
