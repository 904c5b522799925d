import ./folder { Source }
import ./plans { Name, Plan }
import ./samples
import ./screens { Screen, bakery_after, bakery_frame, bakery_screen, down, lines_after, right }

test "each file is listed with its links in and out, its clicks and its problems" {
  lines = bakery_after("")
  expect lines[..2]
    == ["site 8 files, 10 links", "All 8 Missing 1 Anchors 1 Capitals 1 Unreachable 3 Unread 0"]
  expect lines[4..14] == [
    "File In Out Clicks Problems",
    "about.html 1 2 1 anchor, capitals",
    "css/main.css 1 1 0",
    "img/paper.png 1 0 0",
    "img/team.jpg 1 0 - unreachable",
    "index.html 1 2 0",
    "menu/index.html 1 2 2 missing",
    "old/a.html 1 1 - unreachable",
    "old/b.html 1 2 - unreachable",
    "",
  ]
}

test "the selected file's problems are explained" {
  expect bakery_after("").has("Line 1: menu/#cakes → no #cakes in menu/index.html")
  expect bakery_after("").has("Line 2: img/Team.jpg → capitals differ from img/team.jpg")
  expect bakery_after(down).has("No problems.")
  expect bakery_after("2").has("Line 1: prices.pdf → missing: menu/prices.pdf")
  expect bakery_after("5")
    .has("Unreachable on a server: the way here only works if capitals are ignored.")
}

test "problems that don't fit are counted" {
  expect lines_after(samples.sources([("index.html", "<a href=a>".repeat(5))]), "")
    .has("and 3 more")
}

test "a digit or an arrow chooses a filter" {
  expect bakery_after(each("2", right))[5..7] == ["menu/index.html 1 2 2 missing", ""]
  expect bakery_after("6").has("There are none.")
}

test "the selection stays on its file when the filter changes" {
  expect ui.highlighted_text(bakery_frame("5{down}1")).contains("old/a.html")
}

test "a long path keeps its end" {
  lines = lines_after(samples.sources([("folder/".repeat(20) + "end.png", "")]), "")
  expect lines.any(line => line.starts_with("…") and line.contains("/end.png 0 0"))
}

test "a missing home page and an unread file are announced" {
  expect lines_after([], "")[1] == "No home page: index.html is missing. Name another with --home."
  lines =
    lines_after([Source { path: "index.html", kind: :page, why_unread: "access is denied" }], "")
  expect lines[1].starts_with("Not everything could be read")
    and lines.has("Not read: access is denied.")
}

test "no keys or clicks break the view, at any size" (choices: List<u8>, columns: u8, rows: u8) {
  var screen = bakery_screen(Int(columns) % 100, Int(rows) % 30)
  _ = screen.press("")
  for choice in choices.first_items(30) {
    events = screen.session.active_events()
    screen.session.send_event(events[Int(choice) % events.size])
    _ = screen.press("")
    expect screen.app.listed().is_empty() or screen.app.selected_file() is not none
  }
}

// A screen that's large enough to cut nothing short. It shows `first` until r finds `second`.
fn planned_screen(first: Plan, second: Plan) -> Screen {
  Screen { ..Screen.new(first.site(), columns: 130, rows: 30), in_folder: second.site() }
}

fn planned_row(plan: Plan, name: Name) -> Text {
  clicks = plan.clicks(on_laptop: false)[Int(name)].map(count => "{count}") else "-"
  filters = plan.filters(name)
  var tags = List<Str>()
  for at, tag in ["missing", "anchor", "capitals", "unreachable", "unread"] {
    if filters[at + 1] { tags.push(tag) }
  }

  counts = "{plan.links_in(name).size} {plan.links_out(name).size}"
  copy "{name.path} {counts} {clicks} {tags.join(", ")}".trim()
}

fn expect_list(lines: [Text], plan: Plan, filter: Filter) {
  var tabs = List<Text>()
  for at, title in ["All", "Missing", "Anchors", "Capitals", "Unreachable", "Unread"] {
    tabs.push("{title} {plan.files().count(name => plan.filters(name)[at])}")
  }

  expect lines.has(tabs.join(" "))
  expect lines.any(line => line.starts_with("Not everything could be read"))
    == plan.files().any(name => plan.unread == name)

  below_titles = lines[(lines.find("File In Out Clicks Problems") else lines.size - 1) + 1..]
  rows = below_titles[..(below_titles.find("") else 0)]
  listed = plan.files().filter(name => plan.filters(name)[Int(filter)])
  expect rows == listed.map(name => planned_row(plan, name))
}

test "the list is that of a generated site, before and after r" (
  first: Plan,
  second: Plan,
  filter: Filter,
) {
  var screen = planned_screen(first, second)
  expect_list(screen.press("{Int(filter) + 1}"), first, filter)
  expect_list(screen.press("r"), second, filter)
}

fn expect_opened(lines: [Text], plan: Plan, name: Name) {
  expect lines.has("{name.path} ({name.kind.label})")
  expect lines.has("Links out {plan.links_out(name).size} Links in {plan.links_in(name).size}")
  expect lines.has("Not read: access is denied.") == (plan.unread == name)

  on_server = plan.clicks(on_laptop: false)[Int(name)]
  expect lines.any(line => line.starts_with("Unreachable")) == (on_server is none)
  if (on_server else plan.clicks(on_laptop: true)[Int(name)]) is some(clicks) {
    title = if on_server is none { "Trail on a laptop" } else { "Shortest trail" }
    expect lines.any(line => line.contains("{title}: {clicks} click"))
  } else {
    expect not lines.any(line => line.contains("Shortest trail") or line.contains("Trail on"))
  }
}

test "an opened file is that of a generated site, before and after r" (
  first: Plan,
  second: Plan,
  name: Name,
) {
  row = first.files().find(name) else return
  var screen = planned_screen(first, second)
  expect_opened(screen.press(down.repeat(row) + "\r"), first, name)

  lines = screen.press("r")
  if second.files().has(name) {
    expect_opened(lines, second, name)
  } else {
    expect_list(lines, second, :everything)
  }
}
