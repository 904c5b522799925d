// A Session runs the view with no terminal.
import ./folder { Source }
import ./samples

const down = "\x1b[B"
const right = "\x1b[C"

fn render(edit session: ui.Session, edit app: App) -> tui.Frame {
  session.render((edit provider) => with ui.View = edit provider { show(edit app) })
}

fn frame_after(sources: [Source], keys: Str) -> tui.Frame {
  var app = App.new("bakery", Site.of(sources)), session = ui.Session.new((80, 24))
  session.send_keys(keys, uses_alt: false)
  render(edit session, edit app)
}

// The screen's lines, without their borders and padding.
fn lines_after(sources: [Source], keys: Str) -> List<Text> {
  frame_after(sources, keys)
    .text()
    .lines()
    .map(line => line.replace("│", " ").words().list().join(" "))
}

fn bakery_after(keys: Str) -> List<Text> { lines_after(samples.bakery(), keys) }

test "each file is listed with its links in and out, its clicks and its problems" {
  lines = bakery_after("")
  expect lines[..2]
    == ["bakery 8 files, 10 links", "All 8 Missing 1 Anchors 1 Capitals 1 Unreachable 3 Unread 0"]
  expect lines[4..14] == [
    "File In Out Clicks Problems",
    "about.html 1 2 1 anchor, capitals",
    "css/main.css 1 1 0",
    "img/paper.png 1 0 0",
    "img/team.jpg 1 0 - unreachable",
    "index.html 1 2 0",
    "menu/index.html 1 2 2 missing",
    "old/a.html 1 1 - unreachable",
    "old/b.html 1 2 - unreachable",
    "",
  ]
}

test "the selected file's problems are explained" {
  expect bakery_after("").has("Line 1: menu/#cakes → no #cakes in menu/index.html")
  expect bakery_after("").has("Line 2: img/Team.jpg → capitals differ from img/team.jpg")
  expect bakery_after(down).has("No problems.")
  expect bakery_after("2").has("Line 1: prices.pdf → missing: menu/prices.pdf")
  expect bakery_after("5")
    .has("Unreachable on a server: the way here only works if capitals are ignored.")
}

test "problems that don't fit are counted" {
  expect lines_after(samples.sources([("index.html", "<a href=a>".repeat(5))]), "")
    .has("and 3 more")
}

test "a digit or an arrow chooses a filter" {
  expect bakery_after(each("2", right))[5..7] == ["menu/index.html 1 2 2 missing", ""]
  expect bakery_after("6").has("There are none.")
}

test "the selection stays on its file when the filter changes" {
  expect ui.highlighted_text(frame_after(samples.bakery(), "5{down}1")).contains("old/a.html")
}

test "a long path keeps its end" {
  lines = lines_after(samples.sources([("folder/".repeat(20) + "end.png", "")]), "")
  expect lines.any(line => line.starts_with("…") and line.contains("/end.png 0 0"))
}

test "a missing home page and an unread file are announced" {
  expect lines_after([], "")[1] == "No home page: index.html is missing. Name another with --home."
  lines =
    lines_after([Source { path: "index.html", kind: :page, why_unread: "access is denied" }], "")
  expect lines[1].starts_with("Not everything could be read")
    and lines.has("Not read: access is denied.")
}
