import ./samples
import ./screens { Screen, bakery_after, lines_after }
import ./screens { backspace, down, end_key, escape, home_key, right, up }

test "opening a file shows the shortest trail to it" {
  expect bakery_after("2\r")[1] == "menu/index.html (page)"
  expect bakery_after("2\r")[2].contains("Shortest trail: 2 clicks")
  expect bakery_after("2\r")[3..6] == [
    "start index.html",
    "click “About”, line 1 → about.html",
    "click “Cakes”, line 1 → no #cakes in menu/index.html",
  ]
  expect bakery_after("{down}{down}\r")[3..6]
    == ["start index.html", "loads line 1 → css/main.css", "loads line 1 → img/paper.png"]
}

test "a step of a trail keeps the name of its file" {
  path = "services/web-design/portfolio/2019/bakery.html"
  sources =
    samples.sources([("index.html", "<a href={path}>Read the bakery case study"), (path, "")])
  expect lines_after(sources, "{down}\r")[4].ends_with("/2019/bakery.html")
}

// The rows of the trail to a file, from the start to its last step.
fn trail_rows(site: Site, path: Str, columns: Size) -> List<Text> {
  var screen = Screen.new(site, columns, rows: 40)
  screen.app.open(site.find(path) else panic("the site has it"))
  lines = screen.press("")
  below_title =
    lines[(lines.find_where(line => line.starts_with("╭")) else panic("it's open")) + 1..]
  copy below_title[..(below_title.find_where(line => line.starts_with("╰")) else panic("it fits"))]
}

test "a long step of a trail says that its capitals are wrong" {
  link =
    `<a href="products/seasonal/autumn/Pumpkin-Spice-Loaf.html">See our autumn specials now</a>`
  site = samples.site_of([
    ("index.html", link),
    ("order.html", ""),
    ("products/seasonal/autumn/pumpkin-spice-loaf.html", `<a href="/order.html">`),
  ])
  rows = trail_rows(site, "order.html", each(80, 60))
  expect rows[1].contains("capitals differ from") and rows[1].ends_with("loaf.html")
  expect rows[2] == "click line 1 → order.html"
}

fn step_to_pie(address: Str, columns: Size) -> Text {
  link = "<a href={address}>See our autumn specials now"
  site = samples.site_of([("index.html", link), ("menu/pumpkin-pie.html", "")])
  copy trail_rows(site, "menu/pumpkin-pie.html", columns)[1]
}

test "a step with a fault gives up its link's words, and then parts of its path and its anchor" {
  expect step_to_pie("Menu/pumpkin-pie.html", 80)
    == "click “See our autumn…”, line 1 → capitals differ from menu/pumpkin-pie.html"
  expect step_to_pie("Menu/pumpkin-pie.html", 60)
    == "click line 1 → capitals differ from …nu/pumpkin-pie.html"
  expect step_to_pie("menu/pumpkin-pie.html#how-it-is-baked", 60)
    == "click line 1 → no #how-it-is-b… in menu/pumpkin-pie.html"
  expect step_to_pie("Menu/pumpkin-pie.html#how-it-is-baked", 60)
    == "click line 1 → capitals, no #how-it… in …umpkin-pie.html"
}

type Depth = Int where 0 <= it <= 30
type Columns = Int where 60 <= it <= 140

test "each row of a trail names its file, however deep that is" (depth: Depth, columns: Columns) {
  top = each("folder/", "資料/").repeat(depth)
  words = each("", "Go", "many words ".repeat(9), "言葉".repeat(9))
  sources = samples.sources([
    ("{top}a.html", "<a href=b.html#gone>{words}"),
    ("{top}b.html", "<a href=C.html>{words}"),
    ("{top}c.html", "<img src=d.png>"),
    ("{top}d.png", ""),
  ])

  rows = trail_rows(Site.of(sources, "{top}a.html"), "{top}d.png", columns)
  expect rows[0].starts_with("start ")
  for row, name in ["a.html", "b.html", "c.html", "d.png"] { expect rows[row].ends_with(name) }
}

data Step {
  depth: Depth,
  has_wrong_capitals: Bool,
  anchor_words: Depth,  // The anchor is missing, unless this is 0.
  caption_words: Depth,
  line_digits: Int where 0 <= it <= 4,
}

test "a step names each of its faults, no other, and its file" (step: Step, columns: Columns) {
  word = each("a-", "資料", "é", "\x01a")
  path = "{word}/".repeat(step.depth) + "loaf.html"
  anchor = word.repeat(step.anchor_words)
  written = if step.has_wrong_capitals { path.upper_ascii() } else { copy path }
  line = 10.pow(step.line_digits)
  link = "<a href='./{written}#{anchor}'>{"{word} ".repeat(step.caption_words)}"
  site = samples.site_of([("index.html", "\n".repeat(line - 1) + link), (path, "")])

  row = trail_rows(site, path, columns)[1]
  expect row.starts_with("click ") and row.contains("line {line} → ")
  expect row.contains("capitals") == step.has_wrong_capitals
  expect row.contains("no #") == (step.anchor_words > 0)
  expect row.contains("loaf.html")

  // The link's words give way first, so while any are shown, all that follows them is whole.
  if is_broken(site.links[0]) and row.contains("“") {
    expect row.cut_text("→").1 is some(outcome) and not outcome.contains("…")
  }
}

test "an unreachable file has no trail, unless one works on a laptop" {
  expect bakery_after("5{down}\r")[2].starts_with("Unreachable: there are links here")
  expect not bakery_after("5{down}\r").has("start index.html")
  expect bakery_after("5\r")[3].contains("Trail on a laptop: 1 click")
  expect bakery_after("5\r").has("loads line 2 → capitals differ from img/team.jpg")
}

test "an opened file lists its links out, broken ones first, and its links in" {
  sources =
    samples.sources([("index.html", "<a href=z.html>\n<a href=a>"), ("z.html", "<a href=/>")])
  expect lines_after(sources, "\r")[8..10] == ["2 a missing: a", "1 z.html z.html"]
  expect lines_after(sources, "\r{right}")[8..10] == ["1 z.html index.html", ""]
}

test "Enter follows a link in either direction, or a step of the trail" {
  expect bakery_after("\r{down}\r")[1] == "img/team.jpg (file)"
  expect bakery_after("\r{right}\r")[1] == "index.html (page)"
  expect bakery_after("2\r\t{up}\r")[1] == "about.html (page)"
  expect bakery_after("2\r\r") == bakery_after("2\r")  // A missing file can't be opened.
}

test "Esc goes back to where the user was, and l goes to the list" {
  expect bakery_after("\r{down}\r{escape}") == bakery_after("\r{down}")
  expect bakery_after("4\r\r\rl") == bakery_after("4")
}

test "a long trail shows its last steps, and scrolls to its start" {
  names = List.filled_by(31, at => if at == 0 { "index.html" } else { "p{at.zero_pad(2)}.html" })
  texts = names[1..].map(next => "<a href={next}>") + [""]
  var screen = Screen.new(samples.site_of(List.filled_by(31, at => (names[at][..], texts[at][..]))))
  steps = names[1..].map(name => "click line 1 → {name}")

  opened = screen.press("{end_key}\r")
  expect opened[1] == "p30.html (page)" and opened[2].contains("Shortest trail: 30 clicks")

  // The ┃ is the scrollbar's thumb.
  expect opened[3..9] == steps[24..29] + ["{steps[29]} ┃"] and opened[9].starts_with("╰")
  expect screen.press("\t{home_key}")[3..9] == [copy "start index.html ┃"] + steps[..5]
  expect screen.press("\r")[1] == "index.html (page)"

  list = screen.frame_after(backspace + backspace)
  expect list.text().contains("All 31") and ui.highlighted_text(list).contains("p30.html")
}

test "a file with no links at all can be opened and left" {
  sources = samples.sources([("a.png", "")])
  expect lines_after(sources, "\r").has("Unreachable: no other page or style sheet links here.")
  expect lines_after(sources, "\r\r{escape}") == lines_after(sources, "")
}
