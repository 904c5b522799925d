import system { FakeDisk }
import ./plans { Plan }
import ./samples

with Fs, Disk, FileInfo, FileControl = FakeDisk.new()

test "each file that has a problem is listed, with its problems below it" {
  expect text(Site.of(samples.bakery())) == """
    Missing 1, Anchors 1, Capitals 1, Unreachable 3, Unread 0
    about.html
      Line 1: menu/#cakes → no #cakes in menu/index.html
      Line 2: img/Team.jpg → capitals differ from img/team.jpg
    img/team.jpg
      Unreachable on a server: the way here only works if capitals are ignored.
    menu/index.html
      Line 1: prices.pdf → missing: menu/prices.pdf
    old/a.html
      Unreachable: there are links here, but none on a trail from the home page.
    old/b.html
      Unreachable: there are links here, but none on a trail from the home page.

    """
}

test "the counts are of files, and a problem that's there twice is listed twice" {
  expect text(samples.site_of([("index.html", "<a href=a><a href=a>")])).lines() == [
    "Missing 1, Anchors 0, Capitals 0, Unreachable 0, Unread 0",
    "index.html",
    "  Line 1: a → missing: a",
    "  Line 1: a → missing: a",
  ]
}

test "any warning about the home page is the second line" {
  (sources, home, warning) = each(
    (samples.sources([]), "/", "No home page: index.html is missing. Name another with --home."),
    (
      samples.bakery(),
      "About.html",
      "No home page on a server: about.html has the wrong capitals.",
    ),
    (samples.bakery(), "../a.html", "No home page: --home has to be in the folder."),
  )
  expect text(Site.of(sources, home)).lines()[1] == warning
}

test "a control character is written as the screen shows it, and breaks no line" {
  sources = samples.sources([("a\n\tb.html", "<a href='x\x1b\ny\tz\u{202e}.'><a href=p%0D%0Aq>")])
  expect text(Site.of(sources, "c%0Ad")).lines()[1..] == [
    "No home page: c?d is missing. Name another with --home.",
    "a??b.html",
    "  Unreachable: no other page or style sheet links here.",
    "  Line 1: x??y    z. → missing: x?yz.",
    "  Line 2: p%0D%0Aq → missing: p??q",
  ]
}

// How each line of a report begins after the counts and the warning, from the plan alone.
fn planned_starts(plan: Plan) -> List<Text> {
  var starts = List<Text>()
  for name in plan.files() {
    var below = List<Text>()
    if plan.unread == name { below.push("  Not read: access is denied.\n") }
    if plan.clicks(on_laptop: false)[Int(name)] is none { below.push("  Unreachable") }

    // Each link has a line to itself, after a page's anchor.
    first_line = if name.kind is :page { 2 } else { 1 }
    for at, link in plan.links_out(name) {
      if plan.outcome(link) is :missing | :needs_other_capitals or plan.lacks_anchor(link) {
        below.push("  Line {first_line + at}: ")
      }
    }

    if not below.is_empty() { starts += ["{name.path}\n"] + below }
  }

  starts
}

test "a generated site's report has the problems that were planned, and no others" (plan: Plan) {
  site = plan.site()
  var counted = List<Text>()
  for at, title in ["Missing", "Anchors", "Capitals", "Unreachable", "Unread"] {
    counted.push("{title} {plan.files().count(name => plan.filters(name)[at + 1])}")
  }

  var starts: List<Text> = ["{counted.join(", ")}\n"]
  if plan.clicks(on_laptop: false).all(clicks => clicks is none) { starts.push("No home page") }
  starts += planned_starts(plan)

  lines = text(site).lines()
  expect lines.size == starts.size
  for at, line in lines { expect "{line}\n".starts_with(starts[at]) }
}

// Returns why the bakery's report wasn't saved, or none if it was.
fn save_bakery(top: Path) -> Text? {
  save(Site.of(samples.bakery()), top) catch e { return e.why }
  none
}

test "a report isn't saved in the site's folder or below it, however that's named" {
  run_as_written()
  Fs.write_file(file_name, "a file of the site")
  file_details.make_symlink(".", "alias")
  before = copy Fs.files
  top = each(0..5)
  expect save_bakery(match top {
    0 => "."
    1 => ".."
    2 => "/here"
    3 => "../here/"
    else => "alias"
  }) == "it would be inside the site. Start from a folder outside it"

  expect Fs.files == before
}

test "a report is saved beside a site whose name begins in the same way, or one that's gone" {
  run_as_written()
  if each(false, true) { Fs.write_file("handover/index.html", "") }
  expect save_bakery("handover") is none
  expect io.read_text(file_name) == text(Site.of(samples.bakery()))
}

test "a report isn't saved through a symbolic link" {
  run_as_written()
  Fs.write_file("site/index.html", "home")
  Fs.write_file("diary.txt", "private")
  target = each("site/index.html", "site/new.txt", "diary.txt")
  file_details.make_symlink(system.any_path(target), file_name)
  before = copy Fs.files
  expect save_bakery("site") == "handover-report.txt is a symbolic link"
  expect Fs.files == before
}

test "a hard link to one of the site's files is replaced, and that file is kept" {
  run_as_written()
  Fs.write_file("site/index.html", "home")
  file_details.make_hard_link("site/index.html", file_name)
  expect save_bakery("site") is none and io.read_text("site/index.html") == "home"
}

test "a full disk leaves the earlier report, and nothing else" {
  run_as_written()
  Fs.write_file(file_name, "earlier\n")
  before = copy Fs.files
  Fs.free_bytes = each(0, 100)
  expect save_bakery("site") is some(why) and why.contains("full")
  expect Fs.files == before
}
