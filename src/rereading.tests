// What r does: it reads the folder again, and keeps the user's place.
import extra/term_ui as ui
import ./samples
import ./screens { Screen, backspace, bakery_after, bakery_frame, bakery_screen, down, escape }
import ./site { Site }

test "r reads the folder again, and keeps the user's place" {
  expect bakery_after("r")[0].starts_with("site 7 files")
  expect ui.highlighted_text(bakery_frame("5{down}r")).contains("old/a.html")
  expect bakery_after("2\rr")[1..3]
    == ["menu/index.html (page)", "Unreachable: no other page or style sheet links here."]
}

test "an opened file that's gone is closed" { expect bakery_after("\rr") == bakery_after("r") }

// Opens a.html, and follows its link to b.html and that one's to c.html. Then it presses r, which
// finds that `deleted` is gone, and returns what's shown then and after each Esc.
fn way_back_after_r(deleted: Str?) -> List<Text> {
  chain = samples.sources([
    ("a.html", "<a href=b.html>"),
    ("b.html", "<a href=c.html>"),
    ("c.html", ""),
    ("index.html", "<a href=a.html>"),
  ])

  var screen = Screen.new(Site.of(chain))
  screen.in_folder = Site.of(chain.filter(source => deleted != source.path))
  ["\r\r\rr", escape, escape, escape].map(keys => {
    lines = screen.press(keys)
    if lines[1].starts_with("All ") { "the list" } else { copy lines[1] }
  })
}

test "after r, going back passes through the opened files that are still there" {
  expect way_back_after_r(deleted: none)
    == ["c.html (page)", "b.html (page)", "a.html (page)", "the list"]
  expect way_back_after_r(deleted: "b.html")
    == ["c.html (page)", "a.html (page)", "the list", "the list"]
}

test "after r, a file that's now next to itself on the way back is shown once" {
  kept: List<(Str, Str)> = [("a.html", "<a href=b.html>"), ("index.html", "<a href=a.html>")]
  var screen = Screen.new(samples.site_of(kept + [("b.html", "<a href=a.html>")]))
  for name in ["a.html", "b.html", "a.html"] { expect screen.press("\r")[1] == "{name} (page)" }

  screen.in_folder = samples.site_of(kept)
  lines = screen.press("r")
  expect lines[1] == "a.html (page)" and lines.has("Line 1: b.html → missing: b.html")
  expect screen.press(backspace)[1].starts_with("All 2 ")
}

test "if the folder can't be read again, the screen says that its results are old" {
  var screen = bakery_screen()
  screen.in_folder = none
  text = screen.frame_after("r").text()
  expect text.contains("These are the old results") and text.contains("about.html")
}

test "once the folder can be read again, the screen stops saying that its results are old" {
  var screen = bakery_screen()
  screen.app.reread_failure = "These are the old results"
  expect screen.press("r") == bakery_after("r")
}
