// A Session runs the view with no terminal.
import ./samples
import ./site { Site }

test "the files are listed with their links in and out, and the arrows choose one" {
  var app = App.new(Site.of(samples.bakery())), session = ui.Session.new((60, 12))
  session.send_keys("\x1b[B")
  frame = session.render((edit provider) => with ui.View = edit provider { show(edit app) })
  expect frame.text().lines()[5].words().list() == ["index.html", "page", "1", "2", "0"]
  expect app.selected == 1
}
