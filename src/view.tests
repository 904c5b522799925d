// A Session runs the view with no terminal.
import ./folder { Source }

test "the files are listed, and the arrows choose one" {
  var app =
    App.new([Source { path: "a.css", kind: :style_sheet }, Source { path: "b", kind: :other }])
  var session = ui.Session.new((40, 10))
  session.send_keys("\x1b[B")
  frame = session.render((edit provider) => with ui.View = edit provider { show(edit app) })
  expect frame.text().contains("style sheet") and app.selected == 1
}
