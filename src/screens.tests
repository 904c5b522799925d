// Helpers that run the view with no terminal, and read back what it shows.
import io
import extra/term_ui as ui
import extra/tui
import ./app { App }
import ./folder { Source }
import ./report { NotSaved }
import ./samples
import ./site { Site }
import ./view

pub const up = "\x1b[A"
pub const down = "\x1b[B"
pub const right = "\x1b[C"
pub const escape = "\x1b"
pub const backspace = "\x7f"
pub const home_key = "\x1b[H"
pub const end_key = "\x1b[F"

pub data Screen {
  app: App,
  session: ui.Session,
  in_folder: Site?,  // what r finds, or none if the folder can't be read
  can_save: Bool = true,
}

pub fn Screen.new(site: Site, columns: Size = 80, rows: Size = 24) -> Screen {
  Screen { app: App.new("site", site), session: ui.Session.new((columns, rows)), in_folder: site }
}

pub fn Screen.frame_after(edit self, keys: Str) -> tui.Frame {
  edit app = @app
  in_folder = @in_folder
  can_save = @can_save
  @session.send_keys(keys, uses_alt: false)
  @session.render((edit provider) => with ui.View = edit provider {
    view.show(
      edit app,
      () => copy (in_folder else fail io.error("site", :missing)),
      _ => if not can_save { fail NotSaved { why: "no room" } },
    )
  })
}

// Returns what's then on the screen.
pub fn Screen.press(edit self, keys: Str) -> List<Text> { lines_of(@frame_after(keys)) }

// A screen's lines, without their borders and padding.
pub fn lines_of(frame: tui.Frame) -> List<Text> {
  frame.text().lines().map(line => line.replace("│", " ").words().list().join(" "))
}

pub fn lines_after(sources: [Source], keys: Str) -> List<Text> {
  var screen = Screen.new(Site.of(sources))
  screen.press(keys)
}

// Here r finds the bakery without its first file.
pub fn bakery_screen(columns: Size = 80, rows: Size = 24) -> Screen {
  var screen = Screen.new(Site.of(samples.bakery()), columns, rows)
  screen.in_folder = Site.of(samples.bakery()[1..])
  screen
}

pub fn bakery_frame(keys: Str) -> tui.Frame {
  var screen = bakery_screen()
  screen.frame_after(keys)
}

pub fn bakery_after(keys: Str) -> List<Text> { lines_of(bakery_frame(keys)) }

// What a terminal shows once a program has written `output` to it.
pub fn played(output: [u8]) -> tui.Frame {
  var pane = tui.Pane.new(80, 24, 0)
  _ = pane.push(output)
  pane.frame(0)
}
