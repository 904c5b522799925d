// handover FOLDER
//
// Browses a folder of web pages by its links.
import cli
import io
import screen_io { ScreenIo }
import terminal
import extra/term_ui as ui
import ./app { App }
import ./folder
import ./hosting { Hosting }
import ./hosting_options
import ./report
import ./site { Site }
import ./view

// Browses the website in FOLDER, and shows its broken links and unreachable files.
data Options {
  folder: cli.File,
  home: Text = "/",  // the home page's address in FOLDER, if it isn't index.html
  at: Text?,         // the address where FOLDER will be, such as https://ann.example/bakery/
  was: List<Text>,   // a host that the site was built on, and that will be shut down
  bare_pages: Bool,  // the host serves about.html at about
}

Options is cli.Cli {
  folder as "FOLDER", home as "--home PAGE", at as "--at ADDRESS", was as "--was HOST"
}

// How long the program has to finish after a signal such as SIGTERM.
const time_to_stop = 5s

// Nothing is written but the report.
claim never uses files except [files.read, report.save]

fn read_site(options: Options, hosting: Hosting) -> Site {
  Site.of(folder.read_all(options.folder.path()), options.home, hosting)
}

// Takes over the terminal, runs the view until it ends, and then puts the terminal back.
fn run_on_screen(edit app: App, options: Options, hosting: Hosting) -> ui.Ending {
  top = options.folder.path()
  (ending, received) = terminal.full_screen(time_to_stop, screen => with ScreenIo = screen.io() {
    ui.run(edit app, (edit draft, edit provider) => with ui.View = edit provider {
      view.show(edit draft, () => read_site(options, hosting), site => report.save(site, top))
    })
  })

  // If a signal stopped the program, it exits by that signal once main has returned.
  if received is some(signal) { Signals.exit_with_signal(signal) }
  ending
}

fn main() -> u8 {
  options = cli.read<Options>("handover") catch e { return cli.report(e) }
  hosting = hosting_options.read(options.at, options.was, options.bare_pages) catch mistake {
    return cli.report(cli.invalid("handover", mistake.message))
  }

  site = read_site(options, hosting) catch e { return io.report(1, "handover: {e}") }
  var app = App.new(options.folder.text(), site)
  ending = run_on_screen(edit app, options, hosting) catch e {
    return io.report(1, "handover: can't use the terminal: {e}")
  }

  match ending {
    :quit => 0
    :interrupted => 130  // as a shell reports Ctrl-C
  }
}
