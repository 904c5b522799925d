// What the screen shows, and what each key does.
import io
import extra/term_ui as ui
import extra/tui { Run }
import ./app { App }
import ./file_view
import ./filter { Filter, problem_filters }
import ./look { broken, muted, path_label, strong, warning }
import ./problem
import ./report { NotSaved }
import ./site { Site }
import ./wording

// This runs again after every key, so change the state only inside a handler.
pub fn show(
  edit app: App,
  read_site: fn() -> Site fails io.Error,
  save_report: fn(Site) fails NotSaved,
) {
  heading(app)
  if app.visits.is_empty() { list_screen(edit app) } else { file_screen(edit app) }
  if ui.is_pressed(:char('r'), help: "read again") { reread(edit app, read_site) }
  if ui.is_pressed(:char('s'), help: "save") { save(edit app, save_report) }
  if ui.is_pressed(:char('q'), help: "quit") { ui.quit() }
  ui.key_help()
}

fn reread(edit app: App, read_site: fn() -> Site fails io.Error) {
  app.last_save = none
  site = read_site() catch e {
    app.reread_failure = "These are the old results, since the folder can't be read again: {e}"
    return
  }

  app.replace_site(site)
}

fn save(edit app: App, save_report: fn(Site) fails NotSaved) {
  save_report(app.site) catch e {
    app.last_save = :not_saved(e.why)
    return
  }

  app.last_save = :saved
}

fn list_screen(edit app: App) {
  filter_tabs(edit app)
  file_list(edit app)
  file = app.selected_file() else return
  preview(app.site, file)
  if ui.is_pressed(:enter, help: "open") { app.open(file) }
}

fn file_screen(edit app: App) {
  depth = app.visits.size
  var opened: Size? = none

  // Each visit is a component, so that it doesn't inherit another's focus or scrolling.
  ui.component("visit {depth}", () => {
    opened = file_view.show(app.site, edit app.visits[depth - 1])
  })

  if opened is some(file) { app.open(file) }
  if ui.is_pressed(:escape, help: "back") or ui.is_pressed(:backspace) { app.go_back() }
  if ui.is_pressed(:char('l'), help: "list") { app.visits.clear() }
}

fn heading(app: App) {
  files = app.site.files.size.with_noun("file", "files")
  links = app.site.links.size.with_noun("link", "links")
  at = app.site.hosting.live.map(live => ", at {live.written}") else ""

  // A long folder name mustn't push the address off the screen.
  ui.styled_text(
    [
      Run { text: app.folder_name, style: strong },
      Run { text: "  {files}, {links}{at}", style: muted },
    ],
    wraps: not at.is_empty(),
  )
  if app.reread_failure is some(text) { ui.text(text, style: broken) }
  if wording.home_warning(app.site) is some(text) { ui.text(text, style: broken) }
  if app.count(:unread) > 0 {
    ui.text(
      "Not everything could be read, so some results may be wrong. See Unread.",
      style: warning,
    )
  }

  match app.last_save {
    some(:saved) => ui.text("Saved {report.file_name}", style: strong)
    some(:not_saved(why)) => ui.text("Not saved: {why}.", style: broken)
    none => {}
  }
}

fn filter_tabs(edit app: App) {
  titles = Filter.all.map(filter => "{filter.title} {app.count(filter)}")
  var chosen: Size = Int(app.filter)
  ui.tabs("filters", titles.map(title => title[..]), edit chosen, takes_focus: false)
  for at, digit in "123456".char_list() {
    if ui.is_pressed(:char(digit)) { chosen = at }
  }

  if chosen != Int(app.filter) { app.choose_filter(Filter.all[chosen]) }
  ui.label("←→ or 1-6 to filter. {app.filter.description}.", style: muted)
}

const file_columns = [
  ui.TableColumn { title: "File", width: :weighted(4) },
  ui.TableColumn { title: "In", width: :fixed(5), align: :right },
  ui.TableColumn { title: "Out", width: :fixed(5), align: :right },
  ui.TableColumn { title: "Clicks", width: :fixed(6), align: :right },
  ui.TableColumn { title: "Problems", width: :weighted(3) },
]

fn file_list(edit app: App) {
  ui.separator()
  if app.listed().is_empty() {
    ui.label("There are none.")
    return ui.spacer()
  }

  app.row = ui.table_list("files", file_columns, app.listed().size, app.row, (row, column) => {
    file_cell(app.site, app.listed()[row], column)
  })
}

fn file_cell(site: Site, file: Size, column: Size) {
  match column {
    0 => path_label(site.files[file].path)
    1 => ui.label("{site.files[file].links_in.size}", align: :right)
    2 => ui.label("{site.files[file].links_out.size}", align: :right)
    3 => ui.label(site.trails.clicks_to(file).map(count => "{count}") else "-", align: :right)
    else => {
      problems = problem_filters.filter(filter => filter.picks(site, file))
      is_only_unreachable = problems == [Filter.unreachable]
      tags = problems.map(filter => filter.tag).join(", ")
      ui.label(tags, style: if is_only_unreachable { warning } else { broken })
    }
  }
}

const preview_rows = 3

// The first few of a file's problems. Its height is fixed, so that the list doesn't jump.
fn preview(site: Site, file: Size) {
  var notes = problem.all_in(site, file).map(each => wording.explanation(site, file, each))
  if notes.size > preview_rows {
    notes[preview_rows - 1] = "and {notes.size - preview_rows + 1} more"
  }

  ui.panel(wording.file_title(site, file), height: :fixed(preview_rows + 2), () => {
    if notes.is_empty() { ui.label("No problems.", style: muted) }
    for note in notes.first_items(preview_rows) { ui.label(note) }
  })
}
