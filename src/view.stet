// What the screen shows, and what each key does.
import unicode
import extra/term_ui as ui
import extra/tui { Run, Style }
import ./app { App }
import ./filter { Filter, is_broken }
import ./site { Site }
import ./wording

const strong = Style { bold: true }
const muted = Style { dim: true }
const broken = Style { color: :red }
const warning = Style { color: :yellow }

// This runs again after every key, so change the state only inside a handler.
pub fn show(edit app: App) {
  heading(app)
  filter_tabs(edit app)
  file_list(edit app)
  if app.selected_file() is some(file) { preview(app.site, file) }
  if ui.is_pressed(:char('q'), help: "quit") { ui.quit() }
  ui.key_help()
}

fn heading(app: App) {
  files = app.site.files.size.with_noun("file", "files")
  links = app.site.links.size.with_noun("link", "links")
  ui.styled_text(
    [
      Run { text: app.folder_name, style: strong },
      Run { text: "  {files}, {links}", style: muted },
    ],
    wraps: false,
  )
  if wording.home_warning(app.site) is some(text) { ui.text(text, style: broken) }
  if app.count(:unread) > 0 {
    ui.text(
      "Not everything could be read, so some results may be wrong. See Unread.",
      style: warning,
    )
  }
}

fn filter_tabs(edit app: App) {
  titles = Filter.all.map(filter => "{filter.title} {app.count(filter)}")
  var chosen: Size = Int(app.filter)
  ui.tabs("filters", titles.map(title => title[..]), edit chosen, takes_focus: false)
  for at, digit in "123456".char_list() {
    if ui.is_pressed(:char(digit)) { chosen = at }
  }

  if chosen != Int(app.filter) { app.choose_filter(Filter.all[chosen]) }
  ui.label("←→ or 1-6 to filter. {app.filter.description}.", style: muted)
}

const file_columns = [
  ui.TableColumn { title: "File", width: :weighted(4) },
  ui.TableColumn { title: "In", width: :fixed(5), align: :right },
  ui.TableColumn { title: "Out", width: :fixed(5), align: :right },
  ui.TableColumn { title: "Clicks", width: :fixed(6), align: :right },
  ui.TableColumn { title: "Problems", width: :weighted(3) },
]

fn file_list(edit app: App) {
  ui.separator()
  if app.listed().is_empty() {
    ui.label("There are none.")
    return ui.spacer()
  }

  app.row = ui.table_list("files", file_columns, app.listed().size, app.row, (row, column) => {
    file_cell(app.site, app.listed()[row], column)
  })
}

fn file_cell(site: Site, file: Size, column: Size) {
  match column {
    0 => path_label(site.files[file].path)
    1 => ui.label("{site.files[file].links_in.size}", align: :right)
    2 => ui.label("{site.files[file].links_out.size}", align: :right)
    3 => ui.label(site.trails.clicks_to(file).map(count => "{count}") else "-", align: :right)
    else => {
      problems = Filter.all.filter(filter => filter is not :everything and filter.picks(site, file))
      is_only_unreachable = problems == [Filter.unreachable]
      tags = problems.map(filter => filter.tag).join(", ")
      ui.label(tags, style: if is_only_unreachable { warning } else { broken })
    }
  }
}

// A long path loses its start, since its end tells it from its neighbors.
fn path_label(path: Str) {
  ui.with_size(height: :fixed(1), (columns, _) => ui.label(unicode.truncate_start(path, columns)))
}

const preview_rows = 3

// The first few of a file's problems. Its height is fixed, so that the list doesn't jump.
fn preview(site: Site, file: Size) {
  var notes = List<Text>()
  if wording.unread(site, file) is some(text) { notes.push(text) }
  if site.trails.clicks_to(file) is none { notes.push(wording.unreachable(site, file)) }
  for link in site.files[file].links_out {
    if is_broken(site.links[link]) { notes.push(wording.broken_link(site, site.links[link])) }
  }

  if notes.size > preview_rows {
    notes[preview_rows - 1] = "and {notes.size - preview_rows + 1} more"
  }

  title = "{site.files[file].path} ({site.files[file].kind.label})"
  ui.panel(title, height: :fixed(preview_rows + 2), () => {
    if notes.is_empty() { ui.label("No problems.", style: muted) }
    for note in notes.first_items(preview_rows) { ui.label(note) }
  })
}
