// The screen of an opened file: the trail that reaches it, and its links.
import extra/term_ui as ui
import extra/tui
import ./filter { is_broken }
import ./look { broken, fitted_label, muted, path_label, plain, strong, warning }
import ./site { Link, Site }
import ./visit { Direction, Visit }
import ./wording

// Returns a file that the user has asked to open.
pub fn show(site: Site, edit visit: Visit) -> Size? {
  ui.text(wording.file_title(site, visit.file), style: strong)
  if wording.unread(site, visit.file) is some(text) { ui.text(text, style: broken) }
  if not site.trails.reaches(visit.file) {
    ui.text(wording.unreachable(site, visit.file), style: warning)
  }

  ui.autofocus("links")
  from_trail = trail_panel(site, edit visit)
  direction_tabs(edit visit)
  from_links = links_panel(site, edit visit)
  from_trail else from_links
}

// A longer trail scrolls.
const max_trail_rows = 6

fn trail_panel(site: Site, edit visit: Visit) -> Size? {
  details = copy visit.details
  trail = try details.trail
  clicks = trail.count(hop => hop.is_click).with_noun("click", "clicks")
  is_reachable = site.trails.reaches(visit.file)
  title = if is_reachable { "Shortest trail: {clicks}" } else { "Trail on a laptop: {clicks}" }

  var opened: Size? = none
  ui.panel(title, height: :fixed(min(trail.size + 1, max_trail_rows) + 2), () => {
    visit.trail_row = ui.list("trail", trail.size + 1, visit.trail_row, row => {
      if row == 0 { start_row(site, visit) } else { hop_row(site, site.links[trail[row - 1].link]) }
    })

    if ui.is_pressed(:enter, help: "open") { opened = visit.file_on_trail(visit.trail_row) }
  })

  opened
}

fn start_row(site: Site, visit: Visit) {
  home = visit.file_on_trail(0) else panic("there's a trail")
  path_label(site.files[home].path, before: "start  ")
}

fn hop_row(site: Site, link: Link) {
  fitted_label(link_style(link), columns => wording.step(site, link, columns))
}

fn direction_tabs(edit visit: Visit) {
  titles = Direction.all.map(direction => "{direction.title} {visit.links(direction).size}")
  var chosen: Size = Int(visit.direction)
  ui.tabs("direction", titles.map(title => title[..]), edit chosen, takes_focus: false)
  if chosen != Int(visit.direction) {
    (visit.direction, visit.link_row) = (Direction.all[chosen], 0)
  }
}

fn link_columns(direction: Direction) -> List<ui.TableColumn> {
  [
    ui.TableColumn { title: "Line", width: :fixed(5), align: :right },
    ui.TableColumn {
      title: if direction is :outgoing { "Address" } else { "From" },
      width: :weighted(2),
    },
    ui.TableColumn { title: "Leads to", width: :weighted(3) },
  ]
}

fn links_panel(site: Site, edit visit: Visit) -> Size? {
  var opened: Size? = none
  ui.panel("←→ for links out or in", height: :fill, () => {
    count = visit.links(visit.direction).size
    columns = link_columns(visit.direction)
    visit.link_row = ui.table_list("links", columns, count, visit.link_row, (row, column) => {
      link_cell(site, site.links[visit.links(visit.direction)[row]], visit.direction, column)
    })

    // The columns may cut an address short, so the selected link is given again with more room.
    if visit.selected_link() is some(link) {
      ui.separator()
      ui.column(height: :fixed(2), () => ui.text(wording.whole_link(site, site.links[link])))
    }

    if visit.linked_file(site) is some(file) and ui.is_pressed(:enter, help: "open") {
      opened = file
    }
  })

  opened
}

fn link_cell(site: Site, link: Link, direction: Direction, column: Size) {
  match column {
    0 => ui.label("{link.reference.line}", align: :right)
    1 if direction is :outgoing => ui.label(link.reference.address)
    1 => path_label(site.files[link.from].path)
    else => ui.label(wording.outcome(site, link), style: link_style(link))
  }
}

fn link_style(link: Link) -> tui.Style {
  if is_broken(link) { broken } else if link.target is :elsewhere { muted } else { plain }
}
