// What the user is looking at. This module knows nothing about the screen.
import ./filter { Filter }
import ./site { Site }
import ./visit { Visit }

pub type SaveOutcome = saved | not_saved(why: Text)

// The large parts are frozen because the event loop copies the App for each key.
pub type App {
  pub readonly folder_name: Text,
  pub readonly site: Frozen<Site>,
  picked: Frozen<List<List<Size>>>,  // the files of each filter
  pub readonly filter: Filter = :everything,
  pub row: Size = 0,
  pub visits: List<Visit> = [],  // the files that were opened, of which the last is on the screen
  pub reread_failure: Text? = none,
  pub last_save: SaveOutcome? = none,  // until the user moves on
}
  // The lists are never out of step with the site.
  claim @picked.value.size == Filter.all.size
  claim every filter: Filter { @picked.value[Int(filter)] == filter.members(@site) }

pub fn App.new(folder_name: Str, take site: Site) -> App {
  claim identical(result.site.value, old site) and result.visits.size == 0

  picked = Filter.all.map(filter => filter.files(site))
  App { folder_name, site: Frozen.of(site), picked: Frozen.of(picked) }
}

pub fn App.count(self, filter: Filter) -> Size {
  claim result == filter.members(@site).size

  @picked.value[Int(filter)].size
}

pub fn App.listed(self) -> [Size] {
  claim result == @filter.members(@site)

  @picked.value[Int(@filter)]
}

pub fn App.selected_file(self) -> Size? { @listed().get(@row) }

// The selection stays on its file if the new filter has it.
pub fn App.choose_filter(edit self, filter: Filter) {
  claim @filter == filter and identical(@site, old @site)

  selected = @selected_file()
  @filter = filter
  @last_save = none
  @select(selected)
}

fn App.select(edit self, file: Size?) { @row = @listed().find_where(each => each == file) else 0 }

pub fn App.open(edit self, file: Size) {
  claim @visits.last()?.file == file
  claim if (old self).has_current_visits() { @has_current_visits() }

  @last_save = none
  if @visits.last()?.file != file { @visits.push(Visit.new(@site, file)) }
}

pub fn App.go_back(edit self) { _ = @visits.pop() }

// Files have other numbers in the new site, so they're found again by their paths.
pub fn App.replace_site(edit self, take site: Site) {
  claim identical(@site.value, old site) and @filter == old @filter and @reread_failure is none
  claim @has_current_visits()
  claim @visits.map(visit => visit.file) == way_back(old @visits, old @site, @site)

  var next = App.new(@folder_name, site)
  next.filter = @filter
  if @selected_file() is some(file) { next.select(next.site.find(@site.files[file].path)) }
  for at, visit in @visits {
    invariant next.visits.map(each => each.file) == way_back(@visits[..at], @site, next.site)

    if next.site.find(@site.files[visit.file].path) is some(file) { next.open(file) }
  }

  self = next
}

// No opened file shows the trail or the links of an earlier reading of the folder.
spec fn App.has_current_visits(self) -> Bool {
  every visit in @visits { visit.is_of(@site) }
}

// The files of `now` that have the paths of those opened in `before`, in the same order. One that's
// gone is left out, and going back never shows the same file twice in a row.
spec fn way_back(visits: [Visit], before: Site, now: Site) -> [Int] {
  last = visits.last() else return []
  earlier = way_back(visits[..visits.size - 1], before, now)
  opened = before.files.get(last.file) else return earlier
  file = now.files.find_where(each => each.path == opened.path) else return earlier
  if earlier.last() == file { earlier } else { earlier + [file] }
}
