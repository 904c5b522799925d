// The sentences that explain a site's problems.
import unicode { display_width }
import ./address_parts { fragment }
import ./filter { is_broken }
import ./look { as_drawn, with_end_of }
import ./problem { Problem }
import ./site { Link, Site }

// A long caption would push the rest of a step off the screen.
const caption_columns = 24

pub fn file_title(site: Site, file: Size) -> Text {
  "{site.files[file].path} ({site.files[file].kind.label})"
}

pub fn explanation(site: Site, file: Size, problem: Problem) -> Text {
  match problem {
    :unread => unread(site, file) else panic("an unread file has a reason")
    :unreachable => copy unreachable(site, file)
    :broken_link(link) => whole_link(site, site.links[link])
  }
}

// Where a link leads, or what's wrong with it.
pub fn outcome(site: Site, link: Link) -> Text {
  destination = match link.target {
    :exact(file) => copy site.files[file].path
    :other_capitals(file) => {
      path = right_spelling(site, link, file)
      what = if path.is_ascii() { "capitals" } else { "capitals or accent encodings" }
      "{what} differ from {path}"
    }
    :missing(path) => "missing: {path}"
    :flawed(flaw) => copy flaw.explanation
    :elsewhere => "outside the site, not checked"
  }

  if not link.lacks_anchor { return destination }
  anchor = "no #{fragment(link.reference.address)}"
  if link.target is :exact(_) { "{anchor} in {destination}" } else { "{destination}, and {anchor}" }
}

// The path of a link's file, with the site's own path before it if the link got that wrong.
fn right_spelling(site: Site, link: Link, file: Size) -> Text {
  path = site.files[file].path
  if link.misspells_site_path and site.hosting.live is some(live) { return live.path_of(path) }
  path
}

pub fn whole_link(site: Site, link: Link) -> Text {
  "Line {link.reference.line}: {link.reference.address} → {outcome(site, link)}"
}

// A step of a trail, in a row of `columns`. A step with a fault loses the link's words first, so
// that there's room to say what's wrong.
pub fn step(site: Site, link: Link, columns: Int) -> Text {
  whole = as_drawn(outcome(site, link))
  if not is_broken(link) {
    return with_end_of(step_start(link, caption_columns), whole, columns)
  }

  bare = step_start(link, 0)
  room = columns - display_width(bare)
  if display_width(whole) > room { return bare + short_fault(site, link, room) }

  caption_room = room - display_width(whole) - display_width("“”, ")
  step_start(link, min(caption_room, caption_columns)) + whole
}

// How a step is taken. Its line is in the file of the step before.
fn step_start(link: Link, caption_room: Int) -> Text {
  words = as_drawn(link.reference.caption.words().list().join(" "))
  caption = unicode.truncate(words, max(caption_room, 0))
  place = "line {link.reference.line}"
  what = if caption.is_empty() { place } else { "“{caption}”, {place}" }
  "{link.reference.way.label}  {what} → "
}

// Names a step's faults, and then as much of its file's path as fits.
fn short_fault(site: Site, link: Link, columns: Int) -> Text {
  file = link.target.file() else panic("a trail's step leads to a file")
  path = as_drawn(right_spelling(site, link, file))
  if not link.lacks_anchor { return with_end_of("capitals differ from ", path, columns) }

  // A long anchor and a long path share the room, and the path gets more.
  faults = if link.target is :other_capitals(_) { "capitals, no #" } else { "no #" }
  room = columns - display_width("{faults} in ")
  anchor_room = max(room - display_width(path), room / 3)
  anchor = unicode.truncate(as_drawn(fragment(link.reference.address)), max(anchor_room, 0))
  with_end_of("{faults}{anchor} in ", path, columns)
}

pub fn unreachable(site: Site, file: Size) -> Str {
  if site.laptop_trails.reaches(file) {
    "Unreachable on a server: the way here only works if capitals are ignored."
  } else if site.files[file].links_in.is_empty() {
    "Unreachable: no other page or style sheet links here."
  } else {
    "Unreachable: there are links here, but none on a trail from the home page."
  }
}

pub fn unread(site: Site, file: Size) -> Text? { "Not read: {try site.files[file].why_unread}." }

// Returns none if there's a home page.
pub fn home_warning(site: Site) -> Text? {
  match site.home {
    :exact(_) => none
    :other_capitals(file) =>
      "No home page on a server: {site.files[file].path} has the wrong capitals."
    :missing(path) => "No home page: {path} is missing. Name another with --home."
    :flawed(_) | :elsewhere => "No home page: --home has to be in the folder."
  }
}
