// The sentences that explain a site's problems.
import unicode
import ./address
import ./site { Link, Site }

// A long caption would push the rest of a step off the screen.
const caption_columns = 24

pub fn file_title(site: Site, file: Size) -> Text {
  "{site.files[file].path} ({site.files[file].kind.label})"
}

// Where a link leads, or what's wrong with it.
pub fn outcome(site: Site, link: Link) -> Text {
  destination = match link.target {
    :exact(file) => copy site.files[file].path
    :other_capitals(file) => {
      path = site.files[file].path
      what = if path.is_ascii() { "capitals" } else { "capitals or accent encodings" }
      "{what} differ from {path}"
    }
    :missing(path) => "missing: {path}"
    :flawed(flaw) => copy flaw.explanation
    :elsewhere => "outside the site, not checked"
  }

  if not link.lacks_anchor { return destination }
  anchor = "no #{address.fragment(link.reference.address)}"
  if link.target is :exact(_) { "{anchor} in {destination}" } else { "{destination}, and {anchor}" }
}

pub fn whole_link(site: Site, link: Link) -> Text {
  "Line {link.reference.line}: {link.reference.address} → {outcome(site, link)}"
}

// How a step of a trail is taken. Its line is in the file of the step before.
pub fn step(link: Link) -> Text {
  caption = unicode.truncate(link.reference.caption.words().list().join(" "), caption_columns)
  place = "line {link.reference.line}"
  what = if caption.is_empty() { place } else { "“{caption}”, {place}" }
  "{link.reference.way.label}  {what} → "
}

pub fn unreachable(site: Site, file: Size) -> Str {
  if site.laptop_trails.clicks_to(file) is not none {
    "Unreachable on a server: the way here only works if capitals are ignored."
  } else if site.files[file].links_in.is_empty() {
    "Unreachable: no other page or style sheet links here."
  } else {
    "Unreachable: there are links here, but none on a trail from the home page."
  }
}

pub fn unread(site: Site, file: Size) -> Text? { "Not read: {try site.files[file].why_unread}." }

// Returns none if there's a home page.
pub fn home_warning(site: Site) -> Text? {
  match site.home {
    :exact(_) => none
    :other_capitals(file) =>
      "No home page on a server: {site.files[file].path} has the wrong capitals."
    :missing(path) => "No home page: {path} is missing. Name another with --home."
    :flawed(_) | :elsewhere => "No home page: --home has to be in the folder."
  }
}
