// A site's files and the links between them. Each is known by its position in the Site's list.
import ./address { Destination }
import ./address_parts { fragment }
import ./catalog { Catalog, Target }
import ./decoding
import ./folder { Kind, Source }
import ./hosting { Hosting }
import ./page { Page }
import ./reference { Reference }
import ./style_sheet
import ./trails { Hop, Trails }

pub data Link {
  from: Size,
  reference: Reference,
  target: Target,
  lacks_anchor: Bool,
  misspells_site_path: Bool,  // whether it has the wrong capitals in the path that --at gives
}

pub data File {
  path: Text,
  kind: Kind,
  why_unread: Text?,
  links_out: List<Size> = [],
  links_in: List<Size> = [],  // from other files, including links with the wrong capitals
}

pub type Site {
  pub readonly files: List<File>,
  pub readonly links: List<Link>,
  pub readonly home: Target,
  pub readonly hosting: Hosting,
  pub readonly trails: Trails,
  // The trails on a computer that ignores capitals.
  pub readonly laptop_trails: Trails,
}
  claim lists_links(@files, @links)
  claim are_trails_of(@trails, @files, @links, @home, ignores_capitals: false)
  claim are_trails_of(@laptop_trails, @files, @links, @home, ignores_capitals: true)

// Each file has all of its own links, and all that other files have to it, once each and in order.
spec fn lists_links(files: [File], links: [Link]) -> Bool {
  (every link in links { link.from < files.size }) and every number, file in files {
    file.links_out == links_from(number, links) and file.links_in == links_to(number, links)
  }
}

spec fn links_from(file: Int, links: [Link]) -> [Int] {
  claim every at in result { 0 <= at < links.size and links[at].from == file }
  claim every at, link in links {
    if link.from == file { result.has(at) }
  }

  range_list(0, links.size).filter(at => links[at].from == file)
}

spec fn links_to(file: Int, links: [Link]) -> [Int] {
  range_list(0, links.size).filter(
    at => links[at].from != file
      and links[at].target is :exact(to) | :other_capitals(to)
      and to == file
  )
}

// Trails start at the home page, and are made of all the links that work and of nothing else.
spec fn are_trails_of(
  trails: Trails,
  files: [File],
  links: [Link],
  home: Target,
  ignores_capitals: Bool,
) -> Bool {
  trails.file_count() == files.size
    and trails.home == file_found(home, ignores_capitals)
    and (every hop in trails.hops {
      hop.link < links.size and hop_for(hop.link, links[hop.link], files, ignores_capitals) == hop
    })
    and every at, link in links {
      if hop_for(at, link, files, ignores_capitals) is some(hop) { trails.hops.has(hop) }
    }
}

// Returns none if the link doesn't take a visitor to a file.
spec fn hop_for(at: Size, link: Link, files: [File], ignores_capitals: Bool) -> Hop? {
  to = try file_found(link.target, ignores_capitals)
  file = try files.get(to)
  if link.reference.way is :resource and file.kind is :page { return none }
  Hop { from: link.from, to, is_click: link.reference.way is :click, link: at }
}

spec fn file_found(target: Target, ignores_capitals: Bool) -> Size? {
  match target {
    :exact(file) => file
    :other_capitals(file) if ignores_capitals => file
    else => none
  }
}

// `home` is the home page's address from the top of the folder.
pub fn Site.of(sources: [Source], home: Str = "/", hosting: Hosting = Hosting {}) -> Site {
  claim are_files_of(result.files, sources)
  claim are_links_of(result.links, sources, hosting)
  claim catalog.is_target_of(
    address.resolve(:inside(address.Place { folders: [], name: "" }), home),
    hosting.has_bare_pages,
    paths_of(sources),
    result.home,
  )

  names = Catalog.of(sources.map(source => copy source.path))
  links = find_links(sources, names, hosting)
  files = list_files(sources, links)
  home_target = names.locate(address.resolve(address.top_folder, home), hosting.has_bare_pages)
  trails = find_trails(files, links, home_target, ignores_capitals: false)
  laptop_trails = find_trails(files, links, home_target, ignores_capitals: true)
  Site { files, links, home: home_target, hosting, trails, laptop_trails }
}

pub spec fn paths_of(sources: [Source]) -> [Text] { sources.map(source => source.path) }

spec fn are_files_of(files: [File], sources: [Source]) -> Bool {
  files.size == sources.size and every at, source in sources {
    files[at].path == source.path
      and files[at].kind == source.kind
      and files[at].why_unread == source.why_unread
  }
}

// Each address that's found in a file becomes one link, and there are no others.
spec fn are_links_of(links: [Link], sources: [Source], hosting: Hosting) -> Bool {
  (every from, source in sources { references_from(from, links) == scan(source).references })
    and every link in links { is_followed(link, sources, hosting) }
}

pub spec fn references_from(from: Int, links: [Link]) -> [Reference] {
  links.filter(link => link.from == from).map(link => link.reference)
}

// A link's address is resolved from its own file and looked up among all the files. Its anchor is
// looked for in the page that it leads to, if that could be read.
pub spec fn is_followed(link: Link, sources: [Source], hosting: Hosting) -> Bool {
  own = sources.get(link.from) else return false
  written = link.reference.address
  destination = destination_of(own, link.reference, hosting)
  catalog.is_target_of(destination, hosting.has_bare_pages, paths_of(sources), link.target)
    and link.lacks_anchor
      == (link.target is :exact(to) | :other_capitals(to)
        and sources.get(to) is some(other)
        and other.kind is :page
        and other.why_unread is none
        and not scan(other).has_anchor(fragment(written)))
}

pub spec fn destination_of(own: Source, found: Reference, hosting: Hosting) -> Destination {
  if found.why_ignored is some(flaw) { return :flawed(flaw) }
  base_href = if found.uses_base { scan(own).base } else { none }
  hosting.resolve(hosting.base_of(own.path, base_href), found.address)
}

pub fn Site.find(self, path: Str) -> Size? { @files.find_where(file => file.path == path) }

// A style sheet is scanned as a page that has only references.
pub fn scan(source: Source) -> Page {
  match source.kind {
    :page => {
      syntax = folder.syntax_of(source.path)
      page.scan(decoding.page_text(source.contents, syntax), syntax)
    }
    :style_sheet => {
      css = decoding.style_sheet_text(source.contents)
      Page { references: style_sheet.references(css) }
    }
    :other | :folder => Page {}
  }
}

fn find_links(sources: [Source], names: Catalog, hosting: Hosting) -> List<Link> {
  proved require names.paths == paths_of(sources)
  claim are_links_of(result, sources, hosting)

  scanned = sources.map(source => scan(source))
  var links = List<Link>()
  for from, source in sources {
    invariant every link in links { link.from < from and is_followed(link, sources, hosting) }
    invariant every done in 0..from { references_from(done, links) == scanned[done].references }

    base = hosting.base_of(source.path, scanned[from].base)
    for at, reference in scanned[from].references {
      invariant every link in links { link.from <= from and is_followed(link, sources, hosting) }
      invariant every done in 0..from { references_from(done, links) == scanned[done].references }
      invariant references_from(from, links) == scanned[from].references[..at]

      destination: Destination = match reference.why_ignored {
        some(flaw) => :flawed(flaw)
        none if reference.uses_base => hosting.resolve(base, reference.address)
        none => hosting.resolve(hosting.base_of(source.path, none), reference.address)
      }

      target = names.locate(destination, hosting.has_bare_pages)
      lacks_anchor = target.file() is some(to)
        and has_known_anchors(sources[to])
        and not scanned[to].has_anchor(fragment(reference.address))
      misspells_site_path = destination is :miscapitalized(_)
      links.push(Link { from, reference, target, lacks_anchor, misspells_site_path })
    }
  }

  links
}

// In another kind of file, a # can mean anything, as in menu.pdf#page=2.
fn has_known_anchors(source: Source) -> Bool { source.kind is :page and source.why_unread is none }

fn list_files(sources: [Source], links: [Link]) -> List<File> {
  claim are_files_of(result, sources) and lists_links(result, links)

  var files = sources.map(source => File {
    path: source.path,
    kind: source.kind,
    why_unread: source.why_unread,
  })

  for at, link in links {
    invariant are_files_of(files, sources) and lists_links(files, links[..at])

    files[link.from].links_out.push(at)
    if link.target.file() is some(to) and to != link.from { files[to].links_in.push(at) }
  }

  files
}

// A visitor doesn't get to a page that's only named as a resource, as by <link rel=canonical>.
fn opens(link: Link, file: File) -> Bool {
  match link.reference.way {
    :click | :automatic => true
    :resource => file.kind is not :page
  }
}

fn file_served(target: Target, ignores_capitals: Bool) -> Size? {
  if target is :other_capitals(_) and not ignores_capitals { none } else { target.file() }
}

fn find_trails(files: [File], links: [Link], home: Target, ignores_capitals: Bool) -> Trails {
  claim are_trails_of(result, files, links, home, ignores_capitals)

  var hops = List<Hop>()
  for at, link in links {
    if file_served(link.target, ignores_capitals) is some(to) and opens(link, files[to]) {
      hops.push(Hop { from: link.from, to, is_click: link.reference.way is :click, link: at })
    }
  }

  Trails.find(files.size, file_served(home, ignores_capitals), hops)
}

// Nothing that a visitor can reach on a server is said to be unreachable on a laptop, or further.
pub proof fn a_laptop_reaches_as_much(site: Site, trail: [Hop], file: Size) {
  require site.trails.leads_to(trail, file)
  claim site.laptop_trails.leads_to(trail, file)
}

// "The way here only works if capitals are ignored" is never said of a way that works on a server.
pub proof fn a_laptop_trail_needs_other_capitals(site: Site, trail: [Hop], file: Size) {
  require file < site.files.size and site.trails.clicks_to(file) is none
  require site.laptop_trails.leads_to(trail, file)
  claim site.home is :other_capitals(_)
    or any hop in trail { site.links[hop.link].target is :other_capitals(_) }

  if site.trails.leads_to(trail, file) { trails.no_trail_is_shorter(site.trails, trail, file) }
}
