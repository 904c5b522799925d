// A site's files and the links between them. Each is known by its position in the Site's list.
import extra/mime
import ./address
import ./catalog { Catalog, Target }
import ./folder { Kind, Source }
import ./page { Page }
import ./reference { Reference }
import ./style_sheet
import ./trails { Hop, Trails }

pub data Link { from: Size, reference: Reference, target: Target, lacks_anchor: Bool }

pub data File {
  path: Text,
  kind: Kind,
  why_unread: Text?,
  links_out: List<Size> = [],
  links_in: List<Size> = [],  // from other files, including links with the wrong capitals
}

pub type Site {
  pub readonly files: List<File>,
  pub readonly links: List<Link>,
  pub readonly home: Target,
  pub readonly trails: Trails,
  // The trails on a computer that ignores capitals.
  pub readonly laptop_trails: Trails,
}
  claim lists_links_out(@files, @links)
  claim @trails.file_count() == @files.size
  claim @trails.home == if @home is :exact(file) { some(file) } else { none }
  claim are_working_links(@trails.hops, @files, @links)

// Each file has all of its own links, and no others.
spec fn lists_links_out(files: [File], links: [Link]) -> Bool {
  (every at, link in links {
    link.from < files.size and files[link.from].links_out.has(at)
  })
    and every number, file in files {
      every at in file.links_out { at < links.size and links[at].from == number }
    }
}

// Trails are made of all the links that work on a server, and of nothing else.
spec fn are_working_links(hops: [Hop], files: [File], links: [Link]) -> Bool {
  (every hop in hops { is_working_link(hop, files, links) }) and every at, link in links {
    if link.target is :exact(to) and to < files.size and opens(link, files[to]) {
      any hop in hops { hop.link == at }
    }
  }
}

spec fn is_working_link(hop: Hop, files: [File], links: [Link]) -> Bool {
  link = links.get(hop.link) else return false
  link.from == hop.from
    and link.target == :exact(hop.to)
    and hop.is_click == (link.reference.way is :click)
    and files.get(hop.to) is some(file)
    and opens(link, file)
}

// `home` is the home page's address from the top of the folder.
pub fn Site.of(sources: [Source], home: Str = "/") -> Site {
  names = Catalog.of(sources.map(source => copy source.path))
  links = find_links(sources, names)
  files = list_files(sources, links)
  home_target = names.locate(address.resolve(address.base_of("", none), home))
  trails = find_trails(files, links, home_target, ignores_capitals: false)
  laptop_trails = find_trails(files, links, home_target, ignores_capitals: true)
  Site { files, links, home: home_target, trails, laptop_trails }
}

pub fn Site.find(self, path: Str) -> Size? { @files.find_where(file => file.path == path) }

// A style sheet is scanned as a page that has only references.
fn scan(source: Source) -> Page {
  match source.kind {
    :page => page.scan(mime.decode_web_page_lossy(source.contents, "text/html"))
    :style_sheet => {
      css = mime.decode_web_page_lossy(source.contents, "text/css")
      Page { references: style_sheet.references(css) }
    }
    :other | :folder => Page {}
  }
}

fn find_links(sources: [Source], names: Catalog) -> List<Link> {
  scanned = sources.map(source => scan(source))
  var links = List<Link>()
  for from, source in sources {
    base = address.base_of(source.path, scanned[from].base)
    for reference in scanned[from].references {
      target = names.locate(address.resolve(base, reference.address))
      lacks_anchor = target.file() is some(to)
        and has_known_anchors(sources[to])
        and not scanned[to].has_anchor(address.fragment(reference.address))
      links.push(Link { from, reference, target, lacks_anchor })
    }
  }

  links
}

// In another kind of file, a # can mean anything, as in menu.pdf#page=2.
fn has_known_anchors(source: Source) -> Bool { source.kind is :page and source.why_unread is none }

fn list_files(sources: [Source], links: [Link]) -> List<File> {
  claim lists_links_out(result, links)

  var files = sources.map(source => File {
    path: source.path,
    kind: source.kind,
    why_unread: source.why_unread,
  })

  for at, link in links {
    files[link.from].links_out.push(at)
    if link.target.file() is some(to) and to != link.from { files[to].links_in.push(at) }
  }

  files
}

// A visitor doesn't get to a page that's only named as a resource, as by <link rel=canonical>.
fn opens(link: Link, file: File) -> Bool {
  claim result == not (link.reference.way is :resource and file.kind is :page)

  match link.reference.way {
    :click | :automatic => true
    :resource => file.kind is not :page
  }
}

fn file_served(target: Target, ignores_capitals: Bool) -> Size? {
  if target is :other_capitals(_) and not ignores_capitals { none } else { target.file() }
}

fn find_trails(files: [File], links: [Link], home: Target, ignores_capitals: Bool) -> Trails {
  claim result.file_count() == files.size and result.home == file_served(home, ignores_capitals)
  claim if not ignores_capitals { are_working_links(result.hops, files, links) }

  var hops = List<Hop>()
  for at, link in links {
    if file_served(link.target, ignores_capitals) is some(to) and opens(link, files[to]) {
      hops.push(Hop { from: link.from, to, is_click: link.reference.way is :click, link: at })
    }
  }

  Trails.find(files.size, file_served(home, ignores_capitals), hops)
}
