// A site's files and the links between them. Each is known by its position in the Site's list.
import extra/mime
import ./address
import ./catalog { Catalog, Target }
import ./folder { Kind, Source }
import ./page { Page }
import ./reference { Reference }
import ./style_sheet

pub data Link { from: Size, reference: Reference, target: Target, lacks_anchor: Bool }

pub data File {
  path: Text,
  kind: Kind,
  why_unread: Text?,
  links_out: List<Size> = [],
  links_in: List<Size> = [],  // from other files, including links with the wrong capitals
}

pub type Site { pub readonly files: List<File>, pub readonly links: List<Link> }

pub fn Site.of(sources: [Source]) -> Site {
  names = Catalog.of(sources.map(source => copy source.path))
  links = find_links(sources, names)
  Site { files: list_files(sources, links), links }
}

// A style sheet is scanned as a page that has only references.
fn scan(source: Source) -> Page {
  match source.kind {
    :page => page.scan(mime.decode_web_page_lossy(source.contents, "text/html"))
    :style_sheet => {
      css = mime.decode_web_page_lossy(source.contents, "text/css")
      Page { references: style_sheet.references(css) }
    }
    :other | :folder => Page {}
  }
}

fn find_links(sources: [Source], names: Catalog) -> List<Link> {
  scanned = sources.map(source => scan(source))
  var links = List<Link>()
  for from, source in sources {
    base = address.base_of(source.path, scanned[from].base)
    for reference in scanned[from].references {
      target = names.locate(address.resolve(base, reference.address))
      lacks_anchor = target.file() is some(to)
        and has_known_anchors(sources[to])
        and not scanned[to].has_anchor(address.fragment(reference.address))
      links.push(Link { from, reference, target, lacks_anchor })
    }
  }

  links
}

// In another kind of file, a # can mean anything, as in menu.pdf#page=2.
fn has_known_anchors(source: Source) -> Bool { source.kind is :page and source.why_unread is none }

fn list_files(sources: [Source], links: [Link]) -> List<File> {
  var files = sources.map(source => File {
    path: source.path,
    kind: source.kind,
    why_unread: source.why_unread,
  })

  for at, link in links {
    files[link.from].links_out.push(at)
    if link.target.file() is some(to) and to != link.from { files[to].links_in.push(at) }
  }

  files
}
