// Reads a site's folder from the disk. No other module reads the site's files.
import io
import ./tokens { Syntax }

pub table Kind | label: Str {
  page         | "page"
  style_sheet  | "style sheet"
  other        | "file"
  // A folder is listed only if it wasn't entered.
  folder       | "folder"
}

pub data Source {
  path: Text,  // from the top of the site, as in img/logo.png
  kind: Kind,
  contents: List<u8> = [],  // only of a page or a style sheet
  why_unread: Text? = none,
}

fn extension_of(path: Str) -> Text { (path.cut_last('.').1 else "").lower_ascii() }

pub fn kind_of(path: Str) -> Kind {
  match extension_of(path) {
    "html" | "htm" | "xhtml" => :page
    "css" => :style_sheet
    else => :other
  }
}

// The rules by which a page is read.
pub fn syntax_of(path: Str) -> Syntax {
  if extension_of(path) == "xhtml" { :xhtml } else { :html }
}

// Such a file's kind isn't :page, since a server may build a picture or a style sheet from it too.
fn is_built_by_server(path: Str) -> Bool {
  extension_of(path) is "php" | "phtml" | "shtml" | "asp" | "aspx" | "jsp" | "cfm"
}

// Whether it's named as a page, even one that a server builds.
pub fn has_page_ending(path: Str) -> Bool { kind_of(path) is :page or is_built_by_server(path) }

// Git's folder is worth knowing about before a handover, but its thousands of files aren't.
fn is_git_folder(path: Str) -> Bool { path == ".git" or path.ends_with("/.git") }

// Returns the files below `top`, sorted by path. It fails only if `top` itself can't be listed.
pub fn read_all(top: Path) -> List<Source> {
  var sources = List<Source>()
  entries = io.walk(top, path => not is_git_folder(path), on_failure: (path, e) => {
    sources.push(Source { path: "{path}/", kind: :folder, why_unread: "{e.reason}" })
  })

  for entry in entries {
    if entry.stat.kind is not :folder {
      sources.push(read_entry(entry))
    } else if is_git_folder(entry.name) {
      sources.push(Source { path: "{entry.name}/", kind: :folder })
    }
  }

  sources.sort_by(source => source.path[..])
  sources
}

fn read_entry(entry: io.WalkEntry) -> Source {
  var source = Source { path: entry.name, kind: kind_of(entry.name) }
  if entry.stat.kind is :link {
    source.why_unread = "it's a symbolic link, which may not survive the handover"
  } else if entry.stat.kind is not :file {
    source.why_unread = "it isn't an ordinary file"
  } else if is_built_by_server(entry.name) {
    source.why_unread = "a server builds it, so its links aren't checked"
  } else if source.kind is :page | :style_sheet {
    source.contents = io.read(entry.path) catch e {
      return Source { ..source, why_unread: "{e.reason}" }
    }
  }

  source
}
