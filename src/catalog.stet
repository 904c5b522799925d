// Finds the file that a server would send for an address. Names are compared here and never by the
// disk, so the answer is the same on a laptop that ignores capitals.
import unicode
import unicode/forms
import ./address { Destination, Place }
import ./flaw { Flaw }

// A file is known by its position in the catalog's paths.
pub type Target =
  | exact(Size)
  | other_capitals(Size)
  | missing(Text)  // the path that was looked for
  | flawed(Flaw)
  | elsewhere

// The file that the author meant, even if the link is broken on a server.
pub fn Target.file(self) -> Size? {
  claim every file: Size {
    (result == file) == (self == :exact(file) or self == :other_capitals(file))
  }

  match self {
    :exact(file) | :other_capitals(file) => file
    :missing(_) | :flawed(_) | :elsewhere => none
  }
}

pub type Catalog {
  pub readonly paths: List<Text> = [],
  by_path: Map<Text, Size> = Map(),
  by_loose_path: Map<Text, Size> = Map(),
}
  claim every path in @paths { @by_path.has(path) }
  claim every path in @paths {
    any key, _ in @by_loose_path { utf8_chars(key) == letters(path) }
  }
  claim every path, file in @by_path { file < @paths.size and @paths[file] == path }
  claim every key, file in @by_loose_path {
    file < @paths.size and utf8_chars(key) == letters(@paths[file])
  }

pub fn Catalog.of(paths: [Text]) -> Catalog {
  claim result.paths == paths

  var catalog = Catalog {}
  for path in paths { catalog.add(path) }

  catalog
}

fn Catalog.add(edit self, path: Str) {
  claim @paths == old @paths + [path]

  @by_path[path] = @paths.size
  @by_loose_path[loosely(path)] = @paths.size
  @paths.push(path)
}

// A name as a laptop sees it, which ignores capitals and how accents are encoded.
pub fn loosely(path: Str) -> Text {
  claim utf8_chars(result) == letters(path)

  decomposed = unicode.nfd(path)
  proof forms.form_matches_spec(:nfd, path)
  proof forms.mapping_matches_utf8(:fold, decomposed)
  unicode.fold_simple(decomposed)
}

pub fn are_alike(name: Str, other: Str) -> Bool {
  claim result == (letters(name) == letters(other))

  proof utf8_back(loosely(name), loosely(other))
  loosely(name) == loosely(other)
}

const index_pages = ["index.html", "index.htm", "index.php"]

// The files that a server tries for a place, in order.
fn candidates(place: Place, has_bare_pages: Bool) -> List<Text> {
  claim result == names_for(place, has_bare_pages)

  var path = place.path(), names = List<Text>()
  if not place.name.is_empty() {
    names.push(path)
    if has_bare_pages { names.push("{path}.html") }
    path.push('/')
  }

  for page in index_pages { names.push("{path}{page}") }
  names
}

pub fn Catalog.locate(self, destination: Destination, has_bare_pages: Bool) -> Target {
  claim is_target_of(destination, has_bare_pages, @paths, result)

  match destination {
    :inside(place) => @find(candidates(place, has_bare_pages))
    :miscapitalized(place) => match @find(candidates(place, has_bare_pages)) {
      :exact(file) => :other_capitals(file)
      target => target
    }
    :flawed(flaw) => :flawed(flaw)
    :elsewhere => :elsewhere
  }
}

// Looks for the first of `wanted` that's there, and only then for one with other capitals.
fn Catalog.find(self, wanted: [Text]) -> Target {
  require wanted.size > 0
  claim is_best_match(wanted, @paths, result)

  for name in wanted {
    if @by_path.get(name) is some(file) { return :exact(file) }
  }

  for name in wanted {
    key = loosely(name)
    if @by_loose_path.get(key) is some(file) { return :other_capitals(file) }
    prove every other, _ in @by_loose_path { utf8_chars(other) != letters(name) } by {
      utf8_back(key, other)
    }
  }

  :missing(wanted[0])
}

// What the lookup has to answer in a folder that has `paths`. These call none of the code above.
pub spec fn is_target_of(
  destination: Destination,
  has_bare_pages: Bool,
  paths: [Text],
  target: Target,
) -> Bool {
  match destination {
    :inside(place) => is_best_match(names_for(place, has_bare_pages), paths, target)
    :miscapitalized(place) => is_loose_match(names_for(place, has_bare_pages), paths, target)
    :flawed(flaw) => target == :flawed(flaw)
    :elsewhere => target is :elsewhere
  }
}

// A link is called fine exactly when there's a file of that very name. A match that needs capitals
// to be ignored is neither passed as fine nor taken for a missing file.
spec fn is_best_match(names: [[u8]], paths: [Text], target: Target) -> Bool {
  match target {
    :exact(file) => file < paths.size
      and any at, name in names { name == paths[file] and not has_exactly(paths, names[..at]) }
    :other_capitals(file) => file < paths.size
      and not has_exactly(paths, names)
      and any name in names { letters(name) == letters(paths[file]) }
    :missing(path) => not has_loosely(paths, names) and names.size > 0 and path == names[0]
    :flawed(_) | :elsewhere => false
  }
}

// If the site's own path has the wrong capitals, no link is fine, even to a file of that very name.
spec fn is_loose_match(names: [[u8]], paths: [Text], target: Target) -> Bool {
  match target {
    :other_capitals(file) =>
      is_best_match(names, paths, :exact(file)) or is_best_match(names, paths, target)
    :missing(_) => is_best_match(names, paths, target)
    :exact(_) | :flawed(_) | :elsewhere => false
  }
}

pub spec fn has_exactly(paths: [Text], names: [[u8]]) -> Bool {
  any name in names {
    any path in paths { name == path }
  }
}

pub spec fn has_loosely(paths: [Text], names: [[u8]]) -> Bool {
  any name in names {
    any path in paths { letters(name) == letters(path) }
  }
}

// An address may name a file, unless it ends in a slash. After that comes the name with .html
// added, but only on a host that has bare pages, and then a folder's index page.
pub spec fn names_for(place: Place, has_bare_pages: Bool) -> [[u8]] {
  path = place.spelled()
  if place.name.size == 0 { return index_pages_in(path) }
  files = if has_bare_pages { [path, path + ".html".bytes] } else { [path] }
  files + index_pages_in(path + ['/'])
}

// `folder` is empty or ends in a slash.
spec fn index_pages_in(folder: [u8]) -> [[u8]] {
  [folder + "index.html".bytes, folder + "index.htm".bytes, folder + "index.php".bytes]
}

// A name's characters, decomposed and then case-folded as the Unicode Standard defines those.
pub spec fn letters(name: [u8]) -> [Int] {
  opaque
  forms.apply_mapping(:fold, forms.normalize_spec(:nfd, utf8_chars(name)))
}
