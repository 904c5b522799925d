// Finds the file that a server would send for an address. Names are compared here and never by the
// disk, so the answer is the same on a laptop that ignores capitals.
import unicode
import ./address { Destination, Place }

// A file is known by its position in the catalog's paths.
pub type Target =
  | exact(Size)
  | other_capitals(Size)
  | missing(Text)  // the path that was looked for
  | above_top
  | escaped_slash
  | this_computer
  | elsewhere

// The file that the author meant, even if the link is broken on a server.
pub fn Target.file(self) -> Size? {
  match self {
    :exact(file) | :other_capitals(file) => file
    :missing(_) | :above_top | :escaped_slash | :this_computer | :elsewhere => none
  }
}

pub type Catalog {
  pub readonly paths: List<Text> = [],
  by_path: Map<Text, Size> = Map(),
  by_loose_path: Map<Text, Size> = Map(),
}
  claim every path in @paths { @by_path.has(path) and @by_loose_path.has(loosely(path)) }
  claim every path, file in @by_path { file < @paths.size and @paths[file] == path }
  claim every key, file in @by_loose_path { file < @paths.size and loosely(@paths[file]) == key }

pub fn Catalog.of(paths: [Text]) -> Catalog {
  claim result.paths == paths

  var catalog = Catalog {}
  for path in paths { catalog.add(path) }

  catalog
}

fn Catalog.add(edit self, path: Str) {
  claim @paths == old @paths + [path]

  @by_path[path] = @paths.size
  @by_loose_path[loosely(path)] = @paths.size
  @paths.push(path)
}

// A name as a laptop sees it, which ignores capitals and how accents are encoded.
pub fn loosely(path: Str) -> Text { unicode.fold_simple(unicode.nfd(path)) }

// The files that a server tries for a place, in order.
pub fn candidates(place: Place) -> List<Text> {
  path = place.path()
  if place.name.is_empty() { return ["{path}index.html", "{path}index.htm"] }
  [path, "{path}/index.html", "{path}/index.htm"]
}

pub fn Catalog.locate(self, destination: Destination) -> Target {
  claim if result.file() is some(file) { file < @paths.size }
  claim if destination is :inside(place) { result == @find(candidates(place)) }

  match destination {
    :inside(place) => @find(candidates(place))
    :above_top => :above_top
    :escaped_slash => :escaped_slash
    :this_computer => :this_computer
    :elsewhere => :elsewhere
  }
}

// Looks for the first of `wanted` that's there, and only then for one with other capitals.
fn Catalog.find(self, wanted: [Text]) -> Target {
  require wanted.size > 0

  // A link is called fine exactly when there's a file of that very name.
  claim (result is :exact(_)) == any name in wanted { @paths.has(name) }
  claim if result is :exact(file) { file < @paths.size and wanted.has(@paths[file]) }

  // A match that needs capitals to be ignored is neither passed as fine nor taken for a missing
  // file.
  claim result is :exact(_) | :other_capitals(_) | :missing(_)
  claim if result is :other_capitals(file) {
    file < @paths.size and any name in wanted { loosely(name) == loosely(@paths[file]) }
  }

  claim if result is :missing(_) {
    every name in wanted {
      every path in @paths { loosely(name) != loosely(path) }
    }
  }

  for name in wanted {
    if @by_path.get(name) is some(file) { return :exact(file) }
  }

  for name in wanted {
    if @by_loose_path.get(loosely(name)) is some(file) { return :other_capitals(file) }
  }

  :missing(wanted[0])
}
