// Works out where an address leads, as a browser would if the folder were the top of a website. If
// it's known where the folder will be, the hosting module takes it from there.
import ./address_parts { Parts, has_plain_bytes, has_scheme_or_host, percent_decoded }
import ./flaw { Flaw }
import ./host { is_loopback, is_private }

// A place in the folder, which may or may not exist. `name` is empty if the address ends in a
// slash.
pub data Place { folders: List<Text>, name: Text }

pub type Destination =
  | inside(Place)
  | miscapitalized(Place)  // inside, but only if the capitals of the site's own path are ignored
  | flawed(Flaw)
  | elsewhere  // another site, a mail address and so on

pub fn Place.of_file(path: Str) -> Place {
  claim result.folders + [result.name] == path.parts('/')

  (folders, some(name)) = path.cut_last('/') else return Place { folders: [], name: path }
  proof parts_join(folders, '/', name)
  Place { folders: folders.split('/').map(each => copy each), name }
}

// A place's path. Servers take a//b for a/b, so an empty name is left out.
pub spec fn Place.spelled(self) -> [u8] {
  @folders.flat_map(folder => if folder.size == 0 { [] } else { folder.bytes + ['/'] })
    + @name.bytes
}

pub fn Place.path(self) -> Text {
  claim result.bytes == @spelled()

  var path = ""
  for folder in @folders {
    if not folder.is_empty() { path.add("{folder}/") }
  }

  path + @name
}

// Where a file's addresses are resolved from: the file itself, unless it has a <base href>. `top`
// has the folders that the host puts before `path`.
pub fn base_of(path: Str, base_href: Str?, top: [Text] = []) -> Destination {
  claim if base_href is none {
    result is :inside(place) and place.folders + [place.name] == top + path.parts('/')
  }

  // No base can stop a page's relative addresses from being checked.
  claim result is not :elsewhere

  own = Place.of_file(path)
  file = Destination.inside(Place { folders: top + own.folders, name: own.name })
  written = base_href else return file
  base = resolve(file, written)
  if base is not :elsewhere { return base }

  // Another host is taken for the one that will serve this folder, or no link would be checked.
  parts = Parts.of(written)
  if parts.authority is none { file } else { follow([], parts.path) }
}

// The base of an address that no file contains, such as the home page's.
pub const top_folder = Destination.inside(Place { folders: [], name: "" })

// Resolves `address` from `base`, which is that of the file that contains it.
pub fn resolve(base: Destination, address: Str) -> Destination {
  claim if is_plain(address) and address[0] != '/' and base is :inside(place) {
    is_end_of_walk(place.folders, address.parts('/'), result)
  }

  // No base moves the top of the site, unless it's on another host.
  claim if is_plain(address)
      and address[0] == '/'
      and not is_on_another_host(base)
      and base is not :elsewhere {
    is_end_of_walk([], address.bytes[1..].parts('/'), result)
  }

  // A base that's known not to be on the site's host spoils an address, even one from the top.
  claim if is_plain(address) and is_on_another_host(base) { result == base }

  // An address that ends in a slash names a folder, and never a file.
  claim if is_plain(address) and address.ends_with("/") and result is :inside(place) {
    place.name.size == 0
  }

  claim if result is :elsewhere and base is not :elsewhere { has_scheme_or_host(address) }

  parts = Parts.of(address)
  if not parts.is_relative() { return resolve_full(parts) }
  if base is :elsewhere or (base is :flawed(why) and why.puts_base_on_another_host()) {
    return base
  }

  if parts.path.strip_prefix("/") is some(from_top) { return follow([], from_top) }
  :inside(place) = base else return base
  if parts.path.is_empty() { return base }
  follow(place.folders, parts.path)
}

// An address that has a scheme or a host needs no base. It's flawed, or else it's elsewhere.
pub fn resolve_full(parts: Parts) -> Destination {
  scheme = parts.scheme else ""
  host = parts.authority?.host() else ""
  is_windows_path = scheme.size == 1 or parts.is_windows_share
  if is_windows_path or scheme == "file" or is_loopback(host) { return :flawed(:this_computer) }
  if parts.has_web_scheme() {
    if host.is_empty() { return :flawed(:no_host) }
    if is_private(host) { return :flawed(:private_network) }
  }

  // A browser takes the host of example.org:8000 for a scheme, as it does the tel of tel:8000.
  has_port = parts.authority is none and parts.path.cut('/').0.parse_digits(10) is not none
  if has_port and (scheme == "localhost" or scheme.has('.')) { return :flawed(:no_host) }
  :elsewhere
}

// Follows a relative path from the folder `start`.
pub fn follow(start: [Text], path: Str) -> Destination {
  claim if has_plain_bytes(path) { is_end_of_walk(start, path.parts('/'), result) }
  claim result is not :elsewhere

  walk(start, path.split('/').map(step => percent_decoded(step)))
}

fn walk(start: [Text], steps: [Text]) -> Destination {
  require steps.size > 0
  claim if every step in steps { not step.bytes.has('/') } { is_end_of_walk(start, steps, result) }
  claim result is not :elsewhere

  var folders = copy start, name = ""
  for at, step in steps {
    invariant if at == steps.size and is_name(steps[at - 1]) {
      name == steps[at - 1] and folder_after(start, steps[..at - 1]) == some(folders)
    } else {
      name.size == 0 and folder_after(start, steps[..at]) == some(folders)
    }

    if step.has('/') { return :flawed(:escaped_slash) }
    if step == ".." {
      _ = folders.pop() else {
        proof stays_above_top(start, steps, at + 1)
        return :flawed(:above_top)
      }
    } else if step != "." {
      if at == steps.size - 1 { name = step } else { folders.push(step) }
    }
  }

  :inside(Place { folders, name })
}

// The claims' own word for this, so that a slip in Flaw can't change them too.
spec fn is_on_another_host(base: Destination) -> Bool {
  base is :flawed(:this_computer | :private_network | :other_base)
}

// An address such as ../img/Logo-2.png or /menu/, with no host, escape, query or #part.
pub spec fn is_plain(address: [u8]) -> Bool {
  address.size > 0 and has_plain_bytes(address) and not address.starts_with("//")
}

// Whether `steps` lead from the folder `start` to `destination`. A last step that's a name is the
// file's.
pub spec fn is_end_of_walk(start: [[u8]], steps: [[u8]], destination: Destination) -> Bool {
  last = steps.last() else return false
  match folder_after(start, if is_name(last) { steps[..steps.size - 1] } else { steps }) {
    some(folders) => destination is :inside(place)
      and place.folders == folders
      and place.name == if is_name(last) { last } else { [] }
    none => destination is :flawed(:above_top)
  }
}

// Returns none if the steps climb out of the top folder.
spec fn folder_after(start: [[u8]], steps: [[u8]]) -> [[u8]]? {
  step = steps.last() else return start
  folders = try folder_after(start, steps[..steps.size - 1])
  if step == "." { return folders }
  if step != ".." { return folders + [step] }
  if folders.size == 0 { none } else { folders[..folders.size - 1] }
}

spec fn is_name(step: [u8]) -> Bool { step != "." and step != ".." }

proof fn stays_above_top(start: [[u8]], steps: [[u8]], done: Size) {
  claim if done <= steps.size and folder_after(start, steps[..done]) is none {
    folder_after(start, steps) is none
  }

  if done < steps.size { stays_above_top(start, steps[..steps.size - 1], done) }
}
