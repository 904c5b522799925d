// How the folder will be served, and where an address leads when it's served that way.
import url
import ./address { Destination, Place }
import ./address_parts { Parts, has_scheme_or_host, percent_decoded }
import ./catalog { are_alike, letters, loosely }
import ./host { host_name }

pub data Hosting {
  live: Live? = none,
  has_bare_pages: Bool = false,  // whether about.html is served at `about` too
}

// The address where the folder will be.
pub data Live {
  written: Text,
  host: Text,                  // as host_key gives it
  folders: List<Text>,         // from the top of the host down to the site's folder
  old_hosts: List<Text> = [],  // the keys of those that will be shut down
}

// Where a file's addresses are resolved from. Its place is from the top of the host.
pub fn Hosting.base_of(self, path: Str, base_href: Str?) -> Destination {
  claim if @live is none { result == address.base_of(path, base_href) }
  claim if base_href is none {
    result is :inside(place) and place.folders + [place.name] == @top() + path.parts('/')
  }

  claim result is not :elsewhere

  live = @live else return address.base_of(path, base_href)
  if base_href is some(written) and live.is_another_hosts(written) { return :flawed(:other_base) }
  address.base_of(path, base_href, live.folders)
}

// Resolves an address from what `base_of` gave. The result's place is from the top of the folder.
pub fn Hosting.resolve(self, base: Destination, written: Str) -> Destination {
  claim if address.resolve(base, written) is :inside(place) { @serves(place, result) }
  claim if @live is none { result == address.resolve(base, written) }

  // A full address on the site's host leads where its path would, unless that's to a neighbor.
  claim if @live is some(live)
      and address.resolve(base, written) is :elsewhere
      and live.is_host_of(Parts.of(written))
      and not live.old_hosts.has(live.host)
      and address.follow([], Parts.of(written).path) is :inside(place) {
    @serves(place, if result is :elsewhere { :flawed(:leaves_folder) } else { result })
  }

  // An address that ends in a slash still names a folder.
  claim if address.is_plain(written) and written.ends_with("/") and result is :inside(place) {
    place.name.size == 0
  }

  // Only an address that names a scheme or a host can go unchecked.
  claim if result is :elsewhere and base is not :elsewhere { has_scheme_or_host(written) }

  // No option clears a flaw, such as being on a private network, and an old host is always one.
  claim if address.resolve(base, written) is :flawed(_) { result is :flawed(_) }
  claim if @live is some(live)
      and Parts.of(written).web_host() is some(host)
      and live.old_hosts.has(host_key(host)) {
    result is :flawed(:old_host)
  }

  on_host = address.resolve(base, written)
  live = @live else return on_host
  if on_host is :inside(place) { return live.in_folder(place) }

  parts = Parts.of(written)
  host = parts.web_host() else return on_host
  if live.old_hosts.has(host_key(host)) { return :flawed(:old_host) }
  if on_host is :elsewhere and live.is_host_of(parts) { live.follow(parts.path) } else { on_host }
}

// A file's path from the top of the host.
pub fn Live.path_of(self, file: Str) -> Text {
  "/" + Place { folders: @folders, name: file }.path()
}

// A private host doesn't count, since it has a flaw of its own.
fn Live.is_another_hosts(self, written: Str) -> Bool {
  parts = Parts.of(written)
  parts.authority is not none
    and address.resolve_full(parts) is :elsewhere
    and not @is_host_of(parts)
}

fn Live.is_host_of(self, parts: Parts) -> Bool {
  host = parts.web_host() else return false
  port = parts.authority?.port() else ""
  has_usual_port = port.is_empty() or port.parse_digits(10) is some(80 | 443)
  has_usual_port and host_key(host) == @host
}

// Hosts match if their keys are equal.
pub fn host_key(host: Str) -> Text { copy loosely(host_name(host)).trim_prefix("www.") }

// Follows the path of a full address on the site's host.
fn Live.follow(self, path: Str) -> Destination {
  destination = match address.follow([], path) {
    :inside(place) => @in_folder(place)
    flawed => if @is_neighbors(path) { return :elsewhere } else { flawed }
  }

  if destination is :flawed(:leaves_folder) { :elsewhere } else { destination }
}

// Whether a browser takes `path` outside the site's folder. It stops at the top of the host, and
// takes %2F for part of a name. Neither is this site's fault if the address is a neighbor's.
fn Live.is_neighbors(self, path: Str) -> Bool {
  names = url.remove_dot_segments("/{path}").split('/').map(step => percent_decoded(step))
  @in_folder(Place { folders: names, name: "" }) is :flawed(:leaves_folder)
}

// Takes a place from the top of the host, and gives it from the top of the site's folder.
fn Live.in_folder(self, place: Place) -> Destination {
  claim is_seen_from(@folders, place, result)

  names = place.folders.filter(name => not name.is_empty()) + [place.name]
  depth = @folders.size
  if names.size < depth { return :flawed(:leaves_folder) }

  // The folder's own address needs no last slash.
  below = if names.size == depth {
    Place { folders: [], name: "" }
  } else {
    Place { folders: names[depth..names.size - 1], name: place.name }
  }

  if names[..depth] == @folders { return :inside(below) }
  for at, folder in @folders {
    if not are_alike(names[at], folder) { return :flawed(:leaves_folder) }
  }

  :miscapitalized(below)
}

// No <base> gets an address passed as outside the site, unless that has a scheme or a host.
pub proof fn no_base_hides_an_address(hosting: Hosting, path: Str, base_href: Str?, written: Str) {
  claim if hosting.resolve(hosting.base_of(path, base_href), written) is :elsewhere {
    has_scheme_or_host(written) and not address.is_plain(written)
  }
}

// The folders that the host puts before each file's path.
pub spec fn Hosting.top(self) -> [Text] {
  if @live is some(live) { live.folders } else { [] }
}

// Whether `destination` is what the site has at a place on the host.
pub spec fn Hosting.serves(self, place: Place, destination: Destination) -> Bool {
  if @live is none {
    destination == :inside(place)
  } else {
    is_seen_from(@top(), place, destination)
  }
}

// A place is in the site exactly when its whole names begin with `top`. One that does so only with
// capitals ignored is neither passed as inside nor said to leave.
spec fn is_seen_from(top: [Text], place: Place, destination: Destination) -> Bool {
  names = place.folders.filter(name => name.size > 0) + [place.name]
  is_alike = names.size >= top.size
    and every at, name in top { letters(names[at]) == letters(name) }
  match destination {
    :inside(below) | :miscapitalized(below) => is_alike
      and (destination is :inside(_)) == (names[..top.size] == top)
      and if names.size == top.size {
        below.folders.size == 0 and below.name.size == 0
      } else {
        below.folders + [below.name] == names[top.size..]
      }
    :flawed(flaw) => flaw is :leaves_folder and not is_alike
    :elsewhere => false
  }
}
