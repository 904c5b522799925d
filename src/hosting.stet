// How the folder will be served.
import addr
import ./address

pub data Hosting {
  live: Live? = none,
  has_bare_pages: Bool = false,  // whether about.html is served at `about` too
}

// The address where the folder will be.
pub data Live {
  written: Text,
  host: Text,
  folders: List<Text>,  // from the top of the host down to the site's folder
}

// What's wrong with the options that say how the folder will be served.
pub table Mistake | message: LogLine {
  not_web         | "--at has to begin with http:// or https://"
  has_part        | "--at can't have a #part"
  has_query       | "--at can't have a query"
  has_user        | "--at can't have a user"
  has_port        | "--at can't have a port"
  no_host         | "--at needs a host after its //, such as bakery.example"
  private_host    | "--at needs a public host, and not localhost or one on a private network"
  bad_path        | "--at can't have a path that has %2F or climbs above the top"
}

pub fn Hosting.read(at: Str?, has_bare_pages: Bool = false) -> Hosting {
  written = at else return Hosting { has_bare_pages }
  Hosting { live: Live.read(written), has_bare_pages }
}

// A browser would put up with more, but a slip here would change the verdict on every link.
fn Live.read(written: Str) -> Live {
  (scheme, some(rest)) = written.cut_text("://") else fail Mistake.not_web
  if scheme.lower_ascii() is not "http" | "https" { fail Mistake.not_web }
  if rest.has('#') { fail Mistake.has_part }
  if rest.has('?') { fail Mistake.has_query }

  (authority, _) = rest.cut('/')
  if authority.has('@') { fail Mistake.has_user }
  if (authority.cut_last(']').1 else authority).has(':') { fail Mistake.has_port }

  host = only_host(authority) else fail Mistake.no_host
  if not address.is_public(host) { fail Mistake.private_host }

  full = address.split_full(written) else panic("it has a host")
  :inside(top) = address.follow([], "{full.path}/") else fail Mistake.bad_path
  Live { written, host, folders: top.folders.filter(name => not name.is_empty()) }
}

// Returns none unless `written` is a host and nothing more. An IPv6 address loses its brackets.
fn only_host(written: Str) -> Str? {
  if written.strip_prefix("[")?.strip_suffix("]") is some(ipv6) {
    return if ipv6.has(':') and addr.parse(ipv6) is not none { ipv6 } else { none }
  }

  if address.host_name(written).split('.').all(label => is_label(label)) { written } else { none }
}

fn is_label(text: Str) -> Bool {
  not text.is_empty()
    and text.bytes.all(c => c is 'a'..='z' | '0'..='9' | '-' | '_' | 0x80..=0xff)
    and not text.chars.any(c => c.is_space() or c.is_unsafe_to_print())
}
