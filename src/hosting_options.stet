// Checks the options that say how the folder will be served: --at, --was and --bare-pages.
import addr
import ./address
import ./address_parts { Parts }
import ./folder { has_page_ending }
import ./host { host_name, is_public }
import ./hosting { Hosting, Live, host_key }

// What's wrong with the options.
pub table Mistake | message: LogLine {
  not_web         | "--at has to begin with http:// or https://"
  has_part        | "--at can't have a #part"
  has_query       | "--at can't have a query"
  has_user        | "--at can't have a user"
  has_port        | "--at can't have a port"
  no_host         | "--at needs a host after its //, such as bakery.example"
  private_host    | "--at needs a public host, and not localhost or one on a private network"
  bad_path        | "--at can't have a path that has %2F or climbs above the top"
  names_a_page    | "--at needs the folder's address, not a page's"
  was_alone       | "--was needs --at"
  was_not_a_host  | "--was takes just a host, such as old.example, with no scheme, port or path"
  was_is_at       | "--was can't name the host of --at, even with or without www."
}

pub fn read(at: Str?, was: [Text] = [], has_bare_pages: Bool = false) -> Hosting {
  written = at else {
    if not was.is_empty() { fail Mistake.was_alone }
    return Hosting { has_bare_pages }
  }

  var live = read_at(written)
  for old_host in was {
    key = host_key(only_host(old_host) else fail Mistake.was_not_a_host)
    if key == live.host { fail Mistake.was_is_at }
    live.old_hosts.push(key)
  }

  Hosting { live, has_bare_pages }
}

// A browser would put up with more, but a slip here would change the verdict on every link.
fn read_at(written: Str) -> Live {
  parts = Parts.as_written(written)
  authority = parts.authority else fail Mistake.not_web
  if parts.scheme is not some("http" | "https") { fail Mistake.not_web }
  if written.has('#') { fail Mistake.has_part }
  if written.has('?') { fail Mistake.has_query }
  if authority.has_extra_slashes { fail Mistake.no_host }
  if authority.has_user { fail Mistake.has_user }
  if authority.port() is not none { fail Mistake.has_port }

  host = only_host(authority.host_and_port) else fail Mistake.no_host
  if not is_public(host) { fail Mistake.private_host }

  // The path is read as a link's is, since links will be matched with it.
  :inside(top) = address.follow([], Parts.of(written).path) else fail Mistake.bad_path
  if has_page_ending(top.name) { fail Mistake.names_a_page }

  folders = (top.folders + [top.name]).filter(name => not name.is_empty())
  Live { written, host: host_key(host), folders }
}

// Returns none unless `written` is a host and nothing more. An IPv6 address loses its brackets.
fn only_host(written: Str) -> Str? {
  if written.strip_prefix("[")?.strip_suffix("]") is some(ipv6) {
    return if ipv6.has(':') and addr.parse(ipv6) is not none { ipv6 } else { none }
  }

  if host_name(written).split('.').all(label => is_label(label)) { written } else { none }
}

fn is_label(text: Str) -> Bool {
  not text.is_empty()
    and text.bytes.all(c => c is 'a'..='z' | '0'..='9' | '-' | '_' | 0x80..=0xff)
    and not text.chars.any(c => c.is_space() or c.is_unsafe_to_print())
}
