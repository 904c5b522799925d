// Takes an address apart. What the parts mean is left to other modules.
import system

pub data Parts {
  scheme: Text?,  // in small letters
  authority: Authority?,
  path: Text,                      // After an authority, it has no first slash.
  is_windows_share: Bool = false,  // as in \\studio\work
}

// What's between the // and the path, as in ann@example.org:8000.
pub data Authority { has_extra_slashes: Bool, has_user: Bool, host_and_port: Text }

// Reads an address as a browser does, and leaves out its query and #part.
pub fn Parts.of(address: Str) -> Parts {
  claim if has_plain_bytes(address) and not address.starts_with("//") {
    result.is_relative() and result.path == address
  }

  claim if not result.is_relative() { has_scheme_or_host(address) }

  written = without_spacing(address)
  var parts = Parts.as_written(without_query(written))
  parts.is_windows_share = written.starts_with(`\\`)
  parts
}

// Unlike `Parts.of`, this takes each space, backslash, ? and # for an ordinary character.
pub fn Parts.as_written(address: Str) -> Parts {
  split = split_scheme(address)
  scheme = split?.0.lower_ascii()
  rest = split?.1 else address
  if not rest.starts_with("//") { return Parts { scheme, authority: none, path: rest } }

  // Browsers pass over any further slashes.
  slashes = rest.skip(0, "/")
  (before_path, path) = rest[slashes..].cut('/')
  (before_at, after_at) = before_path.cut_last('@')
  authority = Authority {
    has_extra_slashes: slashes > 2,
    has_user: after_at is not none,
    host_and_port: after_at else before_at,
  }

  Parts { scheme, authority, path: path else "" }
}

// Whether it has neither a scheme nor a host, so that it's resolved from a base.
pub fn Parts.is_relative(self) -> Bool { @scheme is none and @authority is none }

// An address that begins with // takes the scheme of its page.
pub fn Parts.has_web_scheme(self) -> Bool { (@scheme else "https") is "http" | "https" }

// Returns none unless the address begins with http://, https:// or //.
pub fn Parts.web_host(self) -> Str? {
  if @has_web_scheme() { @authority?.host() } else { none }
}

// An IPv6 address loses its brackets.
pub fn Authority.host(self) -> Str {
  @host_and_port.strip_prefix("[")?.cut(']').0 else @host_and_port.cut(':').0
}

// What follows the host's colon, which may be empty.
pub fn Authority.port(self) -> Str? {
  (@host_and_port.cut_last(']').1 else @host_and_port).cut(':').1
}

// Returns what follows the #, as it's written.
pub fn fragment(address: Str) -> Text { copy (without_spacing(address).cut('#').1 else "") }

// Decodes each %XX. As in a browser, any other % stands for itself.
pub fn percent_decoded(text: Str) -> Text {
  claim if has_plain_bytes(text) { result == text }

  var bytes = List<u8>(), at = 0
  while at < text.size {
    invariant if has_plain_bytes(text) { at <= text.size and bytes == text.bytes[..at] }

    if text[at] == '%' and text.bytes.slice(at, at + 3)?.percent_decode() is some([byte]) {
      bytes.push(byte)
      at += 3
    } else {
      bytes.push(text[at])
      at += 1
    }
  }

  system.decode_file_name(bytes)
}

const spacing = ascii_set_where(c => c <= ' ')
const tabs_and_breaks = ascii_set("\t\n\r")
const scheme_bytes = ascii_set_where(c => c is 'a'..='z' | 'A'..='Z' | '0'..='9' | '+' | '-' | '.')

// Browsers ignore spaces around an address, and tabs and line breaks anywhere in it.
fn without_spacing(address: Str) -> Text {
  claim if has_plain_bytes(address) { result == address }

  trimmed = address.trim_chars(spacing)
  if trimmed.find_in(tabs_and_breaks) is none { return trimmed }  // This saves two copies.
  trimmed.replace("\t", "").replace("\n", "").replace("\r", "")
}

// Drops the #part too. Browsers take a backslash for a slash.
fn without_query(address: Str) -> Text {
  claim if has_plain_bytes(address) { result == address }

  address.cut('#').0.cut('?').0.replace("\\", "/")
}

fn split_scheme(address: Str) -> (Str, Str)? {
  claim if has_plain_bytes(address) { result is none }

  (scheme, rest) = address.cut(':')
  first = try scheme.get(0)
  if not first.is_letter() or scheme.skip(0, scheme_bytes) < scheme.size { return none }
  (scheme, try rest)
}

// Only claims use this. It isn't a spec function, so that they can assume that it returns.
pub fn has_scheme_or_host(address: Str) -> Bool {
  path = without_query(without_spacing(address))
  split_scheme(path) is not none or path.starts_with("//")
}

pub spec fn has_plain_bytes(text: [u8]) -> Bool {
  every byte in text {
    byte is 'a'..='z' | 'A'..='Z' | '0'..='9' | '-' | '_' | '.' | '/'
  }
}
