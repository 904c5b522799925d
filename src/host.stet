// Judges by its spelling whether a host is the author's computer, on a private network or public.
import addr
import ./address_parts { percent_decoded }

pub fn is_public(host: Str) -> Bool { not is_loopback(host) and not is_private(host) }

// A browser takes an escaped dot or a wide one for a dot. A last dot makes no difference.
pub fn host_name(written: Str) -> Text {
  dotted = percent_decoded(written).replace("。", ".").replace("．", ".").replace("｡", ".")
  dotted.trim_suffix(".").lower_ascii()
}

// Unlike `is_private`, this doesn't go by `host_name`, so it sees through no escape or wide dot.
// Then 127%2e0.0.1 and app。localhost pass as public, and %6cocalhost counts as private, since it
// has no dot. A browser takes all three for this computer. README.md lists that as a limit.
pub fn is_loopback(written: Str) -> Bool {
  host = written.trim_suffix(".").lower_ascii()
  host is "localhost" | "0.0.0.0" | "::1"
    or host.ends_with(".localhost")
    or (host.starts_with("127.") and host.bytes.all(c => c.is_digit() or c == '.'))
}

pub fn is_private(written: Str) -> Bool {
  is_ipv6 = written.has(':')
  if is_ipv6 { return false }

  host = host_name(written)
  labels = host.split('.').list()
  match labels {
    [name] => not is_public_number(name)
    [first, second, _, _] if labels.all(label => label.parse_digits(10) is not none) =>
      is_private_range(first, second)
    else => host.ends_with(".test") or host.ends_with(".local")
  }
}

// Takes an IPv4 address's first two numbers as text, since to a browser 010 is 8.
fn is_private_range(first: Str, second: Str) -> Bool {
  first == "10"
    or (first, second) is ("192", "168") | ("169", "254")
    or (first == "172" and second.size == 2 and "16" <= second <= "31")
}

// A browser takes a lone number for an IPv4 address, so 134744072 is 8.8.8.8.
fn is_public_number(host: Str) -> Bool {
  radix = if host.starts_with("0x") { 16 } else if host.starts_with("0") { 8 } else { 10 }
  host.trim_prefix("0x").parse_digits(radix) is some(number)
    and u32.of(number) is some(bits)
    and addr.Addr.v4(bits).scope() is :public
}
