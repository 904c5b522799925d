test "an address is taken apart as a browser reads it" {
  parts = Parts.of(" HTTP:\\\\/ann:pass@[2001:db8::1]:80\n00/a\\b.html?c#d")
  expect parts.scheme == "http" and parts.path == "a/b.html"
  expect parts.web_host() == "2001:db8::1" and parts.authority?.port() == "8000"
  expect parts.authority is some(authority) and authority.has_user and authority.has_extra_slashes
}

test "an address as it's written keeps what a browser would drop or change" {
  parts = Parts.as_written("//a.org\\b:/c ?d")
  expect parts.scheme is none and parts.path == "c ?d"
  expect parts.web_host() == "a.org\\b" and parts.authority?.port() == ""
}

expect fragment("a.html?b#c#d ") == "c#d" and fragment("a.html") == ""

test "a file is found by its escaped name, whatever bytes that has" (name: List<u8>) {
  expect percent_decoded(name.percent_encode()) == system.decode_file_name(name)
}
