import addr
import url
import ./samples { from_file }

fn path_from(file: Str, address: Str) -> Text? {
  :inside(place) = from_file(file, address) else return none
  place.path()
}

test "an address is resolved from the file that contains it" {
  expect path_from("css/main.css", "paper.png") == "css/paper.png"
  expect path_from("css/main.css", "../img/paper.png") == "img/paper.png"
  expect path_from("a/b/c.html", "/d.html") == "d.html"
  expect path_from("a/b/c.html", "..") == "a/"
  expect path_from("a/b/c.html", each("", "#top", "?page=2")) == "a/b/c.html"
}

test "a folder's own name isn't read as an address" {
  expect path_from("50%20/#1?/a.html", "b.html") == "50%20/#1?/b.html"
}

test "an address is tidied as a browser would" {
  expect path_from("a.html", each(" b/c.html\n", "b\\c.html", "b/\nc.html", "b//c.html"))
    == "b/c.html"
  expect path_from("a.html", "b.html?next=/c/../d#e/f") == "b.html"
  expect path_from("a.html", "caf%C3%A9%20menu+1.pdf") == "café menu+1.pdf"
  expect path_from("a.html", "100%-off%2") == "100%-off%2"
  expect from_file("a.html", "b%2fc.html") is :flawed(:escaped_slash)
  expect path_from("a/b.html", "%2e%2E/c:d.html") == "c:d.html"
}

test "an address can't climb out of the folder, even to come back" {
  expect from_file("a/b.html", each("../../c.html", "/../c.html", "../../site/a/b.html"))
    is :flawed(:above_top)
}

test "some addresses only work on the author's computer" {
  address = each(
    "file:///Users/ann/logo.png",
    `C:\site\logo.png`,
    `\\studio\work\logo.png`,
    "http://LOCALHOST:8000/",
    "//ann@127.0.0.1/a",
    "http://[::1]:80",
  )
  expect from_file("a.html", address) is :flawed(:this_computer)
}

test "other sites and schemes are elsewhere" {
  address = each(
    "https://localhost.example/",
    "https://127.example/",
    "//cdn.example/a.js",
    "mailto:ann@localhost",
    "data:image/png;base64,AA==",
    "javascript:void(0)",
    "tel:8000",
    "whatsapp://",
  )
  expect from_file("a.html", address) is :elsewhere
}

test "a web address goes unchecked only if it has its slashes, and a host that others can reach" {
  hosts = [
    ("example.org", true),
    ("example.org.", true),
    ("203.0.113.7", true),
    ("[2001:db8::1]", true),
    ("", false),
    ("LocalHost", false),
    ("localhost.", false),
    ("shop.localhost", false),
    ("127.0.0.1", false),
    ("0.0.0.0", false),
    ("[::1]", false),
  ]
  scheme = each("", "http:", "HTTPS:")
  slashes = each("", "/", "\\", "//", "///", "/\\")
  for (host, is_public) in hosts {
    for user in ["", "ann@"] {
      for ending in ["", "/", ":8000", ":8000/a.html", "?to=//localhost", "#//example.org"] {
        address = "{scheme}{slashes}{user}{host}{ending}"
        is_another_site = is_public and slashes.size >= 2
        expect (address, from_file("a.html", address) is :elsewhere) == (address, is_another_site)
      }
    }
  }
}

// Writes a web address for `host` in each way that makes no difference to who can reach it.
fn expect_network(host: Str, is_private: Bool) {
  verdict: Destination = if is_private { :flawed(:private_network) } else { :elsewhere }
  for start in ["//", "http://", "HTTPS://ann.test@", "https://example.org:pass@"] {
    for written in [copy host, host.upper_ascii(), "{host}."] {
      for ending in ["", ":8000", "/a.local", "?to=//10.0.0.1", "#example.org"] {
        address = "{start}{written}{ending}"
        expect (address, from_file("a.html", address)) == (address, verdict)

        // A base on a public host stands for the folder.
        for link in ["b.html", "/b.html"] {
          expect (address, resolve(base_of("a.html", address), link))
            == (address, if is_private { verdict } else { :inside(Place.of_file("b.html")) })
        }
      }
    }
  }

  expect from_file("a.html", "ftp://{host}/") is :elsewhere
}

table Label | text: Str {
  testing   | "test"
  local     | "local"
  contest   | "contest"
  locale    | "locale"
  nonlocal  | "nonlocal"
  org       | "org"
}

test "a name is private if it's alone or ends in test or local, and only then" (
  first: List<Label>,
  last: Label,
) {
  labels = (first + [last]).map(label => label.text)

  // A browser takes each of these for a dot.
  host = labels.join(each(".", "%2e", "。", "．", "｡"))
  expect_network(host, is_private: first.is_empty() or last is :testing | :local)
}

test "an IPv4 address is private if it's in a private range, and only then" {
  ranges = addr.parse_nets("10.0.0.0/8 172.16.0.0/12 192.168.0.0/16 169.254.0.0/16")
  for first in 0..256 {
    if first == 127 { continue }  // That's localhost.
    for second in 0..256 {
      host = "{first}.{second}.10.1"
      ip = addr.parse(host) else panic("it's valid")
      expect (host, from_file("a.html", "//{host}") is :flawed(:private_network))
        == (host, ranges.any(range => range.contains(ip)))
    }
  }
}

test "a host that has numbers is private only if a browser finds no public address in it" {
  expect_network(each("10.0.0.7", "192.168.001.004", "3232235780", "2024", "3m"), is_private: true)

  // To a browser, 134744072 is 8.8.8.8, and a number that begins with 0 is octal.
  for host in [
    "8.8.8.8", "134744072", "0x8080808", "01002004010", "010.0.0.1", "172.016.0.1", "10.0.0.org",
    "10.0.0.7.example.org",
  ] {
    expect_network(host, is_private: false)
  }
}

test "no IPv6 address is said to be on a private network" {
  host = each("[2001:db8::1]", "[fe80::1]", "[fd00::1]:8000", "[::ffff:10.0.0.7]")
  expect from_file("a.html", "http://{host}/") is :elsewhere
}

expect fragment("a.html?b#c#d ") == "c#d" and fragment("a.html") == ""

test "a file is found by its escaped name, whatever bytes that has" (name: List<u8>) {
  expect percent_decoded(name.percent_encode()) == system.decode_file_name(name)
}

test "any text can be resolved" (file: Str, address: Str) { _ = from_file(file, address) }

test "short paths lead where the url library says" {
  steps = ["a", "B.html", ".", "..", "%2e%2e", "x%20y"]
  for start in ["", "./", "/"] {
    for first in steps {
      for second in steps {
        for ending in ["", "/", "/c.png", "/..", "?q=/..", "#a/b"] {
          // The site is put in /top/ of the host, so that climbing out of it shows.
          address = "{start}{first}/{second}{ending}"
          on_host = if start == "/" { "/top{address}" } else { copy address }
          whole = url.resolve("http://host/top/d/page.html", on_host) else panic("it's valid")
          expected = whole.cut('#').0.cut('?').0.strip_prefix("http://host/top/")?.percent_decode()
          expect path_from("d/page.html", address) == expected
        }
      }
    }
  }
}
