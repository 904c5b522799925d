import ./address { Destination, Place, base_of, resolve }
import ./samples { from_file }
import ./screens { lines_after }

test "some addresses only work on the author's computer" {
  address = each(
    "file:///Users/ann/logo.png",
    `C:\site\logo.png`,
    `\\studio\work\logo.png`,
    "http://LOCALHOST:8000/",
    "//ann@127.0.0.1/a",
    "http://[::1]:80",
  )
  expect from_file("a.html", address) is :flawed(:this_computer)
}

test "the author's computer isn't known behind an escape or a wide dot" {
  host = each("127。0。0。1:8000", "127%2e0.0.1", "app%2elocalhost")
  expect from_file("a.html", "http://{host}/") is :elsewhere
  expect from_file("a.html", "http://%6cocalhost/") is :flawed(:private_network)
}

test "a web address goes unchecked only if it has its slashes, and a host that others can reach" {
  hosts = [
    ("example.org", true),
    ("example.org.", true),
    ("203.0.113.7", true),
    ("[2001:db8::1]", true),
    ("", false),
    ("LocalHost", false),
    ("localhost.", false),
    ("shop.localhost", false),
    ("127.0.0.1", false),
    ("0.0.0.0", false),
    ("[::1]", false),
  ]
  scheme = each("", "http:", "HTTPS:")
  slashes = each("", "/", "\\", "//", "///", "/\\")
  for (host, is_public) in hosts {
    for user in ["", "ann@"] {
      for ending in ["", "/", ":8000", ":8000/a.html", "?to=//localhost", "#//example.org"] {
        address = "{scheme}{slashes}{user}{host}{ending}"
        is_another_site = is_public and slashes.size >= 2
        expect (address, from_file("a.html", address) is :elsewhere) == (address, is_another_site)
      }
    }
  }
}

// Writes a web address for `host` in each way that makes no difference to who can reach it.
fn expect_network(host: Str, is_private: Bool) {
  verdict: Destination = if is_private { :flawed(:private_network) } else { :elsewhere }
  for start in ["//", "http://", "HTTPS://ann.test@", "https://example.org:pass@"] {
    for written in [copy host, host.upper_ascii(), "{host}."] {
      for ending in ["", ":8000", "/a.local", "?to=//10.0.0.1", "#example.org"] {
        address = "{start}{written}{ending}"
        expect (address, from_file("a.html", address)) == (address, verdict)

        // A base on a public host stands for the folder.
        for link in ["b.html", "/b.html"] {
          expect (address, resolve(base_of("a.html", address), link))
            == (address, if is_private { verdict } else { :inside(Place.of_file("b.html")) })
        }
      }
    }
  }

  expect from_file("a.html", "ftp://{host}/") is :elsewhere
}

table Label | text: Str {
  testing   | "test"
  local     | "local"
  contest   | "contest"
  locale    | "locale"
  nonlocal  | "nonlocal"
  org       | "org"
}

test "a name is private if it's alone or ends in test or local, and only then" (
  first: List<Label>,
  last: Label,
) {
  labels = (first + [last]).map(label => label.text)

  // A browser takes each of these for a dot.
  host = labels.join(each(".", "%2e", "。", "．", "｡"))
  expect_network(host, is_private: first.is_empty() or last is :testing | :local)
}

test "an IPv4 address is private if it's in a private range, and only then" {
  ranges = addr.parse_nets("10.0.0.0/8 172.16.0.0/12 192.168.0.0/16 169.254.0.0/16")
  for first in 0..256 {
    if first == 127 { continue }  // That's localhost.
    for second in 0..256 {
      host = "{first}.{second}.10.1"
      ip = addr.parse(host) else panic("it's valid")
      expect (host, from_file("a.html", "//{host}") is :flawed(:private_network))
        == (host, ranges.any(range => range.contains(ip)))
    }
  }
}

test "a host that has numbers is private only if a browser finds no public address in it" {
  expect_network(each("10.0.0.7", "192.168.001.004", "3232235780", "2024", "3m"), is_private: true)

  // To a browser, 134744072 is 8.8.8.8, and a number that begins with 0 is octal.
  for host in [
    "8.8.8.8", "134744072", "0x8080808", "01002004010", "010.0.0.1", "172.016.0.1", "10.0.0.org",
    "10.0.0.7.example.org",
  ] {
    expect_network(host, is_private: false)
  }
}

test "no IPv6 address is said to be on a private network" {
  host = each("[2001:db8::1]", "[fe80::1]", "[fd00::1]:8000", "[::ffff:10.0.0.7]")
  expect from_file("a.html", "http://{host}/") is :elsewhere
}

test "an address on a private network is under Missing, with its reason" {
  address = each(
    "http://anns-macbook.local:8000/",
    "HTTPS://Shop.TEST./a.html",
    "http://annsmac/",
    "//img/logo.png",
    "http://192.168.1.4:8080/a.png",
    "http://10.0.0.7/",
    "http://169.254.3.3/",
    "http://172.16.0.1/",
    "http://172.31.255.1/",
  )
  sources = samples.sources([("index.html", `<a href="` + address + `">`), ("img/logo.png", "")])
  expect lines_after(sources, "2").has("Line 1: {address} → only works on a private network")
}

test "an address that only looks private is no problem" {
  address = each(
    "http://172.15.0.1/",
    "http://172.32.0.1/",
    "https://10.example.org/",
    "https://test.example.org/a.local",
    "https://shop.contest/",
    "https://[2001:db8::1]/",
    "whatsapp://send?text=hi",
    "mailto:ann@shop.test",
  )
  sources = samples.sources([("index.html", `<a href="` + address + `">`)])
  expect lines_after(sources, "").has("No problems.")
  expect lines_after(sources, "\r").has("Line 1: {address} → outside the site, not checked")
}
