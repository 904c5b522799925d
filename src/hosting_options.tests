import ./samples { hosted_at }

test "--at is a web address, with or without a path or a last slash" {
  start = each(
    "https://ann.example",
    "HTTP://WWW.Ann.example.",
    "https://[2001:db8::1]",
    "http://8.8.8.8",
    "https://bäcker.example",
  )
  (path, folders) = each(
    ("", ""),
    ("/bakery", "bakery"),
    ("//my%20sites/./old/../bakery", "my sites|bakery"),
    ("/@ann:1", "@ann:1"),
  )
  expect hosted_at(start + path + each("", "/")).live?.folders.join("|") == folders
}

fn refusal(written: Str?, was: [Text] = []) -> Mistake? {
  _ = read(written, was) catch mistake { return mistake }
  none
}

test "an --at that isn't a plain, public web address is refused, with the reason" {
  cases: List<(Str, Mistake)> = [
    ("", :not_web),
    ("bakery.example", :not_web),
    ("//bakery.example", :not_web),
    ("https:/bakery.example", :not_web),
    ("ftp://bakery.example", :not_web),
    ("https://bakery.example/#", :has_part),
    ("https://bakery.example?", :has_query),
    ("https://ann:pass@bakery.example", :has_user),
    ("https://bakery.example:443", :has_port),
    ("https://bakery.example:/", :has_port),
    ("https://[2001:db8::1]:80/", :has_port),
    ("https://", :no_host),
    ("https:///bakery.example", :no_host),
    ("https:///ann@bakery.example:80", :no_host),
    (`https://bakery.example\shop`, :no_host),
    ("https://bakery..example", :no_host),
    ("https://my bakery.example", :no_host),
    ("https://*.example", :no_host),
    ("https://[bakery.example]", :no_host),
    ("http://LocalHost/", :private_host),
    ("http://[::1]/", :private_host),
    ("http://192.168.1.4/", :private_host),
    ("http://annsmac", :private_host),
    ("https://ann.example/../bakery", :bad_path),
    ("https://ann.example/a%2Fb", :bad_path),
  ]
  (written, mistake) = each(cases)
  expect refusal(written) == mistake
}

const page_endings = [
  ".html", ".htm", ".xhtml", ".php", ".phtml", ".shtml", ".asp", ".aspx", ".jsp", ".cfm",
]

const other_endings = ["", ".css", ".2", "-php", ".php5", ".html.d"]

test "--at is refused exactly when its path ends as a page's does" (
  choice: u8,
  capitals: [Bool; 8],
  escapes: [Bool; 8],
) {
  endings = page_endings[..] + other_endings[..]
  ending = endings[Int(choice) % endings.size]
  var name = ""
  for position, letter in ending.bytes {
    byte = if capitals[position] { letter.upper_ascii() } else { letter }
    name.add(if escapes[position] { "%{byte.hex(2)}" } else { "{Char(byte)}" })
  }

  written = "https://ann.example/{each("", "index", "shop/a", "old.html/a")}{name}"
  expect (refusal(written + each("", " ")) is not none) == page_endings.has(ending)
  expect refusal(written + each("/", "/.", "/a/..")) is none
}

expect refusal("https://ann.php") is none

test "any text can be given as --at" (text: Str) {
  _ = refusal(each("", "https://", "https://a.org/") + text)
}

test "--was takes just a host, and not that of --at" {
  live = "https://bakery.example/shop"
  expect refusal(none, ["old.example"]) == :was_alone
  for was in [
    "", "//a.org", "a.org/", "a.org:80", "ann@a.org", "a.org?", "a.org#", "a.org,b.org", "*.a.org",
  ] {
    expect refusal(live, ["old.example", was]) == :was_not_a_host
  }

  expect refusal(live, [each("bakery.example", "WWW.Bakery.example.")]) == :was_is_at
  expect refusal(live, ["old.bakery.example", "old.bakery.example"]) is none
}
