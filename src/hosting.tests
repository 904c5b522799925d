import ./samples
import ./site { Site }
import ./wording

// What's said of each link.
fn outcomes(files: [(Str, Str)], hosting: Hosting) -> List<Text> {
  built = Site.of(samples.sources(files), hosting: hosting)
  built.links.map(link => wording.outcome(built, link))
}

test "bare pages are found only if the host has them" {
  (address, with_bare_pages, without) = each(
    ("about#team", "about.html", "missing: about"),
    ("about#nope", "no #nope in about.html", "missing: about"),
    ("/About", "capitals differ from about.html", "missing: About"),
    ("about/", "missing: about/index.html", "missing: about/index.html"),
    ("docs", "docs.html", "docs/index.html"),
    ("docs/", "docs/index.html", "docs/index.html"),
    ("news", "news/index.html", "news/index.html"),
    ("notes", "notes", "notes"),
  )
  page = "<a href='{address}'>"
  files: List<(Str, Str)> = [
    ("index.html", page),
    ("about.html", `<p id="team">`),
    ("docs.html", ""),
    ("docs/index.html", ""),
    ("news/index.html", ""),
    ("notes", ""),
    ("notes.html", ""),
  ]
  expect outcomes(files, Hosting { has_bare_pages: true }) == [with_bare_pages]
  expect outcomes(files, Hosting {}) == [without]
}

test "the home page may be a bare page" {
  sources = samples.sources([("start.html", "")])
  expect Site.of(sources, "start", Hosting { has_bare_pages: true }).home == :exact(0)
}

fn at(written: Str) -> Hosting {
  Hosting.read(written) catch _ { panic("it's valid") }
}

test "--at is a web address, with or without a path or a last slash" {
  start = each(
    "https://ann.example",
    "HTTP://WWW.Ann.example.",
    "https://[2001:db8::1]",
    "http://8.8.8.8",
    "https://bäcker.example",
  )
  (path, folders) = each(
    ("", ""),
    ("/bakery", "bakery"),
    ("//my%20sites/./old/../bakery", "my sites|bakery"),
    ("/@ann:1", "@ann:1"),
  )
  expect at(start + path + each("", "/")).live?.folders.join("|") == folders
}

fn refusal(written: Str) -> Mistake? {
  _ = Hosting.read(written) catch mistake { return mistake }
  none
}

test "any other --at is refused, with the reason" {
  cases: List<(Str, Mistake)> = [
    ("", :not_web),
    ("bakery.example", :not_web),
    ("//bakery.example", :not_web),
    ("https:/bakery.example", :not_web),
    ("ftp://bakery.example", :not_web),
    ("https://bakery.example/#", :has_part),
    ("https://bakery.example?", :has_query),
    ("https://ann:pass@bakery.example", :has_user),
    ("https://bakery.example:443", :has_port),
    ("https://bakery.example:/", :has_port),
    ("https://[2001:db8::1]:80/", :has_port),
    ("https://", :no_host),
    ("https:///bakery.example", :no_host),
    ("https://bakery..example", :no_host),
    ("https://my bakery.example", :no_host),
    ("https://*.example", :no_host),
    ("https://[bakery.example]", :no_host),
    ("http://LocalHost/", :private_host),
    ("http://[::1]/", :private_host),
    ("http://192.168.1.4/", :private_host),
    ("http://annsmac", :private_host),
    ("https://ann.example/../bakery", :bad_path),
    ("https://ann.example/a%2Fb", :bad_path),
  ]
  (written, mistake) = each(cases)
  expect refusal(written) == mistake
}

test "any text can be given as --at" (text: Str) {
  _ = refusal(each("", "https://", "https://a.org/") + text)
}
