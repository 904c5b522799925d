import ./samples { from_docs, hosted_at, leaves, outcomes, outside, site_of }
import ./site { Site }
import ./wording

test "bare pages are found only if the host has them" {
  (address, with_bare_pages, without) = each(
    ("about#team", "about.html", "missing: about"),
    ("about#nope", "no #nope in about.html", "missing: about"),
    ("/About", "capitals differ from about.html", "missing: About"),
    ("about/", "missing: about/index.html", "missing: about/index.html"),
    ("docs", "docs.html", "docs/index.html"),
    ("docs/", "docs/index.html", "docs/index.html"),
    ("news", "news/index.html", "news/index.html"),
    ("notes", "notes", "notes"),
  )
  page = "<a href='{address}'>"
  files: List<(Str, Str)> = [
    ("index.html", page),
    ("about.html", `<p id="team">`),
    ("docs.html", ""),
    ("docs/index.html", ""),
    ("news/index.html", ""),
    ("notes", ""),
    ("notes.html", ""),
  ]
  expect outcomes(site_of(files, Hosting { has_bare_pages: true })) == [with_bare_pages]
  expect outcomes(site_of(files, Hosting {})) == [without]
}

test "the home page may be a bare page" {
  sources = samples.sources([("start.html", "")])
  expect Site.of(sources, "start", Hosting { has_bare_pages: true }).home == :exact(0)
}

// Each file's links in, and its clicks from the home page.
fn ways_in(built: Site) -> List<(Size, Size?)> {
  built.files
    .map(file => samples.row(built, file.path))
    .map(((links_in, _, clicks)) => (links_in, clicks))
}

test "a full address on the site's host is checked like any other link" {
  page = """
    <a href="https://bakery.example/about.html#team"><a href="HTTP://WWW.Bakery.example.:80/gone.html">
    <a href="//bakery.example/Menu.html">
    """
  files: List<(Str, Str)> = [("index.html", page), ("about.html", ""), ("menu.html", "")]
  expect outcomes(site_of(files, hosted_at("https://bakery.example")))
    == ["no #team in about.html", "missing: gone.html", "capitals differ from menu.html"]
  expect ways_in(site_of(files, hosted_at("https://bakery.example"))) == [(0, 0), (1, 1), (1, none)]
  expect outcomes(site_of(files, Hosting {})) == [outside, outside, outside]
  expect ways_in(site_of(files, Hosting {})) == [(0, 0), (0, none), (0, none)]
}

test "a full address loads a picture or a style sheet, and a canonical one leads to no page" {
  page = """
    <link rel=canonical href="https://bakery.example/old.html">
    <meta property="og:image" content="https://bakery.example/img/card.png">
    <link rel=stylesheet href="https://bakery.example/css/s.css">
    """
  files: List<(Str, Str)> = [
    ("index.html", page),
    ("css/s.css", `p{background:url(../img/bg.png)}`),
    ("img/bg.png", ""),
    ("img/card.png", ""),
    ("old.html", ""),
  ]
  expect ways_in(site_of(files, hosted_at("https://bakery.example")))
    == [(0, 0), (1, 0), (1, 0), (1, 0), (1, none)]
}

test "a path that has a dot, or a slash after a page's ending, is still a folder's" {
  (written, folder) = each(("v1.2", "v1.2"), ("old.html/", "old.html"))
  page = "<a href='https://ann.example/{folder}/gone.html'>"
  expect outcomes(site_of([("index.html", page)], hosted_at("https://ann.example/{written}")))
    == ["missing: gone.html"]
}

test "another host, port or scheme is outside the site" {
  written = each(
    "https://shop.bakery.example/a.html",
    "https://bakery.example:8443/a.html",
    "https://bakery.example.org/a.html",
    "https://bakery.example@other.example/a.html",
    "ftp://bakery.example/a.html",
    "mailto:ann@bakery.example",
    "https://mybakery.example/a.html",
    "https://wwwbakery.example/a.html",
    "https://www.www.bakery.example/a.html",
    "https://bakery.example:80a/a.html",
    "https://other.example/?to=https://bakery.example/a.html",
    `https://other.example\@bakery.example/a.html`,
  )
  page = "<a href='{written}'>"
  files: List<(Str, Str)> = [("index.html", page), ("a.html", "")]
  expect outcomes(site_of(files, hosted_at("https://bakery.example"))) == [outside]
  expect ways_in(site_of(files, hosted_at("https://bakery.example"))) == [(0, 0), (0, none)]
}

test "a host matches however either side spells it" {
  spellings = [
    "bäcker.example",
    "WWW.BÄCKER.Example.",
    "ba\u{308}cker%2eexample",
    "www。bäcker．example",
  ]
  hosting = hosted_at("http://{each(spellings)}")
  for start in ["//", "http://", " HTTPS://ann:pass@"] {
    for host in spellings {
      for port in ["", ":", ":80", ":443", ":0443"] {
        expect hosting.resolve(hosting.base_of("b/c.html", none), "{start}{host}{port}/a.html")
          == :inside(Place.of_file("a.html"))
      }
    }
  }
}

test "an IPv6 host has a port only after its bracket" {
  hosting = hosted_at("https://[2001:db8::1]")
  expect from_docs(each("//[2001:DB8::1]/a.html", "//[2001:db8::1]:443/a.html"), hosting)
    == "a.html"
  expect from_docs("//[2001:db8::1]:1/a.html", hosting) == outside
}

test "a private host is never the site's own" {
  expect from_docs("http://shop/a.html", hosted_at("https://www.shop"))
    == "only works on a private network"
}

test "in a subfolder, an address is resolved as a browser would there" {
  expect from_docs(
    each(
      "../a.html",
      "/bakery/a.html",
      "../../bakery/a.html",
      "https://ann.example/bakery/a.html?x=1",
      "https://ann.example//b%61kery//a.html",
      "https://ann.example/blog/../bakery/a.html",
    )
  ) == "a.html"
  expect from_docs(each("/bakery", "/bakery/", "../../bakery", "//ann.example/bakery#top"))
    == "index.html"
  expect from_docs(each("", "#top", "?page=2")) == "docs/b.html"
  expect from_docs("/bakery/gone.html") == "missing: gone.html"
  expect from_docs(each("/a.html", "/", "../../a.html", "/bakery-old/a.html", "/bakery/.."))
    == leaves
  expect from_docs(
    each("../../../bakery/a.html", "/../bakery/a.html", "//ann.example/../bakery/a.html")
  ) == "climbs out of the folder"
  expect from_docs(each("", "/bakery/", "//ann.example/bakery/") + "a%2Fb.html")
    == "%2F isn't a slash on every server"
}

test "a full address outside the path is a neighbor's, whatever else it has" {
  path = each(
    "",
    "/",
    "/a.html",
    "/bakery-old/a.html",
    "/bakery/../a.html",
    "/../a.html",
    "/wiki/a%2Fb",
    "/bakery%2Fa.html",
  )
  expect from_docs("https://ann.example{path}") == outside
}

test "a path of several names has to match in each" {
  hosting = hosted_at("https://ann.example/my%20sites/bakery")
  expect from_docs(each("/my sites/bakery/a.html", "../../../my%20sites/bakery/a.html"), hosting)
    == "a.html"
  expect from_docs(
    each("/my sites", "/my sites/", "/bakery/a.html", "/other/bakery/a.html"),
    hosting,
  ) == leaves
}

test "the folder's own address is its index page, and never a bare page" {
  files: List<(Str, Str)> = [("index.html", "<a href=/bakery>"), ("bakery.html", ""), (".html", "")]
  expect outcomes(site_of(files, Hosting {
    ..hosted_at("https://ann.example/bakery"),
    has_bare_pages: true,
  })) == ["index.html"]
}

test "the home page is still named from the top of the folder" {
  sources = samples.sources([("index.html", ""), ("start.html", "")])
  expect Site.of(
    sources,
    each("start.html", "/start.html"),
    hosted_at("https://ann.example/bakery"),
  ).home == :exact(1)
}

test "a path with the wrong capitals is reported, with its right spelling" {
  start = each("/Bakery", "https://ann.example/Bakery", "../../BAKERY")
  expect from_docs(start + each("/a.html", "/A.html")) == "capitals differ from /bakery/a.html"
  expect from_docs(start) == "capitals differ from /bakery/index.html"
  expect from_docs("{start}/a.html#x") == "capitals differ from /bakery/a.html, and no #x"
  expect from_docs("{start}/gone.html") == "missing: gone.html"
}

test "the site's path is shown only if it's what is wrong" {
  expect from_docs(each("../A.html", "/bakery/A.html", "//ann.example/bakery/A.html"))
    == "capitals differ from a.html"
}

test "a site's path that differs in how its accents are encoded is reported" {
  expect from_docs("/sites/cafe%CC%81/a.html", hosted_at("https://ann.example/sites/café"))
    == "capitals or accent encodings differ from /sites/café/a.html"
}

test "a path with the wrong capitals leads to its file only on a laptop" {
  sources = samples.sources([("index.html", "<a href=/Bakery/a.html>"), ("a.html", "")])
  built = Site.of(sources, hosting: hosted_at("https://ann.example/bakery"))
  expect built.trails.clicks_to(1) is none and built.laptop_trails.clicks_to(1) == 1
  expect wording.step(built, built.links[0], 60).ends_with("capitals differ from /bakery/a.html")
  expect wording.step(built, built.links[0], 50).ends_with("capitals differ from …akery/a.html")
}

const old_host = "still points to an old host"

test "a link to an old host is reported, and leads to no file" {
  page = """
    <a href="https://staging.ann.example/a.html"><a href="https://ann.example/">
    <img src="//WWW.old.example:8080/p.png">
    """
  files: List<(Str, Str)> = [("index.html", page), ("a.html", ""), ("p.png", "")]
  hosting = hosted_at("https://bakery.example/", was: ["staging.ann.example", "old.example"])
  expect outcomes(site_of(files, hosting)) == [old_host, outside, old_host]
  expect ways_in(site_of(files, hosting)) == [(0, 0), (0, none), (0, none)]
}

test "any host can be an old one, but only in a web address" {
  (was, host) = each(
    ("WWW.Old.example.", "old.example"),
    ("[2001:db8::1]", "[2001:DB8::1]"),
    ("shop.test", "shop.test"),
    ("localhost", "localhost"),
  )
  hosting = hosted_at("https://ann.example/bakery", was: [was])
  for ending in ["", ":8000", "/../a%2Fb#c"] {
    expect from_docs("http://{host}{ending}", hosting) == old_host
  }

  for written in ["ftp://{host}/", "mailto:ann@{host}", "https://shop.old.example/"] {
    expect from_docs(written, hosting) == from_docs(written)
  }

  base = "<base href='https://{host}/'>"
  expect from_docs("a.html", hosting, before: base) == from_docs("a.html", before: base)
}

test "short paths lead where the url library says, from a file, from the top or in full" {
  hosting = hosted_at("https://ann.example/x/bakery")
  base = hosting.base_of("d/page.html", none)
  steps = ["a", "bakery", "Bakery", "x", ".", "..", "%2e%2e"]
  for first in steps {
    for second in steps {
      for third in steps {
        for ending in ["", "/", "/c.png", "?q=/..#a/b"] {
          path = "{first}/{second}/{third}{ending}"
          whole =
            url.resolve("https://ann.example/x/bakery/d/page.html", path) else panic("it's valid")
          on_host = whole.cut('?').0.trim_prefix("https://ann.example")
          expected: Destination = match on_host.split('/').list() {
            ["", "x", "bakery", ..] => :inside(Place.of_file(on_host[9..].trim_prefix("/")))
            ["", "x", "Bakery", ..] => :miscapitalized(Place.of_file(on_host[9..].trim_prefix("/")))
            else => :flawed(:leaves_folder)
          }

          for written in [copy path, "/x/bakery/d/{path}", copy on_host] {
            expect (written, hosting.resolve(base, written)) == (written, expected)
          }

          for written in [copy whole, "//ann.example/x/bakery/d/{path}"] {
            expect (written, hosting.resolve(base, written))
              == (written, if expected is :flawed(_) { :elsewhere } else { expected })
          }
        }
      }
    }
  }
}

// Joins bits of addresses, so that what's generated often means something.
fn pieced(choices: [u8]) -> Text {
  pieces = [
    "/", "/", "\\", "..", ".", "bakery", "Bakery", "a.html", "%2F", "%2e", "?", "#", " ", "@",
    "ann.example", "https:",
  ]
  choices.map(choice => pieces[Int(choice) % pieces.size]).join("")
}

test "an address with no scheme or host is never outside the site" (
  base: List<u8>,
  path: List<u8>,
) {
  hosting = hosted_at("https://ann.example/bakery")
  from =
    hosting.base_of("d/page.html", each("", "//ann.example/", "//other.example/") + pieced(base))
  written = each("./", "/./", "../../", "?", "#") + pieced(path)
  expect hosting.resolve(from, written) is not :elsewhere
}

test "any path gets the same verdict in full as from the top, unless it's a neighbor's" (
  path: List<u8>,
) {
  hosting = hosted_at(each("https://ann.example", "https://ann.example/bakery"))
  base = hosting.base_of("d/page.html", none)
  written = each("/./", "/bakery/") + pieced(path)
  from_top = hosting.resolve(base, written)
  in_full = hosting.resolve(base, "https://ann.example{written}")
  expect in_full == from_top
    or (in_full is :elsewhere and from_top is :flawed(_) and hosting.live?.folders.size == 1)
}
