// A page's <base>: which addresses it applies to, and where they then lead.
import ./address { Place, base_of, resolve }
import ./hosting { Hosting }
import ./page
import ./samples { clean, clicks, from_disk, from_docs, hosted_at, leaves, no_links_here, outcomes }
import ./samples { outside, report_lines, row, site_of, targets }
import ./screens { lines_after }
import ./site { Site }

expect page.scan(`<base target=_top><base href=a/><base href=b/>`).base == "a/"

test "a page's base applies to the addresses after it, and to no other file's" {
  site =
    site_of([("a/index.html", "<base href=../c/><link href=b.css>"), ("c/b.css", "url(../a/)")])
  expect targets(site) == [:exact(1), :exact(0)]
}

// `assets` is the folder that has the style sheet and the picture from before the <base>.
fn site_with_late_base(assets: Str) -> Site {
  page = """
    <link rel=stylesheet href="style.css"><img data-src="p.png"><a href="b.html">b</a>
    <base href="/">
    <img src="logo.png">
    """
  Site.of(from_disk([
    ("index.html", "<a href=docs/a.html>"),
    ("docs/a.html", page),
    ("b.html", ""),
    ("logo.png", ""),
    ("{assets}style.css", ""),
    ("{assets}p.png", ""),
  ]))
}

test "a <base> moves the links before it, but not what was loaded before it" {
  expect report_lines(site_with_late_base(assets: "")) == [
    "Missing 1, Anchors 0, Capitals 0, Unreachable 2, Unread 0",
    "docs/a.html",
    "  Line 1: style.css → missing: docs/style.css",
    "  Line 1: p.png → missing: docs/p.png",
    "p.png",
    no_links_here,
    "style.css",
    no_links_here,
  ]
  expect report_lines(site_with_late_base(assets: "docs/")) == [clean]
}

test "a <base> on localhost doesn't spoil what was loaded before it" {
  page = """
    <img src="a.png">
    <a href="b.html">b</a>
    <base href="http://localhost/">
    <img src="a.png">
    """
  built = Site.of(from_disk([("index.html", page), ("a.png", ""), ("b.html", "")]))
  expect report_lines(built) == [
    "Missing 1, Anchors 0, Capitals 0, Unreachable 1, Unread 0",
    "b.html",
    no_links_here,
    "index.html",
    "  Line 2: b.html → only works on the author's computer",
    "  Line 4: a.png → only works on the author's computer",
  ]
  expect row(built, "a.png") == (1, 0, 0)
}

// The places in which a page can name the file f.
table Use     | text: Str                                    | takes_click: Bool {
  link        | `<a href="f">f</a>`                          | true
  shape_link  | `<svg><a xlink:href="f"/></svg>`             | true
  image_map   | `<area href="f"/>`                           | true
  form        | `<form action="f"></form>`                   | true
  button      | `<button formaction="f"></button>`           | true
  frame       | `<iframe src="f"></iframe>`                  | false
  lazy_frame  | `<iframe data-src="f"></iframe>`             | false
  object      | `<object data="f"></object>`                 | false
  redirect    | `<meta http-equiv="refresh" content="9;f"/>` | false
  card        | `<meta property="og:image" content="f"/>`    | false
  sheet       | `<link rel="stylesheet" href="f"/>`          | false
  script      | `<script src="f"></script>`                  | false
  picture     | `<img src="f"/>`                             | false
  lazy        | `<img data-src="f" loading="lazy"/>`         | false
  lazy_set    | `<img data-srcset="f 2x"/>`                  | false
  icon        | `<svg><use href="f#icon"/></svg>`            | false
  styled_link | `<a style="background: url(f)">f</a>`        | false
  style       | `<style>p { background: url(f) }</style>`    | false
  imported    | `<style>@import "f";</style>`                | false
}

// `outcome` is what's said of f, in docs/ on ann.example, when this base applies to it.
table Base  | href: Str                  | outcome: Str {
  top       | "/"                        | "f"
  beside    | "../gone/"                 | "missing: gone/f"
  above     | "../../"                   | "climbs out of the folder"
  localhost | "http://localhost/"        | "only works on the author's computer"
  private   | "//shop.test/"             | "only works on a private network"
  staging   | "https://staging.example/" | "its <base> is on another host"
}

fn text_of(places: [Use]) -> Text { places.map(place => place.text).join("") }

fn outcomes_in_docs(name: Str, page: Str) -> List<Text> {
  sources = from_disk([("docs/{name}", page), ("docs/f", ""), ("f", "")])
  outcomes(Site.of(sources, hosting: hosted_at("https://ann.example")))
}

test "a <base> applies to all that's after it, and before it only to what takes a click" (
  before: List<Use>,
  base: Base,
  after: List<Use>,
) {
  // Only the first <base> that has an address counts.
  page = `<base target="_top"/>`
    + "{text_of(before)}<base href='{base.href}'/>{text_of(after)}<base href='/docs/'/>"
  expect outcomes_in_docs(each("a.html", "a.xhtml"), page)
    == before.map(place => if place.takes_click { copy base.outcome } else { "docs/f" })
      + List.filled(after.size, copy base.outcome)
}

test "a <base> doesn't apply to a style that hasn't ended when it comes" {
  (name, start) = each(("a.xhtml", ""), ("a.html", "<svg>"))
  expect outcomes_in_docs(name, "{start}<style>url(f)<base href='/'/></style>") == ["docs/f"]
}

test "a base doesn't clear the flaw of an address before it that browsers ignore" {
  page = "<meta http-equiv=refresh content=url=a><style>url(a a) \{} @import 'a';</style>"
  expect targets(site_of([("index.html", "{page}<base href=/>"), ("a", ""), ("a a", "")]))
    == [:flawed(:no_delay), :flawed(:unquoted), :flawed(:late_import)]
}

test "a base doesn't apply to an icon in the page itself" {
  site = site_of([
    ("a.html", `<base href="/"><svg><symbol id=icon /><use href="#icon"/></svg>`),
    ("index.html", ""),
  ])
  expect targets(site) == [:exact(0)] and not site.links[0].lacks_anchor
}

test "an empty form or frame doesn't lead to the base's page" {
  tag = each(`<form action="">`, `<iframe src=""></iframe>`)
  site = site_of([("index.html", "<base href='old/'>{tag}"), ("old/index.html", "")])
  expect clicks(site) == [0, none]
}

test "a base that climbs out of the folder doesn't take an address from the top with it" {
  site = site_of([("index.html", `<base href="../"><a href="/a.html">`), ("a.html", "")])
  expect targets(site) == [:exact(1)]
}

test "no base changes what a browser finds without looking at it" (steps: List<BaseStep>) {
  base = each("", "/", "https://a.org/") + steps.map(step => step.text).join("/")
  tags = """
    <a href="/b/"><img src="/gone.png"><a href="https://example.org/"><a href="mailto:ann">
    <svg><g id=icon /><use href="#icon"/><use xlink:href=" #gone"/><use href=""/></svg>
    <form action=""><button formaction=""><iframe src=""></iframe><object data=""></object>
    <img src=""><script src=""></script><link href=""><p style="fill: url(#icon)">
    """
  with_base = site_of([("a/index.html", "<base href='{base}'>{tags}"), ("b/index.html", "")])
  expect with_base.links == site_of([("a/index.html", tags), ("b/index.html", "")]).links
}

table BaseStep  | text: Str {
  up            | ".."
  here          | "."
  folder        | "b"
  escaped_slash | "b%2F"
}

test "a base is resolved from its page, and one on another host is taken to be this site" {
  base = each("../c/", "/c/other.html", "https://client.example/c/")
  expect resolve(base_of("a/b.html", base), "d.png") == :inside(Place.of_file("c/d.png"))
  expect resolve(base_of("a.html", "file:///Users/ann/"), each("b.png", "/b.png"))
    is :flawed(:this_computer)
}

test "only the path of a base on another host counts" {
  in_folder =
    each("https://a.org//c/", "https:///a.org/c/", `https:\\a.org\c\`, "//a.org/c/?next=/e/")
  expect resolve(base_of("a/b.html", in_folder), "d.png") is :inside(place)
    and place.path() == "c/d.png"
}

test "a base that's only a host is the top of the folder" {
  base = each("https://a.org", "https://a.org?next=/c/", "https://a.org#/c/")
  expect resolve(base_of("a/b.html", base), "d.png") == :inside(Place.of_file("d.png"))
}

test "a base with no host is ignored" {
  expect base_of("a/b.html", each("mailto:ann", "data:text/html,//host/c/"))
    == base_of("a/b.html", none)
}

test "a link after a base on a private network is reported, and localhost has its own words" {
  page = `<base href="http://shop.test/"><a href="a.html"><a href="http://localhost/">`
  lines = lines_after(samples.sources([("index.html", page), ("a.html", "")]), "2")
  expect lines.has("Line 1: a.html → only works on a private network")
  expect lines.has("Line 1: http://localhost/ → only works on the author's computer")
}

fn after_base(base: Str, written: Str) -> Text {
  from_docs(written, before: "<base href='{base}'>")
}

test "with --at, a base on the site's host counts as in a browser" {
  host = each("", "https://ann.example", "//WWW.ann.example:80")
  expect after_base("{host}/bakery/", "a.html") == "a.html"
  expect after_base("{host}/", "bakery/a.html") == "a.html"
  expect after_base("{host}/blog/", each("../bakery/a.html", "/bakery/a.html")) == "a.html"
  expect after_base("{host}/bakery", "") == "index.html"
  expect after_base("{host}/Bakery/", "a.html") == "capitals differ from /bakery/a.html"
  expect after_base(host + each("/", "/bakery", "/blog/"), "a.html") == leaves
  expect after_base("{host}/", "#top") == leaves
}

test "with --at, a base on another host spoils the addresses that have no host" {
  base = each("https://staging.example/bakery/", "//ann.example:8443/bakery/", "ftp://ann.example/")
  for written in ["a.html", "/bakery/a.html", "#top", ""] {
    expect after_base(base, written) == "its <base> is on another host"
  }

  expect after_base(base, "https://ann.example/bakery/a.html") == "a.html"
  expect after_base(base, "mailto:ann") == outside
  expect from_docs("a.html", Hosting {}, before: "<base href=https://staging.example/>") == "a.html"
}

test "with --at, a base that's private or has no host acts as usual, and none moves an icon" {
  expect after_base("http://localhost/", "a.html") == "only works on the author's computer"
  expect after_base("http://shop.test/", "/bakery/a.html") == "only works on a private network"
  expect after_base("mailto:ann", "../a.html") == "a.html"

  page = `<base href="https://staging.example/"><svg><symbol id=icon /><use href="#icon"/></svg>`
  expect outcomes(site_of([("docs/b.html", page)], hosted_at("https://ann.example/bakery")))
    == ["docs/b.html"]
}
