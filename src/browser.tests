// Small sites whose verdicts have to agree with what a visitor's browser does. Each is read from a
// disk, as the program reads it.
import io
import system { FakeDisk }
import ./folder
import ./hosting { Hosting }
import ./report
import ./samples
import ./site { Site }
import ./wording

with Fs, Disk, FileInfo, FileControl = FakeDisk.new()

const clean = "Missing 0, Anchors 0, Capitals 0, Unreachable 0, Unread 0"
const no_links_here = "  Unreachable: no other page or style sheet links here."

// Takes each file's path and contents.
fn site_of(files: [(Str, Str)], hosting: Hosting = Hosting {}) -> Site {
  run_as_written()
  io.remove_tree("site")
  for (path, text) in files { Fs.write_file("site/{path}", text) }
  Site.of(folder.read_all("site"), hosting: hosting)
}

fn Site.report(self) -> List<Text> { report.text(self).lines().map(line => copy line) }

// A file's links in, its links out and its clicks from the home page.
fn Site.row(self, path: Str) -> (Size, Size, Size?) {
  file = @find(path) else panic("the site has it")
  (@files[file].links_in.size, @files[file].links_out.size, @trails.clicks_to(file))
}

fn site_with_sheet(css: Str) -> Site {
  site_of([("index.html", "<link rel=stylesheet href=a.css>"), ("a.css", css), ("b.css", "")])
}

test "an @import after a rule is reported and leads nowhere, wherever it points" {
  rule = `p { color: red }`
  imports = `@import "b.css";` + "\n@import url(https://fonts.example/f.css);"
  expect site_with_sheet("{rule}\n{imports}").report() == [
    "Missing 1, Anchors 0, Capitals 0, Unreachable 1, Unread 0",
    "a.css",
    "  Line 2: b.css → browsers ignore an @import after other rules",
    "  Line 3: https://fonts.example/f.css → browsers ignore an @import after other rules",
    "b.css",
    no_links_here,
  ]
  expect site_with_sheet("{imports}\n{rule}").report() == [clean]
}

test "no comment, statement or other <style> makes an @import late" {
  page = `<style><!-- /* p { } */ @layer a, b; @import "b.css"; @import url(c.css); `
    + `p { color: red } --></style><style>@import "d.css";</style>`
  built = site_of([("index.html", page), ("b.css", ""), ("c.css", ""), ("d.css", "")])
  expect built.report() == [clean] and built.row("index.html") == (0, 3, 0)
}

// What's said of each link.
fn Site.outcomes(self) -> List<Text> { @links.map(link => wording.outcome(self, link)) }

// What may stand beside an @import. Some leave a rule open, so that the @import is inside it.
table Css        | text: Str                               | has_braces: Bool {
  comment        | `/* p { } */`                           | false
  charset        | `@charset "{";`                         | false
  layer_names    | `@layer a, b\{;`                        | false
  braced_address | `@import url(#{); @import "#}";`        | false
  braced_query   | `@import "#" supports(--a: { b: c; });` | false
  style_rule     | `p { color: red }`                      | true
  empty_rule     | `p{}`                                   | true
  layer          | `@layer a { }`                          | true
  font           | `@font-face { font-family: ";" }`       | true
  open_media     | `@media (width > 0) {`                  | true
  open_rule      | `p { color: red;`                       | true
  open_supports  | `@supports (display: grid) {`           | true
  open_bracket   | `p:not(.a { color: red }`               | true
}

table Import | text: Str {
  string     | `@import "FILE";`
  tight      | `@IMPORT'FILE'print;`
  bare_url   | `@import /* ; */ url(FILE) layer(a);`
  quoted_url | `@\69mport URL( "FILE" );`
}

test "an @import leads to its file exactly when no rule with braces has begun before it" (
  pieces: List<(Css?, Import)>,
) {
  var css = "", is_late = false, names = List<Text>(), expected = List<(Text, Size?)>()
  for at, (before, form) in pieces {
    is_late = is_late or before?.has_braces == true
    names.push("{at}.css")
    css.add("{before?.text else ""}\n{form.text.replace("FILE", names[at])}\n")
    expected.push(
      if is_late { ("browsers ignore an @import after other rules", none) } else { (names[at], 0) }
    )
  }

  (home, text) = each(
    ("a.css", copy css),
    ("a.html", "<style>p \{ }</style><p style='a: \{}'><style>{css}</style>"),
    ("a.xhtml", "<style>p \{ }</style><style><![CDATA[{css}]]></style>"),
  )
  built = Site.of(samples.sources(names.map(name => (name[..], "")) + [(home, text[..])]), home)
  expect built.links.size == pieces.size
  for at, outcome in built.outcomes() {
    expect (outcome, built.trails.clicks_to(at)) == expected[at]
  }
}

fn site_with_refresh(content: Str) -> Site {
  page = "<meta http-equiv=\"refresh\" content=\"{content}\">"
  site_of([("index.html", page), ("about.html", "")])
}

test "a redirect with no delay is reported, and leads nowhere" {
  expect site_with_refresh(each("url=about.html", "; URL='about.html'")).report() == [
    "Missing 1, Anchors 0, Capitals 0, Unreachable 1, Unread 0",
    "about.html",
    no_links_here,
    "index.html",
    "  Line 1: about.html → browsers ignore a redirect with no delay",
  ]
}

test "a refresh with neither a delay nor a url= is no link" {
  built = site_with_refresh("no-cache")
  expect built.report()
    == ["Missing 0, Anchors 0, Capitals 0, Unreachable 1, Unread 0", "about.html", no_links_here]
  expect built.row("index.html") == (0, 0, 0)
}

test "a redirect with a delay takes no click" {
  built = site_with_refresh(each("0; url=about.html", " .5,URL='about.html'", "3; about.html"))
  expect built.report() == [clean] and built.row("about.html") == (1, 0, 0)
}

// How a refresh's content may begin.
table Start | text: Str   | is_delay: Bool {
  zero      | "0"         | true
  long      | "120"       | true
  fraction  | "1.5"       | true
  half      | ".5"        | true
  dot       | "."         | true
  nothing   | ""          | false
  negative  | "-1"        | false
  positive  | "+1"        | false
  word      | "url"       | false
  setting   | "max-age=0" | false
  hard      | "\u{a0}0"   | false  // It isn't a space to a browser.
}

test "a redirect leads to its page exactly when it begins with a delay" (
  start: Start,
  spaces: [u8; 4],
) {
  gaps = spaces.map(choice => ["", " ", "\t\n\x0c"][Int(choice) % 3])
  key = each("", "url{gaps[2]}={gaps[3]}", "URL=")
  target = each("about.html", "'about.html'", "&quot;about.html&quot;")
  built = site_with_refresh("{gaps[0]}{start.text}{each(";", ",", " ;")}{gaps[1]}{key}{target}")

  expected: List<Text> = match (start.is_delay, key.is_empty()) {
    (true, _) => ["about.html"]
    (false, false) => ["browsers ignore a redirect with no delay"]
    (false, true) => []
  }

  expect built.outcomes() == expected
  expect built.links.all(link => link.reference.address == "about.html")
  expect built.row("about.html").2 == if start.is_delay { some(0) } else { none }
}

// `assets` is the folder that has the style sheet and the picture from before the <base>.
fn site_with_late_base(assets: Str) -> Site {
  page = """
    <link rel=stylesheet href="style.css"><img data-src="p.png"><a href="b.html">b</a>
    <base href="/">
    <img src="logo.png">
    """
  site_of([
    ("index.html", "<a href=docs/a.html>"),
    ("docs/a.html", page),
    ("b.html", ""),
    ("logo.png", ""),
    ("{assets}style.css", ""),
    ("{assets}p.png", ""),
  ])
}

test "a <base> moves the links before it, but not what was loaded before it" {
  expect site_with_late_base(assets: "").report() == [
    "Missing 1, Anchors 0, Capitals 0, Unreachable 2, Unread 0",
    "docs/a.html",
    "  Line 1: style.css → missing: docs/style.css",
    "  Line 1: p.png → missing: docs/p.png",
    "p.png",
    no_links_here,
    "style.css",
    no_links_here,
  ]
  expect site_with_late_base(assets: "docs/").report() == [clean]
}

test "a <base> on localhost doesn't spoil what was loaded before it" {
  page = """
    <img src="a.png">
    <a href="b.html">b</a>
    <base href="http://localhost/">
    <img src="a.png">
    """
  built = site_of([("index.html", page), ("a.png", ""), ("b.html", "")])
  expect built.report() == [
    "Missing 1, Anchors 0, Capitals 0, Unreachable 1, Unread 0",
    "b.html",
    no_links_here,
    "index.html",
    "  Line 2: b.html → only works on the author's computer",
    "  Line 4: a.png → only works on the author's computer",
  ]
  expect built.row("a.png") == (1, 0, 0)
}

// The places in which a page can name the file f.
table Use     | text: Str                                    | takes_click: Bool {
  link        | `<a href="f">f</a>`                          | true
  shape_link  | `<svg><a xlink:href="f"/></svg>`             | true
  image_map   | `<area href="f"/>`                           | true
  form        | `<form action="f"></form>`                   | true
  button      | `<button formaction="f"></button>`           | true
  frame       | `<iframe src="f"></iframe>`                  | false
  lazy_frame  | `<iframe data-src="f"></iframe>`             | false
  object      | `<object data="f"></object>`                 | false
  redirect    | `<meta http-equiv="refresh" content="9;f"/>` | false
  card        | `<meta property="og:image" content="f"/>`    | false
  sheet       | `<link rel="stylesheet" href="f"/>`          | false
  script      | `<script src="f"></script>`                  | false
  picture     | `<img src="f"/>`                             | false
  lazy        | `<img data-src="f" loading="lazy"/>`         | false
  lazy_set    | `<img data-srcset="f 2x"/>`                  | false
  icon        | `<svg><use href="f#icon"/></svg>`            | false
  styled_link | `<a style="background: url(f)">f</a>`        | false
  style       | `<style>p { background: url(f) }</style>`    | false
  imported    | `<style>@import "f";</style>`                | false
}

// `outcome` is what's said of f, in docs/ on ann.example, when this base applies to it.
table Base  | href: Str                  | outcome: Str {
  top       | "/"                        | "f"
  beside    | "../gone/"                 | "missing: gone/f"
  above     | "../../"                   | "climbs out of the folder"
  localhost | "http://localhost/"        | "only works on the author's computer"
  private   | "//shop.test/"             | "only works on a private network"
  staging   | "https://staging.example/" | "its <base> is on another host"
}

fn text_of(places: [Use]) -> Text { places.map(place => place.text).join("") }

fn outcomes_in_docs(name: Str, page: Str) -> List<Text> {
  built = site_of([("docs/{name}", page), ("docs/f", ""), ("f", "")], at("https://ann.example"))
  built.outcomes()
}

fn at(written: Str) -> Hosting {
  Hosting.read(written) catch _ { panic("it's valid") }
}

test "a <base> applies to all that's after it, and before it only to what takes a click" (
  before: List<Use>,
  base: Base,
  after: List<Use>,
) {
  // Only the first <base> that has an address counts.
  page = `<base target="_top"/>`
    + "{text_of(before)}<base href='{base.href}'/>{text_of(after)}<base href='/docs/'/>"
  expect outcomes_in_docs(each("a.html", "a.xhtml"), page)
    == before.map(place => if place.takes_click { copy base.outcome } else { "docs/f" })
      + List.filled(after.size, copy base.outcome)
}

test "nor does it apply to a style that hasn't ended when it comes" {
  (name, start) = each(("a.xhtml", ""), ("a.html", "<svg>"))
  expect outcomes_in_docs(name, "{start}<style>url(f)<base href='/'/></style>") == ["docs/f"]
}

test "a folder's address leads to its index.php, if it has no other index page" {
  links = ["blog/", "blog#latest", "news/", "shop/", "pay/", "faq/"]
  page = links.map(link => "<a href='{link}'>").join("\n")
  built = site_of([
    ("index.html", page),
    ("blog/index.php", ""),
    ("news/index.htm", ""),
    ("news/index.php", ""),
    ("shop/Index.php", ""),
    ("pay/index.asp", ""),
  ])
  expect built.outcomes() == [
    "blog/index.php",
    "blog/index.php",
    "news/index.htm",
    "capitals differ from shop/Index.php",
    "missing: pay/index.html",
    "missing: faq/index.html",
  ]
  expect built.row("blog/index.php") == (2, 0, 1)
  expect built.report()[0] == "Missing 1, Anchors 0, Capitals 1, Unreachable 3, Unread 4"
}

test "the home page may be index.php" {
  built = site_of([("index.php", "")])
  expect built.row("index.php") == (0, 0, 0)
  expect built.report() == [
    "Missing 0, Anchors 0, Capitals 0, Unreachable 0, Unread 1",
    "index.php",
    "  Not read: a server builds it, so its links aren't checked.",
  ]
}

test "an address in a @namespace or in a condition is no link" {
  page = """
    <style>@import url(b.css) supports(mask-image: url(test.svg));
    @namespace svg url(http://www.w3.org/2000/svg); @namespace x url(mine);
    @supports (mask-image: url(test.svg)) \{
    p \{ mask-image: url(real.svg) } }</style>
    """
  built = site_of([("index.html", page), ("b.css", "")])
  expect built.report() == [
    "Missing 1, Anchors 0, Capitals 0, Unreachable 0, Unread 0",
    "index.html",
    "  Line 4: real.svg → missing: real.svg",
  ]
  expect built.row("index.html") == (0, 2, 0) and built.row("b.css") == (1, 0, 0)
}
