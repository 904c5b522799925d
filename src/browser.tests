// Small sites whose verdicts have to agree with what a visitor's browser does. Each is read from a
// disk, as the program reads it.
import ./samples { clean, from_disk, hosted_at, no_links_here, outcomes, report_lines, row }
import ./site { Site }

fn site_with_sheet(css: Str) -> Site {
  Site.of(from_disk([
    ("index.html", "<link rel=stylesheet href=a.css>"),
    ("a.css", css),
    ("b.css", ""),
  ]))
}

test "an @import after a rule is reported and leads nowhere, wherever it points" {
  rule = `p { color: red }`
  imports = `@import "b.css";` + "\n@import url(https://fonts.example/f.css);"
  expect report_lines(site_with_sheet("{rule}\n{imports}")) == [
    "Missing 1, Anchors 0, Capitals 0, Unreachable 1, Unread 0",
    "a.css",
    "  Line 2: b.css → browsers ignore an @import after other rules",
    "  Line 3: https://fonts.example/f.css → browsers ignore an @import after other rules",
    "b.css",
    no_links_here,
  ]
  expect report_lines(site_with_sheet("{imports}\n{rule}")) == [clean]
}

test "no comment, statement or other <style> makes an @import late" {
  page = `<style><!-- /* p { } */ @layer a, b; @import "b.css"; @import url(c.css); `
    + `p { color: red } --></style><style>@import "d.css";</style>`
  built = Site.of(from_disk([("index.html", page), ("b.css", ""), ("c.css", ""), ("d.css", "")]))
  expect report_lines(built) == [clean] and row(built, "index.html") == (0, 3, 0)
}

// What may stand beside an @import. Some leave a rule open, so that the @import is inside it.
table Css        | text: Str                               | has_braces: Bool {
  comment        | `/* p { } */`                           | false
  charset        | `@charset "{";`                         | false
  layer_names    | `@layer a, b\{;`                        | false
  braced_address | `@import url(#{); @import "#}";`        | false
  braced_query   | `@import "#" supports(--a: { b: c; });` | false
  style_rule     | `p { color: red }`                      | true
  empty_rule     | `p{}`                                   | true
  layer          | `@layer a { }`                          | true
  font           | `@font-face { font-family: ";" }`       | true
  open_media     | `@media (width > 0) {`                  | true
  open_rule      | `p { color: red;`                       | true
  open_supports  | `@supports (display: grid) {`           | true
  open_bracket   | `p:not(.a { color: red }`               | true
}

table Import | text: Str {
  string     | `@import "FILE";`
  tight      | `@IMPORT'FILE'print;`
  bare_url   | `@import /* ; */ url(FILE) layer(a);`
  quoted_url | `@\69mport URL( "FILE" );`
}

test "an @import leads to its file exactly when no rule with braces has begun before it" (
  pieces: List<(Css?, Import)>,
) {
  var css = "", is_late = false, names = List<Text>(), expected = List<(Text, Size?)>()
  for at, (before, form) in pieces {
    is_late = is_late or before?.has_braces == true
    names.push("{at}.css")
    css.add("{before?.text else ""}\n{form.text.replace("FILE", names[at])}\n")
    expected.push(
      if is_late { ("browsers ignore an @import after other rules", none) } else { (names[at], 0) }
    )
  }

  (home, text) = each(
    ("a.css", copy css),
    ("a.html", "<style>p \{ }</style><p style='a: \{}'><style>{css}</style>"),
    ("a.xhtml", "<style>p \{ }</style><style><![CDATA[{css}]]></style>"),
  )
  built = Site.of(samples.sources(names.map(name => (name[..], "")) + [(home, text[..])]), home)
  expect built.links.size == pieces.size
  for at, outcome in outcomes(built) {
    expect (outcome, built.trails.clicks_to(at)) == expected[at]
  }
}

fn site_with_refresh(content: Str) -> Site {
  page = "<meta http-equiv=\"refresh\" content=\"{content}\">"
  Site.of(from_disk([("index.html", page), ("about.html", "")]))
}

test "a redirect with no delay is reported, and leads nowhere" {
  expect report_lines(site_with_refresh(each("url=about.html", "; URL='about.html'"))) == [
    "Missing 1, Anchors 0, Capitals 0, Unreachable 1, Unread 0",
    "about.html",
    no_links_here,
    "index.html",
    "  Line 1: about.html → browsers ignore a redirect with no delay",
  ]
}

test "a refresh with neither a delay nor a url= is no link" {
  built = site_with_refresh("no-cache")
  expect report_lines(built)
    == ["Missing 0, Anchors 0, Capitals 0, Unreachable 1, Unread 0", "about.html", no_links_here]
  expect row(built, "index.html") == (0, 0, 0)
}

test "a redirect with a delay takes no click" {
  built = site_with_refresh(each("0; url=about.html", " .5,URL='about.html'", "3; about.html"))
  expect report_lines(built) == [clean] and row(built, "about.html") == (1, 0, 0)
}

// How a refresh's content may begin.
table Start | text: Str   | is_delay: Bool {
  zero      | "0"         | true
  long      | "120"       | true
  fraction  | "1.5"       | true
  half      | ".5"        | true
  dot       | "."         | true
  nothing   | ""          | false
  negative  | "-1"        | false
  positive  | "+1"        | false
  word      | "url"       | false
  setting   | "max-age=0" | false
  hard      | "\u{a0}0"   | false  // It isn't a space to a browser.
}

test "a redirect leads to its page exactly when it begins with a delay" (
  start: Start,
  spaces: [u8; 4],
) {
  gaps = spaces.map(choice => ["", " ", "\t\n\x0c"][Int(choice) % 3])
  key = each("", "url{gaps[2]}={gaps[3]}", "URL=")
  target = each("about.html", "'about.html'", "&quot;about.html&quot;")
  built = site_with_refresh("{gaps[0]}{start.text}{each(";", ",", " ;")}{gaps[1]}{key}{target}")

  expected: List<Text> = match (start.is_delay, key.is_empty()) {
    (true, _) => ["about.html"]
    (false, false) => ["browsers ignore a redirect with no delay"]
    (false, true) => []
  }

  expect outcomes(built) == expected
  expect built.links.all(link => link.reference.address == "about.html")
  expect row(built, "about.html").2 == if start.is_delay { some(0) } else { none }
}

test "a folder's address leads to its index.php, if it has no other index page" {
  links = ["blog/", "blog#latest", "news/", "shop/", "pay/", "faq/"]
  page = links.map(link => "<a href='{link}'>").join("\n")
  built = Site.of(from_disk([
    ("index.html", page),
    ("blog/index.php", ""),
    ("news/index.htm", ""),
    ("news/index.php", ""),
    ("shop/Index.php", ""),
    ("pay/index.asp", ""),
  ]))
  expect outcomes(built) == [
    "blog/index.php",
    "blog/index.php",
    "news/index.htm",
    "capitals differ from shop/Index.php",
    "missing: pay/index.html",
    "missing: faq/index.html",
  ]
  expect row(built, "blog/index.php") == (2, 0, 1)
  expect report_lines(built)[0] == "Missing 1, Anchors 0, Capitals 1, Unreachable 3, Unread 4"
}

test "the home page may be index.php" {
  built = Site.of(from_disk([("index.php", "")]))
  expect row(built, "index.php") == (0, 0, 0)
  expect report_lines(built) == [
    "Missing 0, Anchors 0, Capitals 0, Unreachable 0, Unread 1",
    "index.php",
    "  Not read: a server builds it, so its links aren't checked.",
  ]
}

test "an address in a @namespace or in a condition is no link" {
  page = """
    <style>@import url(b.css) supports(mask-image: url(test.svg));
    @namespace svg url(http://www.w3.org/2000/svg); @namespace x url(mine);
    @supports (mask-image: url(test.svg)) \{
    p \{ mask-image: url(real.svg) } }</style>
    """
  built = Site.of(from_disk([("index.html", page), ("b.css", "")]))
  expect report_lines(built) == [
    "Missing 1, Anchors 0, Capitals 0, Unreachable 0, Unread 0",
    "index.html",
    "  Line 4: real.svg → missing: real.svg",
  ]
  expect row(built, "index.html") == (0, 2, 0) and row(built, "b.css") == (1, 0, 0)
}
