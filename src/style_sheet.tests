import ./filter { Filter }
import ./samples { clean, from_disk, no_links_here, outcomes, report_lines, row, site_of }
import ./screens { lines_after }
import ./site { Site }

fn addresses(css: Str) -> List<Text> { references(css).map(found => copy found.address) }

test "url() is found however it's quoted" {
  written = each(`url(a.png)`, `URL( a.png )`, `url("a.png")`, `url( 'a.png' )`)
  expect addresses("p \{background:{written}}") == ["a.png"]
}

test "a url() with a space and no quotes is reported, since browsers don't load it" {
  built = site_of([("a.css", "p \{ background: url(my cat.png) }"), ("my cat.png", "")])
  expect Filter.missing_targets.files(built) == [0]
}

test "the screen says that a url() needs quotes" {
  expect lines_after(samples.sources([("a.css", "url( my cat.png )")]), "")
    .has("Line 1: my cat.png → browsers ignore this url() unless it's in quotes")
}

table Mark | text: Str | may_be_bare: Bool {
  letter   | "e"       | true
  accent   | "é"       | true
  comma    | ","       | true
  star     | "*"       | true
  space    | " "       | false
  quote    | `"`       | false
  tick     | "'"       | false
  opening  | "("       | false
  closing  | ")"       | false
  control  | "\x01"    | false
}

type Quoting = bare | padded | quoted | backslashes | hex

test "a url() is fine exactly when CSS lets its file's name be written so" (marks: List<Mark>) {
  name = "x{marks.map(mark => mark.text).join("")}x.png"
  quoting = each(Quoting.all)
  written = match quoting {
    :bare => copy name
    :padded => " \t{name}\n"
    :quoted => "'{name.replace("'", `\'`)}'"
    :backslashes => "x{marks.map(mark => mark.escaped()).join("")}x.png"
    :hex => name.char_list().map(char => "\\{Int(char).hex(1)} ").join("")
  }

  loads = quoting is :quoted | :backslashes | :hex or marks.all(mark => mark.may_be_bare)
  css = "p \{ background: url({written}) } a \{ background: url(next.png) }"
  (home, text) = each(("a.css", css), ("a.html", "<style>{css}</style>"))
  site = Site.of(samples.sources([(home, text), (name, ""), ("next.png", "")]), home)
  expect Filter.missing_targets.picks(site, 0) == not loads
  expect Filter.unreachable.picks(site, 1) == not loads

  // What follows a bracket that ends the url() early may start a string.
  if loads or not marks.has(:closing) { expect not Filter.unreachable.picks(site, 2) }
}

fn Mark.escaped(self) -> Text {
  if @may_be_bare { copy @text } else { "\\{@text}" }
}

test "@import takes a string or a url()" {
  expect addresses(`@import"a.css"; @IMPORT /* b */ 'b.css' print; @import url(c.css);`)
    == ["a.css", "b.css", "c.css"]
}

// What may stand before and between a style sheet's @imports.
table Filler | text: Str {
  space      | " "
  comment    | "/* @import 'no'; */"
  hide       | "<!--"
  unhide     | "-->"
  charset    | `@charset "utf-8";`
  layers     | "@layer a,b;"
}

test "nothing that may come before an @import hides it" (gaps: List<List<Filler>>) {
  written = each(`@import"a"`, `@import 'a' print`, `@import url(a)`)
  css = gaps.map(gap => gap.map(filler => filler.text).join("") + "{written};").join("")
  expect addresses(css) == List.filled(gaps.size, copy "a")
}

fn site_with_sheet(css: Str) -> Site {
  Site.of(from_disk([
    ("index.html", "<link rel=stylesheet href=a.css>"),
    ("a.css", css),
    ("b.css", ""),
  ]))
}

test "an @import after a rule is reported and leads nowhere, wherever it points" {
  rule = `p { color: red }`
  imports = `@import "b.css";` + "\n@import url(https://fonts.example/f.css);"
  expect report_lines(site_with_sheet("{rule}\n{imports}")) == [
    "Missing 1, Anchors 0, Capitals 0, Unreachable 1, Unread 0",
    "a.css",
    "  Line 2: b.css → browsers ignore an @import after other rules",
    "  Line 3: https://fonts.example/f.css → browsers ignore an @import after other rules",
    "b.css",
    no_links_here,
  ]
  expect report_lines(site_with_sheet("{imports}\n{rule}")) == [clean]
}

test "no comment, statement or other <style> makes an @import late" {
  page = `<style><!-- /* p { } */ @layer a, b; @import "b.css"; @import url(c.css); `
    + `p { color: red } --></style><style>@import "d.css";</style>`
  built = Site.of(from_disk([("index.html", page), ("b.css", ""), ("c.css", ""), ("d.css", "")]))
  expect report_lines(built) == [clean] and row(built, "index.html") == (0, 3, 0)
}

test "a late @import that lacks its quotes is only said to be late" {
  css = "p \{ }\n@import url(d e.css);"
  expect report_lines(site_of([("a.css", css), ("index.html", "<link href=a.css>")])) == [
    "Missing 1, Anchors 0, Capitals 0, Unreachable 0, Unread 0",
    "a.css",
    "  Line 2: d e.css → browsers ignore an @import after other rules",
  ]
}

// What may stand beside an @import. Some leave a rule open, so that the @import is inside it.
table Css        | text: Str                               | has_braces: Bool {
  comment        | `/* p { } */`                           | false
  charset        | `@charset "{";`                         | false
  layer_names    | `@layer a, b\{;`                        | false
  braced_address | `@import url(#{); @import "#}";`        | false
  braced_query   | `@import "#" supports(--a: { b: c; });` | false
  style_rule     | `p { color: red }`                      | true
  empty_rule     | `p{}`                                   | true
  layer          | `@layer a { }`                          | true
  font           | `@font-face { font-family: ";" }`       | true
  open_media     | `@media (width > 0) {`                  | true
  open_rule      | `p { color: red;`                       | true
  open_supports  | `@supports (display: grid) {`           | true
  open_bracket   | `p:not(.a { color: red }`               | true
}

table Import | text: Str {
  string     | `@import "FILE";`
  tight      | `@IMPORT'FILE'print;`
  bare_url   | `@import /* ; */ url(FILE) layer(a);`
  quoted_url | `@\69mport URL( "FILE" );`
}

test "an @import leads to its file exactly when no rule with braces has begun before it" (
  pieces: List<(Css?, Import)>,
) {
  var css = "", is_late = false, names = List<Text>(), expected = List<(Text, Size?)>()
  for at, (before, form) in pieces {
    is_late = is_late or before?.has_braces == true
    names.push("{at}.css")
    css.add("{before?.text else ""}\n{form.text.replace("FILE", names[at])}\n")
    expected.push(
      if is_late { ("browsers ignore an @import after other rules", none) } else { (names[at], 0) }
    )
  }

  (home, text) = each(
    ("a.css", copy css),
    ("a.html", "<style>p \{ }</style><p style='a: \{}'><style>{css}</style>"),
    ("a.xhtml", "<style>p \{ }</style><style><![CDATA[{css}]]></style>"),
  )
  built = Site.of(samples.sources(names.map(name => (name[..], "")) + [(home, text[..])]), home)
  expect built.links.size == pieces.size
  for at, outcome in outcomes(built) {
    expect (outcome, built.trails.clicks_to(at)) == expected[at]
  }
}

test "each address of a late @import is ignored, and none after its end" {
  css = `p {} @import url(a), url(b)` + each("; url(c)", " p \{ mask: url(c) }", "} url(c)")
  expect references(css).map(found => (found.why_ignored, found.uses_base))
    == [(:late_import, true), (:late_import, true), (none, true)]
}

test "image-set() takes strings, but its types and a font's formats aren't addresses" {
  expect addresses(`-webkit-image-set("a.avif" type("image/avif"), url(b.png) 2x, "c.png") "d"`)
    == ["a.avif", "b.png", "c.png"]
  expect addresses(`src: local("Sans"), url(a.woff2) format("woff2")`) == ["a.woff2"]
}

test "comments, strings and other functions hold no addresses" {
  expect addresses(`/* url(a) */ content: "url(b) \" url(c)"; x: curl(d) /*/ url(e)`) == []
  expect addresses(`fill: url(#shadow); background: url()`) == []
}

test "an address in a @namespace or in a condition is no link" {
  page = """
    <style>@import url(b.css) supports(mask-image: url(test.svg));
    @namespace svg url(http://www.w3.org/2000/svg); @namespace x url(mine);
    @supports (mask-image: url(test.svg)) \{
    p \{ mask-image: url(real.svg) } }</style>
    """
  built = Site.of(from_disk([("index.html", page), ("b.css", "")]))
  expect report_lines(built) == [
    "Missing 1, Anchors 0, Capitals 0, Unreachable 0, Unread 0",
    "index.html",
    "  Line 4: real.svg → missing: real.svg",
  ]
  expect row(built, "index.html") == (0, 2, 0) and row(built, "b.css") == (1, 0, 0)
}

test "a condition whose bracket is never closed takes in the rest of its style sheet" {
  css = """
    p \{ background: url(one.png) }
    @supports (display: grid \{ p \{ background: url(two.png) } }
    a \{ background: url(three.png) }
    """
  built = site_of([("a.css", css), ("index.html", "<link href=a.css>")])
  expect row(built, "a.css") == (1, 1, 0)
  expect report_lines(built)[1..] == ["a.css", "  Line 1: one.png → missing: one.png"]
}

// Conditions, each with an address that isn't fetched. Some have marks that could seem to end one.
table Condition | text: Str {
  bare          | `(mask: url(no))`
  quoted        | `(mask: URL( "no" ))`
  unquoted      | `(mask: url(no no))`
  image_set     | `(background: image-set("no" 1x, url(no) 2x))`
  nested        | `(not ((a: b) or (mask: url(no))))`
  data_address  | `(mask: url(data:a;{no))`
  string        | `(content: ");{" url(no))`
  comment       | `/* ); { */ (mask: url(no))`
  escape        | `(a: \) \{ url(no))`
  braces        | `(--a: { b: url(no); @c })`
}

// Each has just one address that's fetched, which is FILE.
table Rule        | text: Str {
  plain           | `p { mask: url(FILE) }`
  supports        | `@supports CONDITION { p { mask: url(FILE) } }`
  tight           | `@SUPPORTS/**/CONDITION{p{mask:image-set("FILE" 1x)}}`
  nested          | `@media print { p { @supports not (CONDITION) { mask: url(FILE) } } }`
  imported        | `@import url(FILE) supports(CONDITION);`
  imported_layer  | `@import "FILE" layer(a) SUPPORTS(mask: url(no)) print;`
  unended_import  | `@import "#" supports(CONDITION) @import "FILE";`
  namespace       | `@namespace url(no); @NameSpace a url("no;"); a { mask: url(FILE) }`
  unended_space   | `@namespace a url(no) p { mask: url(FILE) }`
  only_looks_like | `.supports, .namespace { content: "@supports" /* @namespace */ url(FILE) }`
}

test "just the addresses that are fetched are found, each on its line" (
  rules: List<(Rule, Condition, List<Condition>)>,
) {
  var css = ""
  for at, (rule, first, others) in rules {
    condition = first.text + others.map(other => " and {other.text}").join("")
    css.add(rule.text.replace("CONDITION", condition).replace("FILE", "{at + 1}") + "\n")
  }

  expect references(css).map(found => (copy found.address, found.line))
    == List.filled_by(rules.size, at => ("{at + 1}", at + 1))
}

test "what looks like a comment or a bracket can be part of an address" {
  expect addresses(`url(a/*b.png) url("c (1).png")`) == ["a/*b.png", "c (1).png"]
}

test "escapes are decoded" {
  expect addresses(`url(a\ \(1\).png) url("caf\e9 .png") url(\110000)`)
    == ["a (1).png", "café.png", "\u{fffd}"]
  expect addresses("url('a\\\r\nb.png')") == ["ab.png"]
  expect addresses(`.it\'s { background: url(a.png) }`) == ["a.png"]
}

test "a string that isn't closed doesn't hide the next line" {
  expect addresses("content: 'oops\nbackground: url(a.png)") == ["a.png"]
}

test "each address has its line" {
  expect references("url(a)\r\n/*\n*/ url(b)\n\nurl(c)", 10).map(found => found.line)
    == [10, 12, 14]
}

type Piece = syntax(u8) | other(Text)

test "any text can be scanned" (pieces: List<Piece>) {
  syntax = [
    "url(",
    ")",
    "\"",
    "'",
    "\\",
    "/*",
    "*/",
    "\n",
    "@import",
    "e9",
    "image-set(",
    "@supports",
    "@namespace",
    "supports(",
    "(",
    "\{",
    ";",
  ]
  var css = ""
  for piece in pieces {
    css.add(match piece {
      :syntax(choice) => syntax[Int(choice) % syntax.size]
      :other(text) => text[..]
    })
  }

  for found in references(css) { expect 1 <= found.line <= css.count("\n") + 1 }
}
