import ./samples { clicks, site_of, targets }

test "a style sheet's addresses are resolved from it, and not from the page that uses it" {
  site = site_of([
    ("index.html", "<link href=css/a.css><style>p \{ background: url(b.png) }</style>"),
    ("css/a.css", "url(b.png) url(c.png)"),
    ("css/b.png", ""),
    ("c.png", ""),
  ])
  expect targets(site) == [:exact(1), :missing("b.png"), :exact(2), :missing("css/c.png")]
}

test "links in come from other files, and links out are all that a file has" {
  site = site_of([
    ("a.html", "<a href=#top><a href=b.html><a href=B.html><a href=mailto:ann>"),
    ("b.html", ""),
  ])
  expect site.files[0].links_out == [0, 1, 2, 3] and site.files[0].links_in == []
  expect site.files[1].links_out == [] and site.files[1].links_in == [1, 2]
}

test "an anchor is looked for in the page that the link leads to, even with the wrong capitals" {
  site = site_of([
    (
      "a.html",
      "<a id=x href=#x><a href=b.html#x><a href=b.html#y><a href=B.html#x><a href=c.pdf#x>",
    ),
    ("b.html", "<p id=y>"),
    ("c.pdf", ""),
  ])
  expect site.links.map(link => link.lacks_anchor) == [false, true, false, true, false]
}

test "a page that couldn't be read isn't said to lack an anchor" {
  unread = Source { path: "b.html", kind: :page, why_unread: "access is denied" }
  site = Site.of(samples.sources([("a.html", "<a href=b.html#x>")]) + [unread])
  expect targets(site) == [:exact(1)] and not site.links[0].lacks_anchor
}

test "a page that isn't UTF-8 is read" {
  latin_1 = concat(["<a href=caf", [0xe9], ".html>"])
  utf_16 = concat([
    [0xff, 0xfe],
    "<a href=caf".bytes.flat_map(c => [c, 0]),
    [0xe9, 0],
    ".html>".bytes.flat_map(c => [c, 0]),
  ])
  for contents in [latin_1, utf_16] {
    expect targets(Site.of([Source { path: "café.html", kind: :page, contents }])) == [:exact(0)]
  }
}

test "a style sheet's @charset is obeyed" {
  contents = concat([`@charset "utf-8"; /* `, [0xa9], " */ url(café.png)"])
  site = Site.of(
    [Source { path: "a.css", kind: :style_sheet, contents }] + samples.sources([("café.png", "")])
  )
  expect targets(site) == [:exact(1)]
}

test "each kind of file is read in the encoding that it declares" {
  encodings: List<(Str, Str, List<u8>)> = [
    ("UTF-8", "é", [0xc3, 0xa9]),
    // A file that can say so in ASCII isn't UTF-16, and browsers take it for UTF-8.
    ("utf-16", "é", [0xc3, 0xa9]),
    ("iso-8859-1", "Ã©", [0xc3, 0xa9]),
    ("iso-8859-2", "ł", [0xb3]),
    ("windows-1251", "ю", [0xfe]),
    ("Shift_JIS", "表", [0x95, 0x5c]),  // It ends with the byte of a backslash.
  ]
  (label, name, encoded) = each(encodings)
  (path, start, end) = each(
    ("a.html", "<meta charset={label}><img src='", "'>"),
    (
      "a.xhtml",
      "<?xml version='1.0' encoding='{label}'?><meta charset='koi8-r'/><img src='",
      "'/>",
    ),
    ("a.css", "@charset \"{label}\"; /* <meta charset=koi8-r> */ url('", "')"),
  )
  damage: List<u8> = each([], [0x81])
  contents = concat([start, encoded, end, damage])
  expect scan(Source { path, kind: folder.kind_of(path), contents }).references[0].address == name
}

test "a CR alone ends a line" {
  site = site_of([("a.css", "p \{ content: 'oops\r}\rp \{ background: url(b.png) }")])
  expect site.links.map(link => link.reference.line) == [3]
}

test "how a file's lines end changes nothing that's found in it" (choices: List<u8>) {
  lines = [
    "", "<a href='a", "'>", "<style>", "</style>", "url(b)", "'open", "url('c\\", "<!--", "-->",
  ]
  chosen = choices.map(choice => lines[Int(choice) % lines.size])
  path = each("a.html", "a.xhtml", "a.css")
  expect site_of([(path, chosen.join(each("\r", "\r\n")))]).links
    == site_of([(path, chosen.join("\n"))]).links
}

test "in XHTML, a script that closes itself doesn't hide the rest of the page" {
  site = site_of([
    ("a.xhtml", `<html><script src="b.js"/><h1 id="x"/><a href="#x"/><img src="C.png"/></html>`),
    ("b.js", ""),
    ("c.png", ""),
  ])
  expect targets(site) == [:exact(1), :exact(0), :other_capitals(2)]
  expect not site.links[1].lacks_anchor
}

// HTML reads what's inside each of these in a way of its own, and XML doesn't.
type Element =
  | script
  | style
  | title
  | textarea
  | iframe
  | noframes
  | noembed
  | xmp
  | plaintext
  | svg
  | math
  | br

type Filling = self_closed | empty | cdata | comment | escaped

test "in XHTML, no element hides a link or makes one up" (pieces: List<(Element, Filling)>) {
  var text = `<?xml version="1.0"?><html>`
  for at, (element, filling) in pieces {
    name = element.name
    decoy = "1 > 0 </{name}><a href='decoy'/>"
    text.add(match filling {
      :self_closed => "<{name}/>"
      :empty => "<{name}></{name}>"
      :cdata => "<{name}>//<![CDATA[{decoy}]]></{name}>"
      :comment => "<{name}><!--{decoy}--></{name}>"
      :escaped => "<{name}>{decoy.replace("<", "&lt;")}</{name}>"
    })

    text.add("url(decoy)<a href='{at}'/><style><![CDATA[url(&{at})]]></style>\n")
  }

  site = site_of([(each("a.xhtml", "A.XHTML"), text + "</html>")])
  expect site.links.map(link => "{link.reference.line}: {link.reference.address}")
    == List.filled_by(pieces.size, at => at).flat_map(at => ["{at + 1}: {at}", "{at + 1}: &{at}"])
}

test "pages that link only to each other are unreachable, and so is what they load" {
  site = site_of([
    ("index.html", ""),
    ("a.html", "<a href=b.html><a href=/><img src=c.png>"),
    ("b.html", "<a href=a.html>"),
    ("c.png", ""),
  ])
  expect clicks(site) == [0, none, none, none]
}

test "only a click counts as one, and naming a page in a <link> doesn't lead to it" {
  site = site_of([
    ("index.html", "<iframe src=a.html></iframe><link rel=canonical href=d.html>"),
    ("a.html", "<a href=b.html#gone>"),
    ("b.html", "<img src=c.png>"),
    ("c.png", ""),
    ("d.html", ""),
  ])
  expect clicks(site) == [0, 0, 1, 1, none]
}

test "a link with the wrong capitals leads somewhere only on a laptop" {
  site = site_of([("index.html", "<a href=A.html>"), ("a.html", "")])
  expect clicks(site) == [0, none] and site.laptop_trails.clicks_to(1) == 1
}

test "so does a home page with the wrong capitals" {
  site = site_of([("Index.html", "")])
  expect site.home == :other_capitals(0)
  expect clicks(site) == [none] and site.laptop_trails.clicks_to(0) == 0
}

test "another page can be the home page" {
  sources = samples.sources([("index.html", ""), ("en/start.html", "")])
  expect clicks(Site.of(sources, home: "en/start.html")) == [none, 0]
  expect clicks(Site.of(sources, home: "gone.html")) == [none, none]
}
