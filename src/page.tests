import ./samples
import ./screens { lines_after }

fn found(text: Str) -> List<Text> {
  scan(text).references.map(each => "{each.way.label} {each.address}")
}

test "links are clicks, frames open by themselves, and the rest is loaded" {
  expect found(`<A HREF=a><area href='b'><form action="c"><iframe src=d></iframe><object data=e>`)
    == ["click a", "click b", "click c", "opens d", "opens e"]
  expect found(`<link href=a><img src=b><video src=c poster=d><svg><use xlink:href=e /></svg>`)
    == ["loads a", "loads b", "loads c", "loads d", "loads e"]
  expect found(`<meta property="og:image" content="a"><meta name="author" content="b">`)
    == ["loads a"]
}

test "an address is found in the rarer places for one, with its way" {
  (tag, way) = each(
    ("<button formaction=a>", "click"),
    ("<input formaction=a>", "click"),
    ("<svg><a xlink:href=a>", "click"),
    ("<frame src=a>", "opens"),
    ("<embed src=a>", "opens"),
    ("<script src=a></script>", "loads"),
    ("<input src=a>", "loads"),
    ("<audio src=a>", "loads"),
    ("<source src=a>", "loads"),
    ("<track src=a>", "loads"),
    ("<svg><image href=a />", "loads"),
    ("<svg><script href=a />", "loads"),
    ("<link imagesrcset='a 2x'>", "loads"),
    ("<body background=a>", "loads"),
    ("<table background=a>", "loads"),
    ("<td background=a>", "loads"),
    ("<th background=a>", "loads"),
    ("<meta charset=utf-8><meta name=twitter:image content=a>", "loads"),
  )
  expect found(tag) == ["{way} a"]
}

test "a row's background, a filter's picture and an @import after <!-- are found" {
  tag = each(`<tr background=a>`, `<svg><feImage href=a />`, `<style><!--@import "a";--></style>`)
  expect found(tag) == ["loads a"]
}

test "each element that the HTML standard gives a background has it found" {
  name = each("body", "table", "thead", "tbody", "tfoot", "tr", "td", "th")
  expect found("<{name} background=a>") == ["loads a"]
}

test "each SVG element that loads a file has it found, by either name for href" {
  name = each("image", "feImage", "use", "script")
  expect found("<svg><{name} {each("href", "xlink:href")}=a />") == ["loads a"]
}

test "only a link has an empty address" {
  expect found(`<a href=""><area href><form action=""><img src=" "><meta name=og:image content="">`)
    == ["click ", "click "]
}

test "comments, scripts and text hold no links" {
  expect found(`<!-- <a href=a> --><script>"<a href=b>"</script><textarea><a href=c></textarea>`)
    == []
  expect found(`<p href=a>url(b)</p><noscript><img src=c></noscript>`) == ["loads c"]
}

test "in HTML, a script can't close itself" {
  expect found(`<script src=a /><a href=b></script><a href=c>`) == ["loads a", "click c"]
}

expect found(`<a href="Q&amp;A.html?a=1&copy=2">`) == ["click Q&A.html?a=1&copy=2"]

test "each address of a srcset is found" {
  expect found(`<img srcset=" a.png 1x,b,c.png 2x , d.png, e.png">`)
    == ["loads a.png", "loads b,c.png", "loads d.png", "loads e.png"]
}

// Most of these load a file by their src, and the last few don't.
const elements = [
  "img", "script", "input", "video", "audio", "source", "track", "iframe", "frame", "embed", "a",
  "link", "object", "use", "div",
]

const values = ["a.png", "", " ", "#b", "../c d.png", "e.png 1x, f,g.png 2x", "url(h.png)"]

test "a lazily loaded address is found just as it is in src or srcset" (
  tags: List<(u8, u8, Bool)>,
) {
  var eager = "<a href=z>", lazy = "<a href=z>"
  for (element, value, is_set) in tags {
    name = elements[Int(element) % elements.size]
    attribute = "{if is_set { "srcset" } else { "src" }}='{values[Int(value) % values.size]}'"
    eager.add("<{name} {attribute} alt='Cake'></{name}>\n")
    lazy.add("<{name} data-{attribute} alt='Cake'></{name}>\n")
  }

  syntax = each(Syntax.all)
  expect scan(lazy, syntax) == scan(eager, syntax)
}

test "an element that has both src and data-src gives the links of both" {
  expect found(`<img src=a DATA-SRC=a data-srcset="b 2x" srcset="c 2x">`)
    == ["loads a", "loads a", "loads b", "loads c"]
}

test "no data- attribute but data-src and data-srcset holds an address or an anchor" {
  for name in [
    "href", "action", "formaction", "data", "poster", "background", "imagesrcset", "style", "id",
    "name", "lazy-src", "src-large", "data-src",
  ] {
    for element in elements[..] + ["form", "body", "base"] {
      expect scan("<{element} data-{name}='url(a)'>") == Page {}
    }
  }
}

test "lazily loaded pictures and frames are checked" {
  page = """
    <img src="blank.gif" data-src="img/Cake.jpg"><img data-srcset="img/pie.jpg 1x, img/gone.jpg 2x">
    <iframe data-src="map.html"></iframe><div data-src="nothing"></div><img data-src="">
    """
  sources = samples.sources([
    ("blank.gif", ""),
    ("img/cake.jpg", ""),
    ("img/pie.jpg", ""),
    ("index.html", page),
    ("map.html", ""),
  ])
  expect lines_after(sources, "")[5..10] == [
    "blank.gif 1 0 0",
    "img/cake.jpg 1 0 - unreachable",
    "img/pie.jpg 1 0 0",
    "index.html 0 5 0 missing, capitals",
    "map.html 1 0 0",
  ]
}

test "a lazily loaded picture is looked for from its own page" {
  sources = samples.sources([
    ("docs/a.html", `<img data-src="p.png">`),
    ("index.html", "<a href=docs/a.html>"),
    ("p.png", ""),
  ])
  expect lines_after(sources, "").has("Line 1: p.png → missing: docs/p.png")
  expect lines_after(sources, "5")[5..7] == ["p.png 0 0 - unreachable", ""]
}

test "styles in the page are read" {
  expect found(`<style>@import "a";</style><p style="background: url(&quot;b&quot;)"><style>url(c)`)
    == ["loads a", "loads b", "loads c"]
  expect found(`<svg><style/>url(a)</svg>`) == []
}

test "each address has the line of its tag, or its own line in a style" {
  text = "<a href=a>\r\n<!--\n--><img\nsrc=b>\n<style\n>\nurl(c)</style><a href=d>"
  expect scan(text).references.map(each => each.line) == [1, 3, 7, 7]
}

test "a link's caption is its text, or its picture's" {
  page =
    scan(`<a style="a:url(x)" href=a>Our <b>cakes</b></a> and <a href=b><img alt=Map><a id=c>More`)
  expect page.references.map(each => each.caption.trim()) == ["", "Our cakes", "Map"]
}

test "an anchor is an id or a link's name, with the same capitals" {
  page = scan(`<h1 id=Team><a name=old><input name=email><p id="café"><p id="a%20b">`)
  expect page.has_anchor(each("Team", "old", "caf%C3%A9", "a%20b", "", "Top", ":~:text=hello"))
  expect not page.has_anchor(each("team", "email", "gone:~:text=hello"))
}

test "the links and anchors inside a <template> count" {
  page = `<template><a href="a.html">a</a><p id="x"></p></template><a href="#x">x</a>`
  built = samples.site_of([("a.html", ""), ("index.html", page)])
  expect samples.report_lines(built) == [samples.clean]
  expect samples.row(built, "index.html") == (0, 2, 0) and samples.row(built, "a.html") == (1, 0, 1)
}

test "any text can be scanned" (text: Str) {
  _ = scan(text, each(Syntax.all))
  _ = srcset_addresses(text)
}
