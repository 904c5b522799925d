fn addresses(css: Str) -> List<Text> { references(css).map(found => copy found.address) }

test "url() is found however it's quoted" {
  written = each(`url(a.png)`, `URL( a.png )`, `url("a.png")`, `url( 'a.png' )`)
  expect addresses("p \{background:{written}}") == ["a.png"]
}

test "@import takes a string or a url()" {
  expect addresses(`@import"a.css"; @IMPORT /* b */ 'b.css' print; @import url(c.css);`)
    == ["a.css", "b.css", "c.css"]
}

test "each address of a late @import is refused, and none after its end" {
  css = `p {} @import url(a), url(b)` + each("; url(c)", " p \{ mask: url(c) }", "} url(c)")
  expect references(css).map(found => found.handling)
    == [:refused(:late_import), :refused(:late_import), :from_base]
}

// What may stand before and between a style sheet's @imports.
table Filler | text: Str {
  space      | " "
  comment    | "/* @import 'no'; */"
  hide       | "<!--"
  unhide     | "-->"
  charset    | `@charset "utf-8";`
  layers     | "@layer a,b;"
}

test "nothing that may come before an @import hides it" (gaps: List<List<Filler>>) {
  written = each(`@import"a"`, `@import 'a' print`, `@import url(a)`)
  css = gaps.map(gap => gap.map(filler => filler.text).join("") + "{written};").join("")
  expect addresses(css) == List.filled(gaps.size, copy "a")
}

test "image-set() takes strings, but its types and a font's formats aren't addresses" {
  expect addresses(`-webkit-image-set("a.avif" type("image/avif"), url(b.png) 2x, "c.png") "d"`)
    == ["a.avif", "b.png", "c.png"]
  expect addresses(`src: local("Sans"), url(a.woff2) format("woff2")`) == ["a.woff2"]
}

test "comments, strings and other functions hold no addresses" {
  expect addresses(`/* url(a) */ content: "url(b) \" url(c)"; x: curl(d) /*/ url(e)`) == []
  expect addresses(`fill: url(#shadow); background: url()`) == []
}

// Conditions, each with an address that isn't fetched. Some have marks that could seem to end one.
table Condition | text: Str {
  bare          | `(mask: url(no))`
  quoted        | `(mask: URL( "no" ))`
  unquoted      | `(mask: url(no no))`
  image_set     | `(background: image-set("no" 1x, url(no) 2x))`
  nested        | `(not ((a: b) or (mask: url(no))))`
  data_address  | `(mask: url(data:a;{no))`
  string        | `(content: ");{" url(no))`
  comment       | `/* ); { */ (mask: url(no))`
  escape        | `(a: \) \{ url(no))`
  braces        | `(--a: { b: url(no); @c })`
}

// Each has just one address that's fetched, which is FILE.
table Rule        | text: Str {
  plain           | `p { mask: url(FILE) }`
  supports        | `@supports CONDITION { p { mask: url(FILE) } }`
  tight           | `@SUPPORTS/**/CONDITION{p{mask:image-set("FILE" 1x)}}`
  nested          | `@media print { p { @supports not (CONDITION) { mask: url(FILE) } } }`
  imported        | `@import url(FILE) supports(CONDITION);`
  imported_layer  | `@import "FILE" layer(a) SUPPORTS(mask: url(no)) print;`
  unended_import  | `@import "#" supports(CONDITION) @import "FILE";`
  namespace       | `@namespace url(no); @NameSpace a url("no;"); a { mask: url(FILE) }`
  unended_space   | `@namespace a url(no) p { mask: url(FILE) }`
  only_looks_like | `.supports, .namespace { content: "@supports" /* @namespace */ url(FILE) }`
}

test "just the addresses that are fetched are found, each on its line" (
  rules: List<(Rule, Condition, List<Condition>)>,
) {
  var css = ""
  for at, (rule, first, others) in rules {
    condition = first.text + others.map(other => " and {other.text}").join("")
    css.add(rule.text.replace("CONDITION", condition).replace("FILE", "{at + 1}") + "\n")
  }

  expect references(css).map(found => (copy found.address, found.line))
    == List.filled_by(rules.size, at => ("{at + 1}", at + 1))
}

test "what looks like a comment or a bracket can be part of an address" {
  expect addresses(`url(a/*b.png) url("c (1).png")`) == ["a/*b.png", "c (1).png"]
}

test "escapes are decoded" {
  expect addresses(`url(a\ \(1\).png) url("caf\e9 .png") url(\110000)`)
    == ["a (1).png", "café.png", "\u{fffd}"]
  expect addresses("url('a\\\r\nb.png')") == ["ab.png"]
  expect addresses(`.it\'s { background: url(a.png) }`) == ["a.png"]
}

test "a string that isn't closed doesn't hide the next line" {
  expect addresses("content: 'oops\nbackground: url(a.png)") == ["a.png"]
}

test "each address has its line" {
  expect references("url(a)\r\n/*\n*/ url(b)\n\nurl(c)", 10).map(found => found.line)
    == [10, 12, 14]
}

type Piece = syntax(u8) | other(Text)

test "any text can be scanned" (pieces: List<Piece>) {
  syntax = [
    "url(",
    ")",
    "\"",
    "'",
    "\\",
    "/*",
    "*/",
    "\n",
    "@import",
    "e9",
    "image-set(",
    "@supports",
    "@namespace",
    "supports(",
    "(",
    "\{",
    ";",
  ]
  var css = ""
  for piece in pieces {
    css.add(match piece {
      :syntax(choice) => syntax[Int(choice) % syntax.size]
      :other(text) => text[..]
    })
  }

  for found in references(css) { expect 1 <= found.line <= css.count("\n") + 1 }
}
