import ./samples { site_of, targets }

test "in XHTML, a script that closes itself doesn't hide the rest of the page" {
  site = site_of([
    ("a.xhtml", `<html><script src="b.js"/><h1 id="x"/><a href="#x"/><img src="C.png"/></html>`),
    ("b.js", ""),
    ("c.png", ""),
  ])
  expect targets(site) == [:exact(1), :exact(0), :other_capitals(2)]
  expect not site.links[1].lacks_anchor
}

// HTML reads what's inside each of these in a way of its own, and XML doesn't.
type Element =
  | script
  | style
  | title
  | textarea
  | iframe
  | noframes
  | noembed
  | xmp
  | plaintext
  | svg
  | math
  | br

type Filling = self_closed | empty | cdata | comment | escaped

test "in XHTML, no element hides a link or makes one up" (pieces: List<(Element, Filling)>) {
  var text = `<?xml version="1.0"?><html>`
  for at, (element, filling) in pieces {
    name = element.name
    decoy = "1 > 0 </{name}><a href='decoy'/>"
    text.add(match filling {
      :self_closed => "<{name}/>"
      :empty => "<{name}></{name}>"
      :cdata => "<{name}>//<![CDATA[{decoy}]]></{name}>"
      :comment => "<{name}><!--{decoy}--></{name}>"
      :escaped => "<{name}>{decoy.replace("<", "&lt;")}</{name}>"
    })

    text.add("url(decoy)<a href='{at}'/><style><![CDATA[url(&{at})]]></style>\n")
  }

  site = site_of([(each("a.xhtml", "A.XHTML"), text + "</html>")])
  expect site.links.map(link => "{link.reference.line}: {link.reference.address}")
    == List.filled_by(pieces.size, at => at).flat_map(at => ["{at + 1}: {at}", "{at + 1}: &{at}"])
}
