import ./samples { clicks, site_of, targets }

test "a style sheet's addresses are resolved from it, and not from the page that uses it" {
  site = site_of([
    ("index.html", "<link href=css/a.css><style>p \{ background: url(b.png) }</style>"),
    ("css/a.css", "url(b.png) url(c.png)"),
    ("css/b.png", ""),
    ("c.png", ""),
  ])
  expect targets(site) == [:exact(1), :missing("b.png"), :exact(2), :missing("css/c.png")]
}

test "links in come from other files, and links out are all that a file has" {
  site = site_of([
    ("a.html", "<a href=#top><a href=b.html><a href=B.html><a href=mailto:ann>"),
    ("b.html", ""),
  ])
  expect site.files[0].links_out == [0, 1, 2, 3] and site.files[0].links_in == []
  expect site.files[1].links_out == [] and site.files[1].links_in == [1, 2]
}

test "an anchor is looked for in the page that the link leads to, even with the wrong capitals" {
  site = site_of([
    (
      "a.html",
      "<a id=x href=#x><a href=b.html#x><a href=b.html#y><a href=B.html#x><a href=c.pdf#x>",
    ),
    ("b.html", "<p id=y>"),
    ("c.pdf", ""),
  ])
  expect site.links.map(link => link.lacks_anchor) == [false, true, false, true, false]
}

test "a page that couldn't be read isn't said to lack an anchor" {
  unread = Source { path: "b.html", kind: :page, why_unread: "access is denied" }
  site = Site.of(samples.sources([("a.html", "<a href=b.html#x>")]) + [unread])
  expect targets(site) == [:exact(1)] and not site.links[0].lacks_anchor
}

test "pages that link only to each other are unreachable, and so is what they load" {
  site = site_of([
    ("index.html", ""),
    ("a.html", "<a href=b.html><a href=/><img src=c.png>"),
    ("b.html", "<a href=a.html>"),
    ("c.png", ""),
  ])
  expect clicks(site) == [0, none, none, none]
}

test "only a click counts as one, and naming a page in a <link> doesn't lead to it" {
  site = site_of([
    ("index.html", "<iframe src=a.html></iframe><link rel=canonical href=d.html>"),
    ("a.html", "<a href=b.html#gone>"),
    ("b.html", "<img src=c.png>"),
    ("c.png", ""),
    ("d.html", ""),
  ])
  expect clicks(site) == [0, 0, 1, 1, none]
}

test "a link with the wrong capitals leads somewhere only on a laptop" {
  site = site_of([("index.html", "<a href=A.html>"), ("a.html", "")])
  expect clicks(site) == [0, none] and site.laptop_trails.clicks_to(1) == 1
}

test "a home page with the wrong capitals is the start only on a laptop" {
  site = site_of([("Index.html", "")])
  expect site.home == :other_capitals(0)
  expect clicks(site) == [none] and site.laptop_trails.clicks_to(0) == 0
}

test "another page can be the home page" {
  sources = samples.sources([("index.html", ""), ("en/start.html", "")])
  expect clicks(Site.of(sources, home: "en/start.html")) == [none, 0]
  expect clicks(Site.of(sources, home: "gone.html")) == [none, none]
}
