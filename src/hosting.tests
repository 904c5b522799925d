import ./samples
import ./site { Site }
import ./wording

// What's said of each link.
fn outcomes(files: [(Str, Str)], hosting: Hosting) -> List<Text> {
  built = Site.of(samples.sources(files), hosting: hosting)
  built.links.map(link => wording.outcome(built, link))
}

test "bare pages are found only if the host has them" {
  (address, with_bare_pages, without) = each(
    ("about#team", "about.html", "missing: about"),
    ("about#nope", "no #nope in about.html", "missing: about"),
    ("/About", "capitals differ from about.html", "missing: About"),
    ("about/", "missing: about/index.html", "missing: about/index.html"),
    ("docs", "docs.html", "docs/index.html"),
    ("docs/", "docs/index.html", "docs/index.html"),
    ("news", "news/index.html", "news/index.html"),
    ("notes", "notes", "notes"),
  )
  page = "<a href='{address}'>"
  files: List<(Str, Str)> = [
    ("index.html", page),
    ("about.html", `<p id="team">`),
    ("docs.html", ""),
    ("docs/index.html", ""),
    ("news/index.html", ""),
    ("notes", ""),
    ("notes.html", ""),
  ]
  expect outcomes(files, Hosting { has_bare_pages: true }) == [with_bare_pages]
  expect outcomes(files, Hosting {}) == [without]
}

test "the home page may be a bare page" {
  sources = samples.sources([("start.html", "")])
  expect Site.of(sources, "start", Hosting { has_bare_pages: true }).home == :exact(0)
}
