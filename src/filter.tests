import ./folder { Source }
import ./samples

fn picked(filter: Filter, sources: [Source]) -> List<Text> {
  site = Site.of(sources)
  filter.files(site).map(file => copy site.files[file].path)
}

test "each filter picks the files with its problem" {
  bakery = samples.bakery()
  expect picked(:everything, bakery).size == 8
  expect picked(:missing_targets, bakery) == ["menu/index.html"]
  expect picked(:missing_anchors, bakery) == ["about.html"]
  expect picked(:capitals, bakery) == ["about.html"]
  expect picked(:unreachable, bakery) == ["img/team.jpg", "old/a.html", "old/b.html"]
  expect picked(:unread, bakery) == []
}

test "wrong capitals are reported in an unreachable page, and beside a missing anchor" {
  sources = samples.sources([("a.html", "<a href=a.html><a href=A.html#gone>")])
  expect picked(each(Filter.capitals, :missing_anchors, :unreachable), sources) == ["a.html"]
}

test "an address that won't go with the folder is a missing target" {
  written = each("../logo.png", ".%2Flogo.png", "file:///logo.png", "http://localhost/logo.png")
  sources = samples.sources([("a.html", "<img src={written}>"), ("logo.png", "")])
  expect picked(:missing_targets, sources) == ["a.html"]
}

test "an address that only looks like a link to another site is a missing target" {
  written = each("https:/example.org/", "https://", "localhost:8000/a.html", "http://localhost./")
  expect picked(:missing_targets, samples.sources([("a.html", "<a href={written}>")])) == ["a.html"]
}

expect picked(:unread, [Source { path: "a/", kind: :folder, why_unread: "denied" }]) == ["a/"]
