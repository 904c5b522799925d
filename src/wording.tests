import ./samples
import ./screens { lines_after }

test "each kind of address that can't name a file is explained" {
  (address, why) = each(
    ("../a.png", "climbs out of the folder"),
    ("a%2Fb.png", "%2F isn't a slash on every server"),
    ("file:///a.png", "only works on the author's computer"),
    ("https:/example.org", "doesn't begin with https:// and a host"),
  )
  expect lines_after(samples.sources([("index.html", "<img src={address}>")]), "")
    .has("Line 1: {address} → {why}")
}

test "a name that looks the same is explained" {
  sources = samples.sources([("index.html", "<a href=e%CC%81.pdf>"), ("é.pdf", "")])
  expect lines_after(sources, "")
    .has("Line 1: e%CC%81.pdf → capitals or accent encodings differ from é.pdf")
}

test "a link with the wrong capitals and a missing anchor is told of both" {
  expect lines_after(samples.sources([("a.html", "<a href=A.html#gone>")]), "")
    .has("Line 1: A.html#gone → capitals differ from a.html, and no #gone")
}

test "a home page with the wrong capitals, or outside the folder, is announced" {
  sources = samples.sources([("Index.html", "")])
  expect lines_after(sources, "")[1]
    == "No home page on a server: Index.html has the wrong capitals."
  expect home_warning(Site.of(sources, home: "../Index.html"))
    == "No home page: --home has to be in the folder."
}
