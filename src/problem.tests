import ./folder { Source }
import ./samples

test "a file's problems are its own, with its broken links last" {
  site = Site.of(
    samples.sources([
      ("a.html", "<a href=gone><a href=index.html><a href=Index.html#gone>"),
      ("index.html", "<a href=https://example.org>"),
    ]) + [Source { path: "send.php", kind: :other, why_unread: "a server builds it" }]
  )
  expect all_in(site, 0) == [Problem.unreachable, :broken_link(0), :broken_link(2)]
  expect all_in(site, 1) == []
  expect all_in(site, 2) == [Problem.unread, :unreachable]
}
