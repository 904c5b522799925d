// Sites for tests, which need no disk.
import ./folder { Source }

// Takes each file's path and contents.
pub fn sources(files: [(Str, Str)]) -> List<Source> {
  files.map(((path, text)) => Source {
    path,
    kind: folder.kind_of(path),
    contents: copy text.bytes,
  })
}

// A site with one of each problem.
pub fn bakery() -> List<Source> {
  sources([
    ("about.html", `<a href="menu/#cakes">Cakes</a>` + "\n" + `<img src="img/Team.jpg">`),
    ("css/main.css", `body { background: url(../img/paper.png) }`),
    ("img/paper.png", ""),
    ("img/team.jpg", ""),
    ("index.html", `<link rel=stylesheet href=css/main.css><a href=about.html>About</a>`),
    ("menu/index.html", `<h2 id=bread><a href=prices.pdf>Prices</a><a href="https://example.org">`),
    ("old/a.html", `<a href=b.html>`),
    ("old/b.html", `<a href=a.html><a href=/>`),
  ])
}
