// Helpers that make sites for tests, and say what was found in them.
import system { FakeDisk }
import ./address { Destination }
import ./catalog { Target }
import ./folder { Source }
import ./hosting { Hosting }
import ./hosting_options
import ./report
import ./site { Site }
import ./wording

// Takes each file's path and contents.
pub fn sources(files: [(Str, Str)]) -> List<Source> {
  files.map(((path, text)) => Source {
    path,
    kind: folder.kind_of(path),
    contents: copy text.bytes,
  })
}

// Like `sources`, but the files are read back from a disk as the program reads them. So they're
// sorted by path, and a page that a server builds is marked as unread.
pub fn from_disk(files: [(Str, Str)]) -> List<Source> {
  run_as_written()
  var disk = FakeDisk.new()
  for (path, text) in files { disk.files["site/{path}"] = copy text.bytes }
  with Fs, Disk, FileInfo, FileControl = take disk { folder.read_all("site") }
}

pub fn site_of(files: [(Str, Str)], hosting: Hosting = Hosting {}) -> Site {
  Site.of(sources(files), hosting: hosting)
}

// What --at and --was give.
pub fn hosted_at(written: Str, was: [Text] = []) -> Hosting {
  hosting_options.read(written, was) catch _ { panic("it's valid") }
}

// A site with one of each problem.
pub fn bakery() -> List<Source> {
  sources([
    ("about.html", `<a href="menu/#cakes">Cakes</a>` + "\n" + `<img src="img/Team.jpg">`),
    ("css/main.css", `body { background: url(../img/paper.png) }`),
    ("img/paper.png", ""),
    ("img/team.jpg", ""),
    ("index.html", `<link rel=stylesheet href=css/main.css><a href=about.html>About</a>`),
    ("menu/index.html", `<h2 id=bread><a href=prices.pdf>Prices</a><a href="https://example.org">`),
    ("old/a.html", `<a href=b.html>`),
    ("old/b.html", `<a href=a.html><a href=/>`),
  ])
}

pub fn targets(site: Site) -> List<Target> { site.links.map(link => copy link.target) }

// Each file's clicks from the home page.
pub fn clicks(site: Site) -> List<Size?> {
  List.filled_by(site.files.size, file => site.trails.clicks_to(file))
}

// What's said of each link.
pub fn outcomes(site: Site) -> List<Text> { site.links.map(link => wording.outcome(site, link)) }

// A file's links in, its links out and its clicks from the home page.
pub fn row(site: Site, path: Str) -> (Size, Size, Size?) {
  file = site.find(path) else panic("the site has it")
  (site.files[file].links_in.size, site.files[file].links_out.size, site.trails.clicks_to(file))
}

pub fn report_lines(site: Site) -> List<Text> { report.text(site).lines().map(line => copy line) }

// Lines that many reports have.
pub const clean = "Missing 0, Anchors 0, Capitals 0, Unreachable 0, Unread 0"
pub const no_links_here = "  Unreachable: no other page or style sheet links here."

// Where an address in `file` leads, with no <base> and no options.
pub fn from_file(file: Str, written: Str) -> Destination {
  address.resolve(address.base_of(file, none), written)
}

// What's said of a link in docs/b.html, which comes after the tags in `before`.
pub fn from_docs(
  written: Str,
  hosting: Hosting = hosted_at("https://ann.example/bakery/"),
  before: Str = "",
) -> Text {
  page = "{before}<a href='{written}'>"
  copy outcomes(site_of([("index.html", ""), ("a.html", ""), ("docs/b.html", page)], hosting))[0]
}

// What's said of many links.
pub const outside = "outside the site, not checked"
pub const leaves = "leaves the site's folder"
