// Small sites whose verdicts have to agree with what a visitor's browser does. Each is read from a
// disk, as the program reads it.
import io
import system { FakeDisk }
import ./folder
import ./hosting { Hosting }
import ./report
import ./site { Site }

with Fs, Disk, FileInfo, FileControl = FakeDisk.new()

const clean = "Missing 0, Anchors 0, Capitals 0, Unreachable 0, Unread 0"
const no_links_here = "  Unreachable: no other page or style sheet links here."

// Takes each file's path and contents.
fn site_of(files: [(Str, Str)], hosting: Hosting = Hosting {}) -> Site {
  run_as_written()
  io.remove_tree("site")
  for (path, text) in files { Fs.write_file("site/{path}", text) }
  Site.of(folder.read_all("site"), hosting: hosting)
}

fn Site.report(self) -> List<Text> { report.text(self).lines().map(line => copy line) }

// A file's links in, its links out and its clicks from the home page.
fn Site.row(self, path: Str) -> (Size, Size, Size?) {
  file = @find(path) else panic("the site has it")
  (@files[file].links_in.size, @files[file].links_out.size, @trails.clicks_to(file))
}

fn site_with_sheet(css: Str) -> Site {
  site_of([("index.html", "<link rel=stylesheet href=a.css>"), ("a.css", css), ("b.css", "")])
}

test "an @import after a rule is reported and leads nowhere, wherever it points" {
  rule = `p { color: red }`
  imports = `@import "b.css";` + "\n@import url(https://fonts.example/f.css);"
  expect site_with_sheet("{rule}\n{imports}").report() == [
    "Missing 1, Anchors 0, Capitals 0, Unreachable 1, Unread 0",
    "a.css",
    "  Line 2: b.css → browsers ignore an @import after other rules",
    "  Line 3: https://fonts.example/f.css → browsers ignore an @import after other rules",
    "b.css",
    no_links_here,
  ]
  expect site_with_sheet("{imports}\n{rule}").report() == [clean]
}

test "no comment, statement or other <style> makes an @import late" {
  page = `<style><!-- /* p { } */ @layer a, b; @import "b.css"; @import url(c.css); `
    + `p { color: red } --></style><style>@import "d.css";</style>`
  built = site_of([("index.html", page), ("b.css", ""), ("c.css", ""), ("d.css", "")])
  expect built.report() == [clean] and built.row("index.html") == (0, 3, 0)
}
