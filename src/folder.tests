import file_details
import system { FakeDisk }
import ./samples { from_disk, report_lines }
import ./screens { down, lines_after }
import ./site { Site }

with Fs, Disk, FileInfo, FileControl = FakeDisk.new()

fn add_files(paths: [Str]) {
  for path in paths { Fs.files["site/{path}"] = copy "text".bytes }
}

fn unread(sources: [Source]) -> List<(Text, Text)> {
  sources.filter_map(source => (copy source.path, copy (try source.why_unread)))
}

expect kind_of("a/INDEX.HTM") == :page and kind_of("a.min.css") == :style_sheet
expect kind_of("html") == :other and kind_of("a.html/logo") == :other

test "every file is listed, and only pages and style sheets are read" {
  run_as_written()
  add_files(["index.html", "img/logo.png", "css/main.css", ".env"])
  expect read_all("site") == [
    Source { path: ".env", kind: :other },
    Source { path: "css/main.css", kind: :style_sheet, contents: copy "text".bytes },
    Source { path: "img/logo.png", kind: :other },
    Source { path: "index.html", kind: :page, contents: copy "text".bytes },
  ]
}

test "Git's folder is one entry" {
  run_as_written()
  add_files([".git/HEAD", ".git/refs/main"])
  expect read_all("site") == [Source { path: ".git/", kind: :folder }]
}

test "what can't be read is listed with the reason" {
  run_as_written()
  add_files(["index.html", "locked.html", "private/a.html"])
  file_details.chmod("site/locked.html", 0)
  file_details.chmod("site/private", 0)
  expect unread(read_all("site"))
    == [("locked.html", "access is denied"), ("private/", "access is denied")]
}

test "a symbolic link isn't followed" {
  run_as_written()
  add_files(["index.html"])
  file_details.make_symlink("index.html", "site/alias.html")
  file_details.make_symlink(".", "site/loop")
  sources = read_all("site")
  expect sources.size == 3 and sources[0].contents.is_empty()
  expect unread(sources).map(((path, _)) => copy path) == ["alias.html", "loop"]
}

test "a link to a symbolic link is fine, and one to a file below it is missing" {
  run_as_written()
  Fs.write_file("site/index.html", `<a href="a.pdf">a</a>` + "\n" + `<img src="pics/p.png">`)
  Fs.write_file("site/img/p.png", "")
  file_details.make_symlink("img", "site/pics")
  file_details.make_symlink("nowhere", "site/a.pdf")
  expect report_lines(Site.of(read_all("site"))) == [
    "Missing 1, Anchors 0, Capitals 0, Unreachable 2, Unread 2",
    "a.pdf",
    "  Not read: it's a symbolic link, which may not survive the handover.",
    "img/p.png",
    "  Unreachable: no other page or style sheet links here.",
    "index.html",
    "  Line 2: pics/p.png → missing: pics/p.png",
    "pics",
    "  Not read: it's a symbolic link, which may not survive the handover.",
    "  Unreachable: no other page or style sheet links here.",
  ]
}

test "a folder that isn't there is a failure" {
  run_as_written()
  expect read_all("site") fails io.Error { reason: :missing, .. }
}

test "whatever fails, each page is read whole, or it or its folder is marked as unread" {
  paths = ["a.html", "b/c.css", "b/d/e.html"]
  add_files(paths)
  sources = simulate(() => read_all("site")) catch _ { return }
  for path in paths {
    expect sources.any(source => if source.why_unread is none {
      source.path == path and source.contents == "text".bytes
    } else {
      source.path == path or (source.kind is :folder and path.starts_with(source.path))
    })
  }
}

test "a named pipe is listed as unread, and isn't waited on" {
  run_as_written()
  add_files(["index.html"])
  file_details.make_pipe("site/pipe.html", 0o644)
  expect unread(read_all("site")) == [("pipe.html", "it isn't an ordinary file")]
}

test "a PHP page is listed as unread, and links to it count as they do to any file" {
  sources = from_disk([
    ("index.html", `<a href="contact.php#form">c</a><img src="captcha.PHP">`),
    ("contact.php", `<img src="Map.png">`),
    ("captcha.PHP", ""),
    ("map.png", ""),
  ])
  expect lines_after(sources, "6")[1..3] == [
    "Not everything could be read, so some results may be wrong. See Unread.",
    "All 4 Missing 0 Anchors 0 Capitals 0 Unreachable 1 Unread 2",
  ]
  expect lines_after(sources, "6")[6..9]
    == ["captcha.PHP 1 0 0 unread", "contact.php 1 0 1 unread", ""]
  expect lines_after(sources, "6").has("Not read: a server builds it, so its links aren't checked.")
  expect lines_after(sources, "5")[6..8] == ["map.png 0 0 - unreachable", ""]
}

// What should be said of a file that's reachable, and has a broken link in it.
table Ending | text: Str       | tag: Str {
  html       | ".html"         | "missing"
  htm        | ".htm"          | "missing"
  xhtml      | ".xhtml"        | "missing"
  css        | ".css"          | "missing"
  php        | ".php"          | "unread"
  phtml      | ".phtml"        | "unread"
  shtml      | ".shtml"        | "unread"
  asp        | ".asp"          | "unread"
  aspx       | ".aspx"         | "unread"
  jsp        | ".jsp"          | "unread"
  cfm        | ".cfm"          | "unread"
  picture    | ".png"          | ""
  no_dot     | "-php"          | ""
  in_folder  | ".php/download" | ""
}

test "no page with a broken link has no problems, whatever it's called" (
  inner: Ending?,
  capitals: [Bool; 16],
) {
  ending = each(Ending.all)
  var name = each("", "a", "b/c") + (inner?.text else "")
  for at, byte in ending.text.bytes {
    name.push(if capitals[at] { byte.upper_ascii() } else { byte })
  }

  sources = from_disk([
    ("index.html", "<a href=z/{name}>"),
    ("z/{name}", "<style>p \{ background: url(/gone.png) }</style>"),
  ])
  lines = lines_after(sources, down)
  links_out = if ending.tag == "missing" { 1 } else { 0 }
  expect lines.any(line => line.ends_with(" 1 {links_out} 1 {ending.tag}".trim_end()))
  expect lines.has("No problems.") == ending.tag.is_empty()
  expect lines[1].starts_with("Not everything could be read") == (ending.tag == "unread")
}
