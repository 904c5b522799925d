import file_details
import system { FakeDisk }

with Fs, Disk, FileInfo, FileControl = FakeDisk.new()

fn add_files(paths: [Str]) {
  for path in paths { Fs.files["site/{path}"] = copy "text".bytes }
}

fn unread(sources: [Source]) -> List<(Text, Text)> {
  sources.filter_map(source => (copy source.path, copy (try source.why_unread)))
}

expect kind_of("a/INDEX.HTM") == :page and kind_of("a.min.css") == :style_sheet
expect kind_of("html") == :other and kind_of("a.html/logo") == :other

test "every file is listed, and only pages and style sheets are read" {
  run_as_written()
  add_files(["index.html", "img/logo.png", "css/main.css", ".env"])
  expect read_all("site") == [
    Source { path: ".env", kind: :other },
    Source { path: "css/main.css", kind: :style_sheet, contents: copy "text".bytes },
    Source { path: "img/logo.png", kind: :other },
    Source { path: "index.html", kind: :page, contents: copy "text".bytes },
  ]
}

test "Git's folder is one entry" {
  run_as_written()
  add_files([".git/HEAD", ".git/refs/main"])
  expect read_all("site") == [Source { path: ".git/", kind: :folder }]
}

test "what can't be read is listed with the reason" {
  run_as_written()
  add_files(["index.html", "locked.html", "private/a.html"])
  file_details.chmod("site/locked.html", 0)
  file_details.chmod("site/private", 0)
  expect unread(read_all("site"))
    == [("locked.html", "access is denied"), ("private/", "access is denied")]
}

test "a symbolic link isn't followed" {
  run_as_written()
  add_files(["index.html"])
  file_details.make_symlink("index.html", "site/alias.html")
  file_details.make_symlink(".", "site/loop")
  sources = read_all("site")
  expect sources.size == 3 and sources[0].contents.is_empty()
  expect unread(sources).map(((path, _)) => copy path) == ["alias.html", "loop"]
}

test "a folder that isn't there is a failure" {
  run_as_written()
  expect read_all("site") fails io.Error { reason: :missing, .. }
}

test "whatever fails, each page is read whole, or it or its folder is marked as unread" {
  paths = ["a.html", "b/c.css", "b/d/e.html"]
  add_files(paths)
  sources = simulate(() => read_all("site")) catch _ { return }
  for path in paths {
    expect sources.any(source => if source.why_unread is none {
      source.path == path and source.contents == "text".bytes
    } else {
      source.path == path or (source.kind is :folder and path.starts_with(source.path))
    })
  }
}

test "a named pipe is listed as unread, and isn't waited on" {
  run_as_written()
  add_files(["index.html"])
  file_details.make_pipe("site/pipe.html", 0o644)
  expect unread(read_all("site")) == [("pipe.html", "it isn't an ordinary file")]
}
