import ./folder { Source }
import ./samples { site_of, targets }
import ./site { Site, scan }

test "a page that isn't UTF-8 is read" {
  latin_1 = concat(["<a href=caf", [0xe9], ".html>"])
  utf_16 = concat([
    [0xff, 0xfe],
    "<a href=caf".bytes.flat_map(c => [c, 0]),
    [0xe9, 0],
    ".html>".bytes.flat_map(c => [c, 0]),
  ])
  for contents in [latin_1, utf_16] {
    expect targets(Site.of([Source { path: "café.html", kind: :page, contents }])) == [:exact(0)]
  }
}

test "a style sheet's @charset is obeyed" {
  contents = concat([`@charset "utf-8"; /* `, [0xa9], " */ url(café.png)"])
  built = Site.of(
    [Source { path: "a.css", kind: :style_sheet, contents }] + samples.sources([("café.png", "")])
  )
  expect targets(built) == [:exact(1)]
}

test "each kind of file is read in the encoding that it declares" {
  encodings: List<(Str, Str, List<u8>)> = [
    ("UTF-8", "é", [0xc3, 0xa9]),
    // A file that can say so in ASCII isn't UTF-16, and browsers take it for UTF-8.
    ("utf-16", "é", [0xc3, 0xa9]),
    ("iso-8859-1", "Ã©", [0xc3, 0xa9]),
    ("iso-8859-2", "ł", [0xb3]),
    ("windows-1251", "ю", [0xfe]),
    ("Shift_JIS", "表", [0x95, 0x5c]),  // It ends with the byte of a backslash.
  ]
  (label, name, encoded) = each(encodings)
  (path, start, end) = each(
    ("a.html", "<meta charset={label}><img src='", "'>"),
    (
      "a.xhtml",
      "<?xml version='1.0' encoding='{label}'?><meta charset='koi8-r'/><img src='",
      "'/>",
    ),
    ("a.css", "@charset \"{label}\"; /* <meta charset=koi8-r> */ url('", "')"),
  )
  damage: List<u8> = each([], [0x81])
  contents = concat([start, encoded, end, damage])
  expect scan(Source { path, kind: folder.kind_of(path), contents }).references[0].address == name
}

test "a CR alone ends a line" {
  built = site_of([("a.css", "p \{ content: 'oops\r}\rp \{ background: url(b.png) }")])
  expect built.links.map(link => link.reference.line) == [3]
}

test "how a file's lines end changes nothing that's found in it" (choices: List<u8>) {
  lines = [
    "", "<a href='a", "'>", "<style>", "</style>", "url(b)", "'open", "url('c\\", "<!--", "-->",
  ]
  chosen = choices.map(choice => lines[Int(choice) % lines.size])
  path = each("a.html", "a.xhtml", "a.css")
  expect site_of([(path, chosen.join(each("\r", "\r\n")))]).links
    == site_of([(path, chosen.join("\n"))]).links
}
