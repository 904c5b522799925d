import ./samples { from_disk, outcomes, report_lines, row }
import ./site { Site }

fn locate(paths: List<Text>, written: Str, has_bare_pages: Bool = false) -> Target {
  destination = address.resolve(:inside(Place.of_file("index.html")), written)
  Catalog.of(paths).locate(destination, has_bare_pages)
}

test "capitals matter in a file's name, its extension and its folders" {
  expect locate(["img/logo.png"], "img/logo.png") == :exact(0)
  written = each("img/Logo.png", "img/logo.PNG", "IMG/logo.png", "img/%4Cogo.png")
  expect locate(["img/logo.png"], written) == :other_capitals(0)
}

test "capitals beyond ASCII matter, and so does how an accent is encoded" {
  expect locate(["café.html"], each("CAFÉ.html", "cafe\u{301}.html")) == :other_capitals(0)
  expect locate(["café.html"], "cafe.html") == :missing("cafe.html")
}

test "capitals are told in any alphabet, whichever side has them" {
  (small, large) = each(
    ("меню", "МЕНЮ"),
    ("οδός", "ΟΔΌΣ"),  // a final sigma
    ("straße", "STRAẞE"),
    ("smørrebrød", "SMØRREBRØD"),
    ("ǆep", "ǅep"),                // a letter with three cases
    ("phở", "PHO\u{309}\u{31b}"),  // two accents, in the other order
    ("𐐨", "𐐀"),                    // four bytes long
  )
  expect locate(["{small}/a.html"], "{large}/a.html") == :other_capitals(0)
  expect locate(["{large}.html"], "{small.percent_encode()}.html") == :other_capitals(0)
}

test "every letter matches its capital" {
  var tried = 0
  for code in 0..0x20000 {
    letter = Char.of(u32(code)) else continue
    capital = unicode.upper_char(letter)

    // The I of a dotless ı is taken for the capital of i.
    if capital == letter or letter == 'ı' { continue }
    expect locate(["{letter}.png"], "{capital}.png") == :other_capitals(0)
    expect locate(["{capital}.png"], "{letter}.png") == :other_capitals(0)
    tried += 1
  }

  expect tried > 1400
}

test "a name that differs in more than its capitals is missing" {
  (file, written) = each(
    ("a.html", "а.html"),  // Cyrillic
    ("a.html", "ａ.html"),
    ("é.html", "È.html"),
    ("straße.html", "STRASSE.html"),
    ("ılık.html", "ILIK.html"),
    ("a b.html", "ab.html"),
  )
  expect locate([file], written) == :missing(written)
}

test "of two files that differ only in capitals, a link gets the one that it names" {
  expect locate(["A.png", "a.png"], "A.png") == :exact(0)
  expect locate(["A.png", "a.png"], "a.png") == :exact(1)
}

test "a folder's address leads to its index page" {
  expect locate(["docs/index.htm", "docs/index.html"], each("docs", "docs/", "docs/.")) == :exact(1)
  expect locate(["docs/Index.html", "docs/index.htm"], "docs/") == :exact(1)
  expect locate(["docs/Index.html"], each("docs", "docs/")) == :other_capitals(0)
  expect locate(["docs/a.html"], "docs/") == :missing("docs/index.html")
}

test "a folder has three index pages, in order, and an exact one beats other capitals" (
  is_there: [Bool; 9],
) {
  names = [
    "index.html", "index.htm", "index.php", "Index.html", "index.HTM", "INDEX.php", "index.asp",
    "index.xhtml", "default.html",
  ]
  (written, folder) = each(("/", ""), ("a/", "a/"), ("a", "a/"), ("a/b/..", "a/"))
  present = List.filled_by(names.size, at => at).filter(at => is_there[at])
  paths = present.map(at => folder + names[at])
  expect locate(paths, written, has_bare_pages: each(false, true)) == match present.first() {
    some(0..=2) => :exact(0)
    some(3..=5) => :other_capitals(0)
    else => :missing(if written == "a" { "a" } else { "{folder}index.html" })
  }
}

test "a folder's address leads to its index.php, if it has no other index page" {
  links = ["blog/", "blog#latest", "news/", "shop/", "pay/", "faq/"]
  page = links.map(link => "<a href='{link}'>").join("\n")
  built = Site.of(from_disk([
    ("index.html", page),
    ("blog/index.php", ""),
    ("news/index.htm", ""),
    ("news/index.php", ""),
    ("shop/Index.php", ""),
    ("pay/index.asp", ""),
  ]))
  expect outcomes(built) == [
    "blog/index.php",
    "blog/index.php",
    "news/index.htm",
    "capitals differ from shop/Index.php",
    "missing: pay/index.html",
    "missing: faq/index.html",
  ]
  expect row(built, "blog/index.php") == (2, 0, 1)
  expect report_lines(built)[0] == "Missing 1, Anchors 0, Capitals 1, Unreachable 3, Unread 4"
}

test "the home page may be index.php" {
  built = Site.of(from_disk([("index.php", "")]))
  expect row(built, "index.php") == (0, 0, 0)
  expect report_lines(built) == [
    "Missing 0, Anchors 0, Capitals 0, Unreachable 0, Unread 1",
    "index.php",
    "  Not read: a server builds it, so its links aren't checked.",
  ]
}

test "a file isn't a folder, and no extension is guessed" {
  expect locate(["a.html"], each("a.html/", "a")) is :missing(_)
}

test "with bare pages, the first name that's there wins, and an exact one beats other capitals" {
  names: List<Text> = ["a", "a.html", "a/index.html", "a/index.htm"]
  first = each(0..4)
  expect locate(names[first..].reversed(), "a", has_bare_pages: true) == :exact(3 - first)

  capitalized = names.map(name => name.upper_ascii())
  expect locate(capitalized[first..].reversed(), "a", has_bare_pages: true)
    == :other_capitals(3 - first)
  expect locate(capitalized + [names[first]], "a", has_bare_pages: true) == :exact(4)
}

test "with bare pages, only .html is added, and never after a slash" {
  expect locate(["a.htm", "a.xhtml", "a.php"], "a", has_bare_pages: true) == :missing("a")
  expect locate(["a.html", "a/.html"], each("a/", "a/."), has_bare_pages: true)
    == :missing("a/index.html")
}

test "an address that leaves the folder matches no file" {
  expect locate(["a.html"], "../a.html") == :flawed(:above_top)
  expect locate(["a.html"], "file:///a.html") == :flawed(:this_computer)
  expect locate(["a.html"], "https://example.org/a.html") == :elsewhere
}

test "an escaped slash names no file, even one that has %2F in its name" {
  paths: List<Text> = ["a%2Fb.html", "a/b.html"]
  expect locate(paths, each("a%2Fb.html", "a%2fb.html")) == :flawed(:escaped_slash)
  expect locate(paths, "a%252Fb.html") == :exact(0)
}

test "an address that ends in a slash is fine only with an index page of exactly that name" (
  is_there: [Bool; 8],
) {
  names = [
    "a", "a.html", "a.php", "a/.html", "a/Index.php", "a/index.php/", "index.php", "a/index.php",
  ]
  paths = List.filled_by(names.size, at => at).filter(at => is_there[at]).map(at => copy names[at])
  written = each("a/", "/a//", "%61/", "./b/../a/?q#part", `a\`)
  expect (locate(paths, written, has_bare_pages: each(false, true)) is :exact(_))
    == paths.has("a/index.php")
}
