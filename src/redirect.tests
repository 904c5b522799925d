import ./page
import ./samples { clean, from_disk, no_links_here, outcomes, report_lines, row }
import ./site { Site }

test "a redirect is found" {
  content = each("0;url=a.html", "1.5 ; URL = 'a.html'", "0, a.html")
  expect page.scan(`<meta http-equiv=Refresh content="` + content + `">`).references
    == [Reference { address: "a.html", way: :automatic, line: 1 }]
  expect page.scan(`<meta http-equiv=refresh content=30>`).references == []
}

fn site_with_refresh(content: Str) -> Site {
  text = "<meta http-equiv=\"refresh\" content=\"{content}\">"
  Site.of(from_disk([("index.html", text), ("about.html", "")]))
}

test "a redirect with a delay takes no click" {
  built = site_with_refresh(each("0; url=about.html", " .5,URL='about.html'", "3; about.html"))
  expect report_lines(built) == [clean] and row(built, "about.html") == (1, 0, 0)
}

test "a redirect with no delay is reported, and leads nowhere" {
  expect report_lines(site_with_refresh(each("url=about.html", "; URL='about.html'"))) == [
    "Missing 1, Anchors 0, Capitals 0, Unreachable 1, Unread 0",
    "about.html",
    no_links_here,
    "index.html",
    "  Line 1: about.html → browsers ignore a redirect with no delay",
  ]
}

test "a refresh with neither a delay nor a url= is no link" {
  built = site_with_refresh("no-cache")
  expect report_lines(built)
    == ["Missing 0, Anchors 0, Capitals 0, Unreachable 1, Unread 0", "about.html", no_links_here]
  expect row(built, "index.html") == (0, 0, 0)
}

test "a refresh with no delay and nothing after its url= is no link" {
  expect site_with_refresh("url={each("", " ", "''")}").links == []
}

// How a refresh's content may begin.
table Start | text: Str   | is_delay: Bool {
  zero      | "0"         | true
  long      | "120"       | true
  fraction  | "1.5"       | true
  half      | ".5"        | true
  dot       | "."         | true
  nothing   | ""          | false
  negative  | "-1"        | false
  positive  | "+1"        | false
  word      | "url"       | false
  setting   | "max-age=0" | false
  hard      | "\u{a0}0"   | false  // It isn't a space to a browser.
}

test "a redirect leads to its page exactly when it begins with a delay" (
  start: Start,
  spaces: [u8; 4],
) {
  gaps = spaces.map(choice => ["", " ", "\t\n\x0c"][Int(choice) % 3])
  key = each("", "url{gaps[2]}={gaps[3]}", "URL=")
  target = each("about.html", "'about.html'", "&quot;about.html&quot;")
  built = site_with_refresh("{gaps[0]}{start.text}{each(";", ",", " ;")}{gaps[1]}{key}{target}")

  expected: List<Text> = match (start.is_delay, key.is_empty()) {
    (true, _) => ["about.html"]
    (false, false) => ["browsers ignore a redirect with no delay"]
    (false, true) => []
  }

  expect outcomes(built) == expected
  expect built.links.all(link => link.reference.address == "about.html")
  expect row(built, "about.html").2 == if start.is_delay { some(0) } else { none }
}

test "any text can be read as a redirect" (text: Str) {
  _ = reference_in(text, 1)
  _ = followed_address(text)
  _ = ignored_address(text)
}
