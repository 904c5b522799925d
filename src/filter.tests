import ./folder { Source }
import ./samples

fn picked(filter: Filter, sources: [Source]) -> List<Text> {
  site = Site.of(sources)
  filter.files(site).map(file => copy site.files[file].path)
}

test "each filter picks the files with its problem" {
  bakery = samples.bakery()
  expect picked(:everything, bakery).size == 8
  expect picked(:missing_targets, bakery) == ["menu/index.html"]
  expect picked(:missing_anchors, bakery) == ["about.html"]
  expect picked(:capitals, bakery) == ["about.html"]
  expect picked(:unreachable, bakery) == ["img/team.jpg", "old/a.html", "old/b.html"]
  expect picked(:unread, bakery) == []
}

test "wrong capitals are reported in an unreachable page, and beside a missing anchor" {
  sources = samples.sources([("a.html", "<a href=a.html><a href=A.html#gone>")])
  expect picked(each(Filter.capitals, :missing_anchors, :unreachable), sources) == ["a.html"]
}

test "an address that won't go with the folder is a missing target" {
  written = each("../logo.png", ".%2Flogo.png", "file:///logo.png", "http://localhost/logo.png")
  sources = samples.sources([("a.html", "<img src={written}>"), ("logo.png", "")])
  expect picked(:missing_targets, sources) == ["a.html"]
}

test "so is one that only looks like a link to another site" {
  written = each("https:/example.org/", "https://", "localhost:8000/a.html", "http://localhost./")
  expect picked(:missing_targets, samples.sources([("a.html", "<a href={written}>")])) == ["a.html"]
}

expect picked(:unread, [Source { path: "a/", kind: :folder, why_unread: "denied" }]) == ["a/"]

// A tiny site, whose links are often broken. Page 0 is the home page.
type PageNumber = Int where 0 <= it <= 5
type Spelling = relative | from_top | capitalized | with_anchor | with_lost_anchor
data Written { from: PageNumber, to: PageNumber, spelling: Spelling, is_frame: Bool }

const paths = ["index.html", "a.html", "x/a.html", "x/b.html", "x/y/a.html", "x/gone.html"]
const page_count = 5  // The last path has no page.

fn Written.tag(self) -> Text {
  up = "../".repeat(paths[@from].count("/"))
  address = match @spelling {
    :relative => "{up}{paths[@to]}"
    :from_top => "/{paths[@to]}"
    :capitalized => "{up}{paths[@to].upper_ascii()}"
    :with_anchor => "{up}{paths[@to]}#part{@to}"
    :with_lost_anchor => "{up}{paths[@to]}#part{@to + 1}"
  }

  if @is_frame { "<iframe src={address}></iframe>" } else { "<a href={address}>" }
}

// The fewest clicks to each page, by trying every link as many times as there are pages.
fn model_clicks(links: [Written]) -> List<Int?> {
  var clicks: List<Int?> = [0, none, none, none, none, none]
  for _ in 0..page_count {
    for link in links {
      if link.spelling is not :capitalized
          and link.to < page_count
          and clicks[link.from] is some(before) {
        after = if link.is_frame { before } else { before + 1 }
        clicks[link.to] = min(after, clicks[link.to] else after)
      }
    }
  }

  clicks
}

test "from its HTML, a site gets the problems that were written into it" (links: List<Written>) {
  site = Site.of(List.filled_by(page_count, page => Source {
    path: paths[page],
    kind: :page,
    contents: concat([
      "<p id=part{page}>",
      links.filter(link => link.from == page).map(link => link.tag()).join(""),
    ]),
  }))

  clicks = model_clicks(links)
  for page in 0..page_count {
    own = links.filter(link => link.from == page)
    found = own.filter(link => link.to < page_count)
    expect Filter.missing_targets.picks(site, page) == (found.size < own.size)
    expect Filter.capitals.picks(site, page) == found.any(link => link.spelling is :capitalized)
    expect Filter.missing_anchors.picks(site, page)
      == found.any(link => link.spelling is :with_lost_anchor)
    expect Filter.unreachable.picks(site, page) == (clicks[page] is none)
    expect site.trails.clicks_to(page) == clicks[page]
    expect site.files[page].links_in.size
      == links.count(link => link.to == page and link.from != page and link.from < page_count)
  }
}
