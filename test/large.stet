// Opens a site that's far larger than a freelancer's, with the longest trail that it could have.
// Then it saves a report in which every link but those to the next page is broken.
import io
import ./driver { Driver }

const page_count = 5000
const back_links = 50

fn name_of(page: Int) -> Text {
  if page == 0 { "index.html" } else { "page{page.zero_pad(4)}.html" }
}

fn main() {
  // Each page links to the next, which the last one lacks, and to many before it.
  io.make_folders("site")
  for page in 0..page_count {
    var text = "<h1 id=title>Page {page}</h1><a href={name_of(page + 1)}>Next</a>\n"
    for link in 0..back_links {
      text.add("<p><a href={name_of(page * link / back_links)}#title>Earlier</a>\n")
    }

    io.save("site/{name_of(page)}", text, durable: false)
  }

  var program = Driver.start()
  program.wait_for("Missing 1   Anchors 0   Capitals 0   Unreachable 0")
  program.press("2\r")
  program.wait_for("Shortest trail: 4,999 clicks")
  program.wait_for("missing: page5000.html")

  for page in 0..page_count {
    path: Path = "site/{name_of(page)}"
    io.save(path, io.read_text(path).replace("id=title", ""), durable: false)
  }

  program.press("rs")
  program.wait_for("Saved handover-report.txt")

  // There are the counts, each page with its links back, and the last page's link to the next.
  line_count = io.read_text("handover-report.txt").count("\n")
  if line_count != 1 + page_count * (1 + back_links) + 1 { panic("it has {line_count} lines") }
  program.quit()
}
