// Opens a site that's far larger than a freelancer's, with the longest trail that it could have.
import io
import ./driver { Driver }

const page_count = 5000
const back_links = 50

fn name_of(page: Int) -> Text {
  if page == 0 { "index.html" } else { "page{page.zero_pad(4)}.html" }
}

fn main() {
  // Each page links to the next, which the last one lacks, and to many before it.
  io.make_folders("site")
  for page in 0..page_count {
    var text = "<h1 id=title>Page {page}</h1><a href={name_of(page + 1)}>Next</a>\n"
    for link in 0..back_links {
      text.add("<p><a href={name_of(page * link / back_links)}#title>Earlier</a>\n")
    }

    io.save("site/{name_of(page)}", text, durable: false)
  }

  var program = Driver.start()
  program.wait_for("Missing 1   Anchors 0   Capitals 0   Unreachable 0")
  program.press("2\r")
  program.wait_for("Shortest trail: 4,999 clicks")
  program.wait_for("missing: page5000.html")
  program.quit()
}
