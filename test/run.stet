// Finds a link with the wrong capitals in the built program, saves it in a report, mends it, and
// follows the trail.
import io
import ./driver { Driver }

fn main() {
  io.make_folders("site")
  io.save("site/index.html", `<a href="About.html">About us</a>`)
  io.save("site/about.html", "")

  var program = Driver.start()
  program.wait_for("Capitals 1   Unreachable 1")
  program.press("4")
  program.wait_for("About.html → capitals differ from about.html")
  program.press("s")
  program.wait_for("Saved handover-report.txt")
  report = io.read_text("handover-report.txt")
  if not report.contains("index.html\n  Line 1: About.html → capitals differ from about.html\n") {
    panic("the report is {report}")
  }

  io.save("site/index.html", `<a href="about.html">About us</a>`)
  program.press("r")
  program.wait_for("Capitals 0   Unreachable 0")
  program.press("1\r")
  program.wait_for("click  “About us”, line 1 → about.html")
  program.quit()
}
