// The report of a whole site's problems, which is the only file that the program writes.
import file_details
import io
import ./filter { problem_filters }
import ./look { as_drawn, as_in_label }
import ./problem { Problem, is_under_a_filter }
import ./site { Site }
import ./wording

// It's in the folder that the program was started from.
pub const file_name = "handover-report.txt"

pub type NotSaved { pub why: Text }

// What the report says of one file.
data Entry { file: Size, problems: List<Problem> }

fn entries(site: Site) -> List<Entry> {
  // A file is listed exactly when a filter finds fault with it, once and in the order of the list.
  claim result.map(entry => entry.file)
    == range_list(0, site.files.size).filter(file => is_under_a_filter(site, file))
  claim every entry in result { problem.are_all_in(entry.problems, site, entry.file) }

  var found = List<Entry>()
  for file in 0..site.files.size {
    problems = problem.all_in(site, file)
    if not problems.is_empty() { found.push(Entry { file, problems }) }
  }

  found
}

fn counts(site: Site) -> Text {
  problem_filters.map(filter => "{filter.title} {filter.files(site).size}").join(", ")
}

// A path is written as the list shows it, and a sentence as the panel does.
pub fn text(site: Site) -> Text {
  var report = "{counts(site)}\n"
  if wording.home_warning(site) is some(warning) { report.add("{as_in_label(warning)}\n") }
  for entry in entries(site) {
    report.add("{as_drawn(site.files[entry.file].path)}\n")
    for each_problem in entry.problems {
      report.add("  {as_in_label(wording.explanation(site, entry.file, each_problem))}\n")
    }
  }

  report
}

// `top` is the folder that `site` was read from, which saving must never change.
pub fn save(site: Site, top: Path) {
  claim before io.save(path, _, _) { io.is_within(path, top) returned false }
  claim if succeeds { io.save returned _ }
  claim never uses files except [files.read, io.save]

  {
    // A save would follow a link, even to a file in the site that isn't there yet.
    if file_details.metadata(file_name, follow: false)?.kind == :link {
      fail NotSaved { why: "{file_name} is a symbolic link" }
    }

    if io.is_within(file_name, top) {
      fail NotSaved { why: "it would be inside the site. Start from a folder outside it" }
    }

    io.save(file_name, text(site))
  } catch io.Error(e) {
    fail NotSaved { why: e.unquoted() }
  }
}
