// What's wrong with a file. The panel under the list and the report both list these.
import ./filter { is_broken }
import ./site { Site }

pub type Problem = unread | unreachable | broken_link(Size)

// Those of the file as a whole come first, and then its links in the order that they were found.
pub fn all_in(site: Site, file: Size) -> List<Problem> {
  var problems = List<Problem>()
  if site.files[file].why_unread is not none { problems.push(:unread) }
  if site.trails.clicks_to(file) is none { problems.push(:unreachable) }
  for link in site.files[file].links_out {
    if is_broken(site.links[link]) { problems.push(:broken_link(link)) }
  }

  problems
}
