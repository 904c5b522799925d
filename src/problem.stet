// What's wrong with a file. The panel under the list and the report both list these.
import ./filter { Filter, is_broken }
import ./site { Site }

pub type Problem = unread | unreachable | broken_link(Size)

// Those of the file as a whole come first, and then its links in the order that they were found.
pub fn all_in(site: Site, file: Size) -> List<Problem> {
  require file < site.files.size
  claim are_all_in(result, site, file)
  claim result.is_empty() == not is_under_a_filter(site, file)

  var problems = List<Problem>()
  if site.files[file].why_unread is not none { problems.push(:unread) }
  if not site.trails.reaches(file) { problems.push(:unreachable) }
  links = site.files[file].links_out
  prove every at in 0..links.size { not links[..at].has(links[at]) }
  for at, link in links {
    invariant every problem: Problem {
      is_due =
        problem is not :broken_link(_) or (problem is :broken_link(done) and links[..at].has(done))
      problems.count(each => each == problem)
        == if is_due and has(site, file, problem) { 1 } else { 0 }
    }

    if is_broken(site.links[link]) { problems.push(:broken_link(link)) }
  }

  proof filters_agree(problems, site, file)
  problems
}

// Whether `problems` has each of the file's problems once, and nothing else.
pub spec fn are_all_in(problems: [Problem], site: Site, file: Int) -> Bool {
  every problem: Problem {
    problems.count(each => each == problem) == if has(site, file, problem) { 1 } else { 0 }
  }
}

pub spec fn has(site: Site, file: Int, problem: Problem) -> Bool {
  0 <= file < site.files.size and match problem {
    :unread => site.files[file].why_unread is not none
    :unreachable => site.trails.clicks_to(file) is none
    :broken_link(at) => site.links.get(at) is some(link)
      and link.from == file
      and (link.lacks_anchor or not (link.target is :exact(_) | :elsewhere))
  }
}

pub spec fn is_under_a_filter(site: Site, file: Int) -> Bool {
  any filter in Filter.all { filter is not :everything and filter.members(site).has(file) }
}

// "No problems" is said of a file exactly when no filter finds fault with it.
proof fn filters_agree(problems: [Problem], site: Site, file: Size) {
  require file < site.files.size and are_all_in(problems, site, file)
  claim problems.is_empty() == not is_under_a_filter(site, file)

  if problems.first() is none {
    prove not has(site, file, :unread) and not has(site, file, :unreachable)
    prove every at in 0..site.links.size { not has(site, file, :broken_link(at)) }
  }
}
