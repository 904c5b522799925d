// Picks out the files that have a kind of problem.
import ./site { Link, Site }

// `tag` marks a file that has the problem.
pub table Filter  | title: Str    | tag: Str      | description: Str {
  everything      | "All"         | ""            | "Every file in the folder"
  missing_targets | "Missing"     | "missing"     | "Files that link to something that isn't in the folder"
  missing_anchors | "Anchors"     | "anchor"      | "Files that link to a #part that its page doesn't have"
  capitals        | "Capitals"    | "capitals"    | "Files whose links only match if capitals are ignored"
  unreachable     | "Unreachable" | "unreachable" | "Files that the home page never leads to"
  unread          | "Unread"      | "unread"      | "Files and folders that couldn't be checked"
}

// The filters that stand for a problem.
pub const problem_filters: List<Filter> = Filter.all.filter(filter => filter is not :everything)

// Whether the link has this filter's problem. One link can have two.
pub fn Filter.faults(self, link: Link) -> Bool {
  match self {
    :missing_targets => link.target is :missing(_) | :flawed(_)
    :missing_anchors => link.lacks_anchor
    :capitals => link.target is :other_capitals(_)
    :everything | :unreachable | :unread => false
  }
}

pub fn is_broken(link: Link) -> Bool {
  // The only links that pass are those to another site, or to a file and an anchor that are there.
  claim result == (link.lacks_anchor or not (link.target is :exact(_) | :elsewhere))

  Filter.all.any(filter => filter.faults(link))
}

pub fn Filter.picks(self, site: Site, file: Size) -> Bool {
  require file < site.files.size
  claim result == belongs(self, site, file)

  match self {
    :everything => true
    :missing_targets | :missing_anchors | :capitals =>
      site.files[file].links_out.any(link => @faults(site.links[link]))
    :unreachable => not site.trails.reaches(file)
    :unread => site.files[file].why_unread is not none
  }
}

pub fn Filter.files(self, site: Site) -> List<Size> {
  claim result == @members(site)

  var picked = List<Size>()
  for file in 0..site.files.size {
    if @picks(site, file) { picked.push(file) }
  }

  picked
}

// What a filter has to show: the files with its problem, once each and in order.
pub spec fn Filter.members(self, site: Site) -> [Int] {
  claim every file in result { 0 <= file < site.files.size }
  claim every file in 0..site.files.size { result.has(file) == belongs(self, site, file) }

  range_list(0, site.files.size).filter(file => belongs(self, site, file))
}

// Whether a file has a filter's problem, in terms of all the site's links.
spec fn belongs(filter: Filter, site: Site, file: Int) -> Bool {
  match filter {
    :everything => true
    :missing_targets => any link in site.links {
      link.from == file and not (link.target is :exact(_) | :other_capitals(_) | :elsewhere)
    }
    :missing_anchors => any link in site.links { link.from == file and link.lacks_anchor }
    :capitals => any link in site.links { link.from == file and link.target is :other_capitals(_) }
    :unreachable => 0 <= file < site.files.size and site.trails.clicks_to(file) is none
    :unread => site.files.get(file)?.why_unread is not none
  }
}
