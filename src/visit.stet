// A file that's been opened, and where the user is in it.
import ./filter { is_broken }
import ./site { Site }
import ./trails { Hop }

pub table Direction | title: Str {
  outgoing          | "Links out"
  incoming          | "Links in"
}

// What's shown of the file. It's worked out once, when the file is opened.
pub data Details {
  // For an unreachable file, this is the trail that works if capitals are ignored, if there is one.
  trail: List<Hop>?,
  links_out: List<Size>,
  links_in: List<Size>,
}

pub type Visit {
  pub readonly file: Size,
  pub readonly details: Frozen<Details>,
  pub direction: Direction,
  pub trail_row: Size,
  pub link_row: Size = 0,
}

pub fn Visit.new(site: Site, file: Size) -> Visit {
  // A reachable file is shown with the trail that works on a server.
  claim if site.trails.clicks_to(file) is some(fewest) {
    result.details.trail is some(trail)
      and site.trails.leads_to(trail, file)
      and trails.clicks_in(trail) == fewest
  }

  claim is_permutation(result.details.links_out, site.files[file].links_out)
  claim is_permutation(result.details.links_in, site.files[file].links_in)

  details = Details {
    trail: site.trails.trail_to(file) else site.laptop_trails.trail_to(file),
    links_out: broken_first(site, site.files[file].links_out),
    links_in: broken_first(site, site.files[file].links_in),
  }

  direction: Direction = if details.links_out.is_empty() { :incoming } else { :outgoing }
  Visit { file, direction, trail_row: details.trail?.size else 0, details: Frozen.of(details) }
}

fn broken_first(site: Site, links: [Size]) -> List<Size> {
  claim is_permutation(result, links)

  links.sorted_by(link => not is_broken(site.links[link]))
}

pub fn Visit.links(self, direction: Direction) -> [Size] {
  match direction {
    :outgoing => @details.links_out
    :incoming => @details.links_in
  }
}

pub fn Visit.selected_link(self) -> Size? { @links(@direction).get(@link_row) }

// The file at the other end of the selected link.
pub fn Visit.linked_file(self, site: Site) -> Size? {
  link = site.links[try @selected_link()]
  match @direction {
    :outgoing => link.target.file()
    :incoming => link.from
  }
}

// The trail's first row is the home page, and each of the others is where a hop arrives.
pub fn Visit.file_on_trail(self, row: Size) -> Size? {
  trail = try @details.trail
  if row < trail.size { trail[row].from } else { @file }
}
