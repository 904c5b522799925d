// A file that's been opened, and where the user is in it.
import ./filter { is_broken }
import ./site { Site }
import ./trails { Hop, Trails }

pub table Direction | title: Str {
  outgoing          | "Links out"
  incoming          | "Links in"
}

// What's shown of the file. It's worked out once, when the file is opened.
pub data Details {
  // For an unreachable file, this is the trail that works if capitals are ignored, if there is one.
  trail: List<Hop>?,
  links_out: List<Size>,
  links_in: List<Size>,
}

pub type Visit {
  pub readonly file: Size,
  pub readonly details: Frozen<Details>,
  pub direction: Direction,
  pub trail_row: Size,
  pub link_row: Size = 0,
}

pub fn Visit.new(site: Site, file: Size) -> Visit {
  claim result.file == file and result.is_of(site)

  details = Details {
    trail: site.trails.trail_to(file) else site.laptop_trails.trail_to(file),
    links_out: broken_first(site, site.files[file].links_out),
    links_in: broken_first(site, site.files[file].links_in),
  }

  direction: Direction = if details.links_out.is_empty() { :incoming } else { :outgoing }
  Visit { file, direction, trail_row: details.trail?.size else 0, details: Frozen.of(details) }
}

// Whether what's shown of the file is true of `site`.
pub spec fn Visit.is_of(self, site: Site) -> Bool {
  file = site.files.get(@file) else return false
  is_reachable = site.trails.clicks_to(@file) is not none
  is_shortest(@details.trail, if is_reachable { site.trails } else { site.laptop_trails }, @file)
    and is_permutation(@details.links_out, file.links_out)
    and is_permutation(@details.links_in, file.links_in)
}

spec fn is_shortest(shown: List<Hop>?, among: Trails, file: Size) -> Bool {
  if file >= among.file_count() { return false }
  trail = shown else return among.clicks_to(file) is none
  among.leads_to(trail, file) and among.clicks_to(file) == trails.clicks_in(trail)
}

fn broken_first(site: Site, links: [Size]) -> List<Size> {
  claim is_permutation(result, links)

  links.sorted_by(link => not is_broken(site.links[link]))
}

pub fn Visit.links(self, direction: Direction) -> [Size] {
  match direction {
    :outgoing => @details.links_out
    :incoming => @details.links_in
  }
}

pub fn Visit.selected_link(self) -> Size? { @links(@direction).get(@link_row) }

// The file at the other end of the selected link.
pub fn Visit.linked_file(self, site: Site) -> Size? {
  link = site.links[try @selected_link()]
  match @direction {
    :outgoing => link.target.file()
    :incoming => link.from
  }
}

// The trail's first row is the home page, and each of the others is where a hop arrives.
pub fn Visit.file_on_trail(self, row: Size) -> Size? {
  trail = try @details.trail
  if row < trail.size { trail[row].from } else { @file }
}
