// Rules that span several modules, each proved in one piece from a folder's files to what the
// screen is given. The program doesn't run any of this.
import ./address { Destination }
import ./app { App }
import ./catalog { has_exactly, has_loosely, names_for }
import ./filter { Filter }
import ./folder { Source }
import ./hosting { Hosting }
import ./reference { Reference }
import ./site { Link, Site, destination_of, paths_of, scan }
import ./trails { Hop }

// An address that doesn't work on a server always gets its own file listed.
pub proof fn a_broken_address_is_listed(
  app: App,
  sources: [Source],
  home: Str,
  hosting: Hosting,
  file: Size,
  found: Reference,
) {
  require identical(app.site.value, Site.of(sources, home, hosting))
  require file < sources.size and scan(sources[file]).references.has(found)
  claim {
    destination = destination_of(sources[file], found, hosting)
    if filter_for(destination, paths_of(sources), hosting.has_bare_pages) == app.filter {
      app.listed().has(file)
    }
  }

  links = app.site.links
  becomes_a_link(links, file, found)
  if links.first_where(each => each.from == file and each.reference == found) is some(link) {
    prove site.is_followed(link, sources, hosting)
    if link.target is :other_capitals(_) {
      prove Filter.capitals.members(app.site).has(file)
    } else if link.target is :missing(_) | :flawed(_) {
      prove Filter.missing_targets.members(app.site).has(file)
    }
  }
}

// If no file's name matches exactly, or the site's own path has the wrong capitals, an address goes
// under Capitals if a name matches with capitals ignored, and otherwise under Missing. One with a
// flaw, such as leaving the site's folder or pointing to an old host, goes under Missing.
spec fn filter_for(destination: Destination, paths: [Text], has_bare_pages: Bool) -> Filter? {
  match destination {
    :inside(place) if has_exactly(paths, names_for(place, has_bare_pages)) => none
    :inside(place) | :miscapitalized(place) => if has_loosely(
      paths,
      names_for(place, has_bare_pages),
    ) {
      :capitals
    } else {
      :missing_targets
    }
    :flawed(_) => :missing_targets
    :elsewhere => none
  }
}

// Unread lists just the files that couldn't be read.
pub proof fn an_unread_file_is_listed(
  app: App,
  sources: [Source],
  home: Str,
  hosting: Hosting,
  file: Size,
) {
  require identical(app.site.value, Site.of(sources, home, hosting)) and app.filter is :unread
  require file < sources.size
  claim app.listed().has(file) == (sources[file].why_unread is not none)
}

// In a file with no <base>, a plain relative address is called fine only if following it from that
// file's own folder, as the host serves it, gives a name of the very file that it's said to lead
// to.
pub proof fn a_fine_link_starts_at_its_file(
  sources: [Source],
  home: Str,
  hosting: Hosting,
  link: Link,
  to: Size,
) {
  require Site.of(sources, home, hosting).links.has(link) and link.target == :exact(to)
  require link.from < sources.size and scan(sources[link.from]).base is none
  require address.is_plain(link.reference.address) and link.reference.address[0] != '/'
  claim {
    own = hosting.top() + sources[link.from].path.parts('/')
    start = hosting.base_of(sources[link.from].path, none)
    reached = address.resolve(start, link.reference.address)
    destination = hosting.resolve(start, link.reference.address)
    address.is_end_of_walk(own[..own.size - 1], link.reference.address.parts('/'), reached)
      and reached is :inside(on_host)
      and hosting.serves(on_host, destination)
      and destination is :inside(place)
      and to < sources.size
      and names_for(place, hosting.has_bare_pages).has(sources[to].path)
  }

  prove site.is_followed(link, sources, hosting)
}

// An address that browsers ignore, such as a late @import or a redirect with no delay, is never a
// step of a trail, on a server or on a laptop.
pub proof fn an_ignored_address_is_no_step(
  sources: [Source],
  home: Str,
  hosting: Hosting,
  built: Site,
  trail: [Hop],
  file: Size,
  step: Hop,
) {
  require identical(built, Site.of(sources, home, hosting)) and trail.has(step)
  require built.trails.leads_to(trail, file) or built.laptop_trails.leads_to(trail, file)
  claim built.links.get(step.link) is some(link) and link.reference.why_ignored is none
}

proof fn becomes_a_link(links: [Link], file: Size, found: Reference) {
  require site.references_from(file, links).has(found)
  claim any link in links { link.from == file and link.reference == found }
}
