import ./plans { Outcome, Plan }

fn outcome_of(link: Link) -> Outcome {
  match link.target {
    :exact(_) => :works
    :other_capitals(_) => :needs_other_capitals
    :missing(_) | :flawed(_) => :missing
    :elsewhere => :unchecked
  }
}

fn expect_site_of(plan: Plan) {
  built = plan.site()
  files = plan.files()
  clicks = plan.clicks(on_laptop: false)
  laptop_clicks = plan.clicks(on_laptop: true)
  for file, name in files {
    found = built.files[file].links_out.map(at => copy built.links[at])
    expect found.size == plan.links_out(name).size
    for at, written in plan.links_out(name) {
      expect outcome_of(found[at]) == plan.outcome(written)
      expect found[at].lacks_anchor == plan.lacks_anchor(written)
      if found[at].target.file() is some(to) { expect files[to] == written.to }
    }

    expect built.files[file].links_in.map(at => files[built.links[at].from])
      == plan.links_in(name).map(link => link.from)
    expect built.trails.clicks_to(file) == clicks[Int(name)]
    expect built.laptop_trails.clicks_to(file) == laptop_clicks[Int(name)]
    expect Filter.all.map(filter => filter.picks(built, file)) == plan.filters(name)
  }
}

test "a generated site has the links, trails and problems that were planned" (plan: Plan) {
  expect_site_of(plan)
}

test "each spelling leads from each file to each other, with or without a base or --at" {
  spelling = each(plans.Spelling.all)
  beside = each(none, some(plans.Name.index), some(plans.Name.cafe), some(plans.Name.old_about))
  var plan = Plan {
    links: [],
    absent: [],
    unread: none,
    bases: [],
    home: (:menu, spelling),
    serving: each(plans.Serving.all),
    has_bare_pages: each(false, true),
  }

  for from in plans.Name.all {
    if beside is some(name) {
      plan.bases.push(plans.Base {
        page: from,
        beside: name,
        host: plans.BaseHost.all[Int(from) % 3],
      })
    }

    for to in plans.Name.all {
      plan.links.push(plans.Written { from, to, spelling, tag: :link, anchor: :own })
    }
  }

  expect_site_of(plan)
}
