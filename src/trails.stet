// Finds the trail with the fewest clicks from the home page to each file. Files are numbers here.

// A link that leads from one file to another. `link` is the caller's number for it.
pub data Hop { from: Size, to: Size, is_click: Bool, link: Size }

// Of two trails with as many clicks, the one with fewer hops is shorter.
data Distance { clicks: Size, hops: Size }

fn Distance.after(self, hop: Hop) -> Distance {
  Distance { clicks: if hop.is_click { @clicks + 1 } else { @clicks }, hops: @hops + 1 }
}

fn Distance.is_shorter(self, other: Distance) -> Bool {
  @clicks < other.clicks or (@clicks == other.clicks and @hops < other.hops)
}

// The best way to a file that's known. Only the home page has no last hop.
data Arrival { distance: Distance, last_hop: Hop? }

pub type Trails { pub readonly hops: List<Hop>, pub readonly home: Size?, arrivals: List<Arrival?> }
  claim stay_below(@hops, @arrivals.size) and starts_at(@arrivals, @home)
  claim every file in 0..@arrivals.size { is_explained(@arrivals, @hops, @home, file) }
  claim every hop in @hops { is_no_shortcut(@arrivals, hop) }

// What it means for `trail` to lead from the home page to `file`.
pub spec fn Trails.leads_to(self, trail: [Hop], file: Int) -> Bool {
  @home is some(home)
    and (every hop in trail { @hops.has(hop) })
    and (every at in 1..trail.size { trail[at - 1].to == trail[at].from })
    and if trail.size == 0 {
      file == home
    } else {
      trail[0].from == home and trail[trail.size - 1].to == file
    }
}

pub spec fn clicks_in(trail: [Hop]) -> Int { trail.count(hop => hop.is_click) }

pub spec fn stay_below(hops: [Hop], file_count: Int) -> Bool {
  every hop in hops { hop.from < file_count and hop.to < file_count }
}

pub fn Trails.file_count(self) -> Size { @arrivals.size }

pub fn Trails.find(file_count: Size, home: Size?, take hops: List<Hop>) -> Trails {
  require hops.all(hop => hop.from < file_count and hop.to < file_count)
  require if home is some(file) { file < file_count }
  claim result.hops == old hops and result.home == home and result.file_count() == file_count

  leaving = hops_by_file(file_count, hops)
  var arrivals = List<Arrival?>.filled(file_count, none), waiting = Deque<Size>()
  if home is some(file) {
    arrivals[file] = Arrival { distance: Distance { clicks: 0, hops: 0 }, last_hop: none }
    waiting.push_back(file)
  }

  // A hop may cost no click, so a file waits again whenever a shorter trail to it turns up.
  while waiting.pop_front() is some(file) {
    invariant every other in 0..file_count { is_explained(arrivals, hops, home, other) }
    invariant every hop in hops { is_no_shortcut(arrivals, hop) or waiting.has(hop.from) }

    here = arrivals[file] else panic("a file waits only once it's been reached")
    for at, hop in leaving[file] {
      invariant arrivals.size == file_count and starts_at(arrivals, home) and arrivals[file] == here
      invariant every other in 0..file_count { is_explained(arrivals, hops, home, other) }
      invariant every other in hops {
        is_no_shortcut(arrivals, other) or waiting.has(other.from) or leaving[file][at..].has(other)
      }

      distance = here.distance.after(hop)
      if arrivals[hop.to] is some(known) and not distance.is_shorter(known.distance) { continue }
      arrivals[hop.to] = Arrival { distance, last_hop: hop }
      waiting.push_back(hop.to)
    }
  }

  Trails { hops, home, arrivals }
}

fn hops_by_file(file_count: Size, hops: [Hop]) -> List<List<Hop>> {
  require hops.all(hop => hop.from < file_count)
  claim result.size == file_count
  claim every hop in hops { result[hop.from].has(hop) }
  claim every file in 0..file_count {
    every hop in result[file] { hop.from == file and hops.has(hop) }
  }

  var leaving = List.filled(file_count, List<Hop>())
  for hop in hops { leaving[hop.from].push(hop) }
  leaving
}

// The number of clicks in the shortest trail, or none if the file is unreachable.
pub fn Trails.clicks_to(self, file: Size) -> Size? { @arrivals[file]?.distance.clicks }

pub fn Trails.reaches(self, file: Size) -> Bool { @clicks_to(file) is not none }

pub fn Trails.trail_to(self, file: Size) -> List<Hop>? {
  require file < @file_count()
  claim terminates
  claim match result {
    some(trail) => @leads_to(trail, file) and @clicks_to(file) == clicks_in(trail)
    none => @clicks_to(file) is none
  }

  var arrival = try @arrivals[file], trail = List<Hop>()
  while arrival.last_hop is some(hop) {
    invariant @arrivals[if trail.last() is some(first) { first.from } else { file }] == arrival
    invariant if trail.size > 0 { trail[0].to == file }
    invariant @clicks_to(file) is some(total)
      and total == arrival.distance.clicks + clicks_in(trail)
    decreases arrival.distance.hops

    trail.push(hop)
    arrival = @arrivals[hop.from] else panic("a trail only passes files that were reached")
  }

  trail.reverse()
  trail
}

// If any trail leads to a file, it's reachable, and that trail has no fewer clicks than ours.
pub proof fn no_trail_is_shorter(trails: Trails, trail: [Hop], file: Size) {
  require trails.leads_to(trail, file)
  claim file < trails.file_count()
  claim trails.clicks_to(file) is some(fewest) and fewest <= clicks_in(trail)

  if trail.last() is some(hop) {
    no_trail_is_shorter(trails, trail[..trail.size - 1], hop.from)
  }
}

spec fn starts_at(arrivals: [Arrival?], home: Size?) -> Bool {
  if home is some(file) {
    file < arrivals.size
      and arrivals[file] is some(start)
      and start.distance.clicks == 0
      and start.distance.hops == 0
  }
}

// How the distance `to` compares with `from` plus one hop: negative if it's shorter.
spec fn excess(to: Distance, from: Distance, hop: Hop) -> Int {
  clicks = to.clicks - from.clicks - (if hop.is_click { 1 } else { 0 })
  if clicks != 0 { clicks } else { to.hops - from.hops - 1 }
}

// A file that was reached is the home page, or its last hop comes from one that's nearer.
spec fn is_explained(arrivals: [Arrival?], hops: [Hop], home: Size?, file: Int) -> Bool {
  some(some(arrival)) = arrivals.get(file) else return true
  hop = arrival.last_hop else return home is some(start) and start == file
  hops.has(hop)
    and hop.to == file
    and arrivals.get(hop.from) is some(some(before))
    and excess(arrival.distance, before.distance, hop) >= 0
}

spec fn is_no_shortcut(arrivals: [Arrival?], hop: Hop) -> Bool {
  some(some(before)) = arrivals.get(hop.from) else return true
  arrivals.get(hop.to) is some(some(after)) and excess(after.distance, before.distance, hop) <= 0
}
