fn click(from: Size, to: Size) -> Hop { Hop { from, to, is_click: true, link: 0 } }
fn load(from: Size, to: Size) -> Hop { Hop { from, to, is_click: false, link: 0 } }

test "files that link only to each other are unreachable" {
  trails = Trails.find(4, 0, [click(0, 1), click(2, 3), click(3, 2), click(3, 0)])
  expect trails.trail_to(0) == some([]) and trails.trail_to(1) == some([click(0, 1)])
  expect trails.trail_to(each(2, 3)) is none
}

test "with no home page, nothing is reachable" {
  expect Trails.find(2, none, [click(0, 1)]).clicks_to(each(0, 1)) is none
}

test "fewer clicks beat fewer hops, for the files beyond too" {
  trails = Trails.find(5, 0, [click(0, 3), click(3, 4), load(0, 1), load(1, 2), load(2, 3)])
  expect trails.trail_to(4) == some([load(0, 1), load(1, 2), load(2, 3), click(3, 4)])
  expect trails.clicks_to(4) == 1
}

test "with as many clicks, the trail with fewer hops wins" {
  trails = Trails.find(3, 0, [load(0, 1), click(1, 2), click(0, 2), load(2, 2)])
  expect trails.trail_to(2) == some([click(0, 2)])
}
