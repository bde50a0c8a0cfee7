// Why no taut line is shorter than the one that a search finds. Each stretch of a taut line is a
// link, and a search doesn't end while any link would improve on what it has found.
part of network

spec fn is_linkable(ground: Ground, a: Corner, b: Corner) -> Bool {
  brushes(a, b.at)
    and brushes(b, a.at)
    and is_open(ground, a.at, b.at)
    and is_open(ground, b.at, a.at)
}

spec fn leads_to(links: [Link], corner: Int) -> Bool {
  any link in links { link.corner == corner }
}

spec fn are_true(links: [Link], from: Point, corners: [Corner]) -> Bool {
  every link in links {
    link.corner < corners.size and link.nm == true_nm(from, corners[link.corner].at)
  }
}

// Every link has its true length, and none is missing among the corners before `end`.
spec fn are_linked(ground: Ground, corners: [Corner], links: [List<Link>], end: Int) -> Bool {
  links.size == corners.size
    and (every i, corner in corners { are_true(links[i], corner.at, corners) })
    and every i in 0..corners.size, j in 0..corners.size {
      if i < end and j < end and is_linkable(ground, corners[i], corners[j]) {
        leads_to(links[i], j)
      }
    }
}

spec fn is_in_sight(ground: Ground, corner: Corner, at: Point) -> Bool {
  brushes(corner, at) and is_open(ground, at, corner.at)
}

spec fn is_within(arrivals: [Arrival?], corner: Int, nm: Int) -> Bool {
  0 <= corner < arrivals.size and arrivals[corner] is some(arrival) and arrival.nm <= nm
}

spec fn are_followed(links: [Link], so_far: Int, arrivals: [Arrival?]) -> Bool {
  every link in links { is_within(arrivals, link.corner, so_far + link.nm) }
}

spec fn is_done_or_waiting(
  links: [List<Link>],
  arrivals: [Arrival?],
  waiting: [(Int, Size)],
  corner: Size,
) -> Bool {
  corner < links.size
    and corner < arrivals.size
    and (arrivals[corner] is not some(arrival)
      or waiting.has((arrival.nm, corner))
      or are_followed(links[corner], arrival.nm, arrivals))
}

// Whether there's a line to `at` by the arrival's last corner, that's no longer than it says.
spec fn is_earned(
  arrival: Arrival,
  at: Point,
  origin: Point,
  corners: [Corner],
  arrivals: [Arrival?],
) -> Bool {
  if arrival.via is some(via) {
    via < corners.size and is_within(arrivals, via, arrival.nm - true_nm(corners[via].at, at))
  } else {
    true_nm(origin, at) <= arrival.nm
  }
}

spec fn are_earned(arrivals: [Arrival?], origin: Point, corners: [Corner]) -> Bool {
  arrivals.size == corners.size and every i in 0..corners.size {
    if arrivals[i] is some(arrival) { is_earned(arrival, corners[i].at, origin, corners, arrivals) }
  }
}

// The search has got to the corner that a taut line rounds at this index, by a way that's no
// longer.
proof fn keeps_up(network: Network, search: Search, line: [Point], i: Int, corner: Size) {
  require network.has_finished(search) and is_taut_on(network.ground, line)
  require 1 <= i < line.size - 1 and line[0] == search.origin and corner < network.corners.size
  require bends_round(network.corners[corner], line[i - 1], line[i], line[i + 1])
  claim is_within(search.arrivals, corner, nm_of(line[..i + 1]))
  decreases i

  prove nm_of(line[..i + 1]) == nm_of(line[..i]) + true_nm(line[i - 1], line[i])

  if i > 1 {
    earlier = corner_at(network, line, i - 1)
    keeps_up(network, search, line, i - 1, earlier)
    prove leads_to(network.links[earlier], corner)
  }
}

spec fn corner_at(network: Network, line: [Point], i: Int) -> Size {
  require is_taut_on(network.ground, line) and 1 <= i < line.size - 1
  claim result < network.corners.size
  claim bends_round(network.corners[result], line[i - 1], line[i], line[i + 1])

  network.corners.find_where(corner => bends_round(corner, line[i - 1], line[i], line[i + 1]))
    else 0
}

// A taut line is straight, or ends with one of the goal's links.
proof fn ends_by_a_link(network: Network, search: Search, goal: Spot, line: [Point]) {
  require network.has_finished(search) and network.has_spot(goal)
  require joins(line, search.origin, goal.at) and is_taut_on(network.ground, line)
  claim true_nm(search.origin, goal.at) <= nm_of(line) + line.size
  claim if line.size == 2 {
    is_open(network.ground, search.origin, goal.at)
  } else {
    any link in goal.links {
      is_within(search.arrivals, link.corner, nm_of(line) - link.nm)
    }
  }

  length.straight_is_shortest(line)
  if line.size > 2 {
    last = corner_at(network, line, line.size - 2)
    keeps_up(network, search, line, line.size - 2, last)
    prove leads_to(goal.links, last)
  }
}
