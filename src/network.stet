// Finds the shortest line between two points. Such a line bends only round the corners of
// obstacles, so it's a shortest path among the corners that are in sight of each other.
part proofs/network

import ./districts { District }
import ./geometry { Point, Segment }
import ./ground { Ground }
import ./itinerary { joins }
import ./length { Nanometers, nm_of, true_nm }
import ./obstacle { Corner }
import ./tautness { bends_round, brushes, has_corner, is_open, is_taut_on, is_unbeaten }

// A clear, straight run to the corner with this index.
data Link { corner: Size, nm: Nanometers }

pub type Network {
  pub readonly ground: Ground,
  district: District,
  corners: List<Corner>,
  links: List<List<Link>>,
}
  // Nothing that a taut line could use is left out.
  claim every from: Point, to: Point {
    if is_open(@ground, from, to) { @district.all_let_pass(Segment { from, to }) }
  }
  claim every corner: Corner {
    if has_corner(@ground, corner) { @corners.has(corner) }
  }
  claim are_linked(@ground, @corners, @links, @corners.size)

pub fn Network.new(take ground: Ground) -> Network {
  claim identical(result.ground, old ground)

  district = District(ground.obstacles)
  corners = ground.obstacles
    .flat_map(obstacle => obstacle.corners())
    .filter(corner => district.lets_pass(Segment { from: corner.at, to: corner.at }))
  var links = List.filled(corners.size, List<Link>())
  for i, a in corners {
    invariant are_linked(ground, corners, links, i)

    for j, b in corners[..i] {
      invariant are_linked(ground, corners, links, i)
      invariant every k in 0..j {
        if is_linkable(ground, a, corners[k]) { leads_to(links[i], k) and leads_to(links[k], i) }
      }

      is_useful = a.at != b.at and a.can_bend_toward(b.at) and b.can_bend_toward(a.at)
      if is_useful and district.lets_pass(Segment { from: a.at, to: b.at }) {
        nm = length.between(a.at, b.at)
        links[i].push(Link { corner: j, nm })
        links[j].push(Link { corner: i, nm })
      }
    }
  }

  Network { ground, district, corners, links }
}

// A point where a line may begin or end.
pub type Spot { pub readonly at: Point, links: List<Link> }

pub spec fn Network.has_spot(self, spot: Spot) -> Bool {
  are_true(spot.links, spot.at, @corners) and every i, corner in @corners {
    if is_in_sight(@ground, corner, spot.at) { leads_to(spot.links, i) }
  }
}

pub fn Network.spot(self, at: Point) -> Spot {
  claim result.at == at and @has_spot(result)

  var links = List<Link>()
  for i, corner in @corners {
    is_useful = corner.at != at and corner.can_bend_toward(at)
    if is_useful and @district.lets_pass(Segment { from: at, to: corner.at }) {
      links.push(Link { corner: i, nm: length.between(at, corner.at) })
    }
  }

  Spot { at, links }
}

// The end of a shortest line: how long it is, and its last corner, if it has any.
data Arrival { nm: Int, via: Size? }

// The shortest lines from one point to each corner that can be reached.
pub type Search { origin: Point, arrivals: List<Arrival?> }

// Each arrival is by a real line, and no link would improve on any.
pub spec fn Network.has_finished(self, search: Search) -> Bool {
  are_earned(search.arrivals, search.origin, @corners) and every i, corner in @corners {
    (not is_in_sight(@ground, corner, search.origin)
        or is_within(search.arrivals, i, true_nm(search.origin, corner.at)))
      and (search.arrivals[i] is not some(arrival)
        or are_followed(@links[i], arrival.nm, search.arrivals))
  }
}

// This is Dijkstra's algorithm. The graph library's costs are too narrow for nanometers.
pub fn Network.search_from(self, origin: Spot) -> Search {
  proved require @has_spot(origin)
  claim result.origin == origin.at and @has_finished(result)

  var arrivals = List<Arrival?>.filled(@corners.size, none), nearest = Heap<(Int, Size)>()
  for link in origin.links {
    invariant arrivals.size == @corners.size and every i in 0..@corners.size {
      if arrivals[i] is some(first) {
        first.via is none
          and first.nm == true_nm(origin.at, @corners[i].at)
          and nearest.items().has((first.nm, i))
      }
    }

    arrivals[link.corner] = Arrival { nm: link.nm, via: none }
    nearest.push((link.nm, link.corner), (a, b) => a < b)
  }

  while nearest.pop((a, b) => a < b) is some((so_far, corner)) {
    invariant are_earned(arrivals, origin.at, @corners) and are_followed(origin.links, 0, arrivals)
    invariant every i in 0..@corners.size {
      is_done_or_waiting(@links, arrivals, nearest.items(), i)
    }

    if arrivals[corner]?.nm != some(so_far) { continue }  // A shorter way was found since.
    for done, link in @links[corner] {
      invariant are_earned(arrivals, origin.at, @corners)
        and are_followed(origin.links, 0, arrivals)
      invariant every i in 0..@corners.size {
        i == corner or is_done_or_waiting(@links, arrivals, nearest.items(), i)
      }

      invariant arrivals[corner]?.nm == some(so_far)
      invariant are_followed(@links[corner][..done], so_far, arrivals)

      nm = so_far + link.nm
      if improves(nm, arrivals[link.corner]) {
        arrivals[link.corner] = Arrival { nm, via: corner }
        nearest.push((nm, link.corner), (a, b) => a < b)
      }
    }
  }

  Search { origin: origin.at, arrivals }
}

fn improves(nm: Int, best: Arrival?) -> Bool { best is not some(known) or nm < known.nm }

fn Network.arrival(self, search: Search, goal: Spot) -> Arrival? {
  proved require @has_finished(search) and @has_spot(goal)
  claim if result is some(found) {
    is_earned(found, goal.at, search.origin, @corners, search.arrivals)
  }

  claim every rival: List<Point> {
    if joins(rival, search.origin, goal.at) and is_taut_on(@ground, rival) {
      result is some(found) and found.nm <= nm_of(rival) + rival.size
    }
  } by {
    ends_by_a_link(self, search, goal, rival)
  }

  if @district.lets_pass(Segment { from: search.origin, to: goal.at }) {
    return Arrival { nm: length.between(search.origin, goal.at), via: none }
  }

  var best: Arrival? = none
  for done, link in goal.links {
    invariant every tried in goal.links[..done] {
      if search.arrivals[tried.corner] is some(last) {
        best is some(found) and found.nm <= last.nm + tried.nm
      }
    }

    if search.arrivals[link.corner] is some(last) and improves(last.nm + link.nm, best) {
      best = Arrival { nm: last.nm + link.nm, via: link.corner }
    }
  }

  best
}

// The length of `line_to`'s line, in nanometers.
pub fn Network.distance_to(self, search: Search, goal: Spot) -> Int? {
  proved require @has_finished(search) and @has_spot(goal)

  @arrival(search, goal)?.nm
}

// Returns the shortest line from the search's origin to the goal, with both of its ends, or none if
// there's no way through.
pub fn Network.line_to(self, search: Search, goal: Spot) -> List<Point>? {
  proved require @has_finished(search) and @has_spot(goal)
  claim if result is some(line) { joins(line, search.origin, goal.at) }
  claim is_unbeaten(result, @ground, search.origin, goal.at)

  var line: List<Point> = [goal.at], rest = try @arrival(search, goal)
  spec whole_nm = rest.nm
  while rest.via is some(corner) {
    invariant line.size >= 1 and line[0] == goal.at and nm_of(line) + rest.nm <= whole_nm
    invariant is_earned(rest, line[line.size - 1], search.origin, @corners, search.arrivals)

    line.push(@corners[corner].at)
    rest = search.arrivals[corner] else panic("a corner on a line was reached")
  }

  line.push(search.origin)
  proof length.is_same_backward(line)
  line.reversed()
}

pub fn Network.shortest_line(self, from: Point, to: Point) -> List<Point>? {
  claim if result is some(line) { joins(line, from, to) }
  claim is_unbeaten(result, @ground, from, to)

  @line_to(@search_from(@spot(from)), @spot(to))
}

// A clear, straight run between the places with these indexes.
pub data Run { from: Size, to: Size, nm: Nanometers }

// Returns the stops and then the corners, with each run that a shortest line from one stop to the
// next could use, whichever gates were closed.
pub fn Network.runs_among(self, stops: [Point]) -> (List<Point>, List<Run>) {
  var runs = List<Run>()
  for i, stop in stops {
    if stops.get(i + 1) is some(next) and @district.lets_pass(Segment { from: stop, to: next }) {
      runs.push(Run { from: i, to: i + 1, nm: length.between(stop, next) })
    }

    for Link { corner, nm } in @spot(stop).links {
      runs.push(Run { from: i, to: stops.size + corner, nm })
    }
  }

  for i, links in @links {
    for Link { corner, nm } in links {
      if i < corner {
        runs.push(Run { from: stops.size + i, to: stops.size + corner, nm })
      }
    }
  }

  (stops + @corners.map(corner => corner.at), runs)
}
