// Finds the shortest line between two points. Such a line bends only round the corners of
// obstacles, so it's a shortest path among the corners that are in sight of each other.
import ./districts { District }
import ./geometry { Point, Segment }
import ./ground { Ground }
import ./itinerary { joins }
import ./length { Nanometers }
import ./obstacle { Corner }

// A clear, straight run to the corner with this index.
data Link { corner: Size, nm: Nanometers }

pub type Network {
  pub readonly ground: Ground,
  district: District,
  corners: List<Corner>,
  links: List<List<Link>>,
}

pub fn Network.new(take ground: Ground) -> Network {
  district = District(ground.obstacles)
  corners = ground.obstacles
    .flat_map(obstacle => obstacle.corners())
    .filter(corner => district.lets_pass(Segment { from: corner.at, to: corner.at }))
  var links = List.filled(corners.size, List<Link>())
  for i, a in corners {
    for j, b in corners[..i] {
      is_useful = a.at != b.at and a.can_bend_toward(b.at) and b.can_bend_toward(a.at)
      if is_useful and district.lets_pass(Segment { from: a.at, to: b.at }) {
        nm = length.between(a.at, b.at)
        links[i].push(Link { corner: j, nm })
        links[j].push(Link { corner: i, nm })
      }
    }
  }

  Network { ground, district, corners, links }
}

// A point where a line may begin or end.
pub type Spot { pub readonly at: Point, links: List<Link> }

pub fn Network.spot(self, at: Point) -> Spot {
  var links = List<Link>()
  for i, corner in @corners {
    is_useful = corner.at != at and corner.can_bend_toward(at)
    if is_useful and @district.lets_pass(Segment { from: at, to: corner.at }) {
      links.push(Link { corner: i, nm: length.between(at, corner.at) })
    }
  }

  Spot { at, links }
}

// The end of a shortest line: how long it is, and its last corner, if it has any.
data Arrival { nm: Int, via: Size? }

// The shortest lines from one point to each corner that can be reached.
pub type Search { origin: Point, arrivals: List<Arrival?> }

// This is Dijkstra's algorithm. The graph library's costs are too narrow for nanometers.
pub fn Network.search_from(self, origin: Spot) -> Search {
  var arrivals = List<Arrival?>.filled(@corners.size, none), nearest = Heap<(Int, Size)>()
  for link in origin.links {
    arrivals[link.corner] = Arrival { nm: link.nm, via: none }
    nearest.push((link.nm, link.corner), (a, b) => a < b)
  }

  while nearest.pop((a, b) => a < b) is some((so_far, corner)) {
    if arrivals[corner]?.nm != some(so_far) { continue }  // A shorter way was found since.
    for link in @links[corner] {
      nm = so_far + link.nm
      if improves(nm, arrivals[link.corner]) {
        arrivals[link.corner] = Arrival { nm, via: corner }
        nearest.push((nm, link.corner), (a, b) => a < b)
      }
    }
  }

  Search { origin: origin.at, arrivals }
}

fn improves(nm: Int, best: Arrival?) -> Bool { best is not some(known) or nm < known.nm }

fn Network.arrival(self, search: Search, goal: Spot) -> Arrival? {
  if @district.lets_pass(Segment { from: search.origin, to: goal.at }) {
    return Arrival { nm: length.between(search.origin, goal.at), via: none }
  }

  var best: Arrival? = none
  for link in goal.links {
    if search.arrivals[link.corner] is some(last) and improves(last.nm + link.nm, best) {
      best = Arrival { nm: last.nm + link.nm, via: link.corner }
    }
  }

  best
}

// The length of `line_to`'s line, in nanometers.
pub fn Network.distance_to(self, search: Search, goal: Spot) -> Int? { @arrival(search, goal)?.nm }

// Returns the shortest line from the search's origin to the goal, with both of its ends, or none if
// there's no way through.
pub fn Network.line_to(self, search: Search, goal: Spot) -> List<Point>? {
  claim if result is some(line) { joins(line, search.origin, goal.at) }

  var line: List<Point> = [goal.at], via = (try @arrival(search, goal)).via
  while via is some(corner) {
    line.push(@corners[corner].at)
    via = (search.arrivals[corner] else panic("a corner on a line was reached")).via
  }

  line.push(search.origin)
  line.reversed()
}

pub fn Network.shortest_line(self, from: Point, to: Point) -> List<Point>? {
  claim if result is some(line) { joins(line, from, to) }

  @line_to(@search_from(@spot(from)), @spot(to))
}
