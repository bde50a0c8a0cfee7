// The lines that the measured one is proved to be no longer than. This is all proof.
//
// A line that bends anywhere but round a corner has slack, and can be made shorter. So the shortest
// of all lines is a taut one. That's a theorem of geometry, which isn't proved here.
import ./geometry { Point, Segment }
import ./ground { Ground }
import ./itinerary { are_between, joins }
import ./length { nm_of }
import ./obstacle { Corner }

// Whether a line from the corner to `next` only brushes past it.
pub spec fn brushes(corner: Corner, next: Point) -> Bool {
  (x, y) = ((next.x - corner.at.x) * corner.outward.x, (next.y - corner.at.y) * corner.outward.y)
  next != corner.at and not (x > 0 and y > 0) and not (x < 0 and y < 0)
}

pub spec fn bends_round(corner: Corner, before: Point, bend: Point, after: Point) -> Bool {
  corner.at == bend and brushes(corner, before) and brushes(corner, after)
}

pub spec fn is_open(ground: Ground, from: Point, to: Point) -> Bool {
  every obstacle in ground.obstacles { obstacle.lets_pass(Segment { from, to }) }
}

pub spec fn has_corner(ground: Ground, corner: Corner) -> Bool {
  (any obstacle in ground.obstacles { obstacle.has_corner(corner) })
    and is_open(ground, corner.at, corner.at)
}

// Whether the line passes the ground's obstacles either way, and only bends round their corners.
pub spec fn is_taut_on(ground: Ground, line: [Point]) -> Bool {
  (every i in 1..line.size {
    is_open(ground, line[i - 1], line[i]) and is_open(ground, line[i], line[i - 1])
  })
    and every i in 1..line.size - 1 {
      any corner: Corner {
        has_corner(ground, corner) and bends_round(corner, line[i - 1], line[i], line[i + 1])
      }
    }
}

// If any taut line joins the two points, a line was found that's no longer. A rival is given a
// nanometer for each of its points, to make up for rounding.
pub spec fn is_unbeaten(found: List<Point>?, ground: Ground, from: Point, to: Point) -> Bool {
  every rival: List<Point> {
    if joins(rival, from, to) and is_taut_on(ground, rival) {
      found is some(line) and nm_of(line) <= nm_of(rival) + rival.size
    }
  }
}

// Whether no way from each stop to the next, by taut legs, is shorter than `nm`.
pub spec fn is_least_on(ground: Ground, nm: Int, stops: [Point]) -> Bool {
  every legs: List<List<Point>> {
    if are_between(legs, stops) and (every leg in legs { is_taut_on(ground, leg) }) {
      nm <= legs.sum(leg => nm_of(leg) + leg.size)
    }
  }
}

pub proof fn one_more_leg(ground: Ground, nm: Int, stops: [Point], next: Point, leg_nm: Int) {
  require stops.size >= 1 and is_least_on(ground, nm, stops)
  require leg_nm == 0 or is_least_leg(ground, leg_nm, stops[stops.size - 1], next)
  claim is_least_on(ground, nm + leg_nm, stops + [next])

  prove every legs: List<List<Point>> {
    if are_between(legs, stops + [next]) and (every leg in legs { is_taut_on(ground, leg) }) {
      nm + leg_nm <= legs.sum(leg => nm_of(leg) + leg.size)
    }
  } by {
    prove are_between(legs[..legs.size - 1], stops)
    prove nm <= legs[..legs.size - 1].sum(leg => nm_of(leg) + leg.size)
  }
}

spec fn is_least_leg(ground: Ground, nm: Int, from: Point, to: Point) -> Bool {
  every rival: List<Point> {
    if joins(rival, from, to) and is_taut_on(ground, rival) { nm <= nm_of(rival) + rival.size }
  }
}
