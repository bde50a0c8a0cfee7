// The lines that the measured one is proved to be no longer than. This is all proof.
//
// A line that bends anywhere but round a corner has slack, and can be made shorter. So the shortest
// of all lines is a taut one. That's a theorem of geometry, which isn't proved here.
import ./geometry { Point, Segment, Vector }
import ./ground { Ground }
import ./itinerary { are_between, joins }
import ./length { nm_of }
import ./obstacle { Corner }
import ./room { has_room, is_paved }
import ./town { Street }

// Whether a line from the corner to `next` only brushes past it.
pub spec fn brushes(corner: Corner, next: Point) -> Bool {
  (x, y) = ((next.x - corner.at.x) * corner.outward.x, (next.y - corner.at.y) * corner.outward.y)
  next != corner.at and not (x > 0 and y > 0) and not (x < 0 and y < 0)
}

pub spec fn bends_round(corner: Corner, before: Point, bend: Point, after: Point) -> Bool {
  corner.at == bend and brushes(corner, before) and brushes(corner, after)
}

// Whether a runner there is up against the end of a barrier, or a corner of the curb that juts out.
spec fn is_corner(corner: Corner, streets: [Street], barriers: [Segment]) -> Bool {
  Corner { at, outward } = corner
  (x, y) = (at.x - 30 * outward.x, at.y - 30 * outward.y)
  is_barrier_end = any barrier in barriers {
    (barrier.from.x == x and barrier.from.y == y) or (barrier.to.x == x and barrier.to.y == y)
  }

  // This is the square centimeter behind the corner.
  (west, south) = (x - max(outward.x, 0), y - max(outward.y, 0))
  juts_out = not is_paved(streets, west, south)
    and is_paved(streets, west + outward.x, south)
    and is_paved(streets, west, south + outward.y)
  outward.x.abs() == 1 and outward.y.abs() == 1 and (is_barrier_end or juts_out)
}

// Whether a runner has room all along the line, and it only bends round corners.
spec fn is_taut(line: [Point], streets: [Street], barriers: [Segment]) -> Bool {
  (every i in 1..line.size {
    has_room(Segment { from: line[i - 1], to: line[i] }, streets, barriers)
  })
    and every i in 1..line.size - 1 {
      any corner: Corner {
        is_corner(corner, streets, barriers)
          and bends_round(corner, line[i - 1], line[i], line[i + 1])
      }
    }
}

// Whether no way from each stop to the next, by taut legs, is shorter than `nm`. A rival is given a
// nanometer for each of its points, to make up for rounding.
pub spec fn is_least(nm: Int, stops: [Point], streets: [Street], barriers: [Segment]) -> Bool {
  every legs: List<List<Point>> {
    if are_between(legs, stops) and (every leg in legs { is_taut(leg, streets, barriers) }) {
      nm <= legs.sum(leg => nm_of(leg) + leg.size)
    }
  }
}

// If no line were taut, `is_least` would say nothing. This one turns north round the inside of an
// L.
pub proof fn a_line_can_be_taut() {
  spec streets = [
    Street { name: "Along", west: 0, south: 0, east: 1000, north: 100 },
    Street { name: "Up", west: 900, south: 0, east: 1000, north: 1000 },
  ]
  spec bend = Point { x: 930, y: 70 }
  spec barrier = Segment { from: Point { x: 0, y: 40 }, to: Point { x: 1000, y: 0 } }
  claim is_taut([Point { x: 30, y: 70 }, bend, Point { x: 930, y: 970 }], streets, [barrier])

  // It bends round the curb, and both stretches have room.
  prove is_corner(Corner { at: bend, outward: Vector { x: 1, y: -1 } }, streets, [barrier])
  prove has_room(Segment { from: Point { x: 30, y: 70 }, to: bend }, streets, [barrier])
  prove has_room(Segment { from: bend, to: Point { x: 930, y: 970 } }, streets, [barrier])
}

// The rest says the same in terms of a Ground, which is what the search works with.

pub spec fn is_open(ground: Ground, from: Point, to: Point) -> Bool {
  every obstacle in ground.obstacles { obstacle.lets_pass(Segment { from, to }) }
}

pub spec fn has_corner(ground: Ground, corner: Corner) -> Bool {
  (any obstacle in ground.obstacles { obstacle.has_corner(corner) })
    and is_open(ground, corner.at, corner.at)
}

// Whether the line passes the ground's obstacles either way, and only bends round their corners.
pub spec fn is_taut_on(ground: Ground, line: [Point]) -> Bool {
  (every i in 1..line.size {
    is_open(ground, line[i - 1], line[i]) and is_open(ground, line[i], line[i - 1])
  })
    and every i in 1..line.size - 1 {
      any corner: Corner {
        has_corner(ground, corner) and bends_round(corner, line[i - 1], line[i], line[i + 1])
      }
    }
}

// If any taut line joins the two points, a line was found that's no longer.
pub spec fn is_unbeaten(found: List<Point>?, ground: Ground, from: Point, to: Point) -> Bool {
  every rival: List<Point> {
    if joins(rival, from, to) and is_taut_on(ground, rival) {
      found is some(line) and nm_of(line) <= nm_of(rival) + rival.size
    }
  }
}

pub spec fn is_least_on(ground: Ground, nm: Int, stops: [Point]) -> Bool {
  every legs: List<List<Point>> {
    if are_between(legs, stops) and (every leg in legs { is_taut_on(ground, leg) }) {
      nm <= legs.sum(leg => nm_of(leg) + leg.size)
    }
  }
}

pub proof fn one_more_leg(ground: Ground, nm: Int, stops: [Point], next: Point, leg_nm: Int) {
  require stops.size >= 1 and is_least_on(ground, nm, stops)
  require leg_nm == 0 or is_least_leg(ground, leg_nm, stops[stops.size - 1], next)
  claim is_least_on(ground, nm + leg_nm, stops + [next])
}

spec fn is_least_leg(ground: Ground, nm: Int, from: Point, to: Point) -> Bool {
  every rival: List<Point> {
    if joins(rival, from, to) and is_taut_on(ground, rival) { nm <= nm_of(rival) + rival.size }
  }
}

pub proof fn holds_in_town(
  ground: Ground,
  nm: Int,
  stops: [Point],
  streets: [Street],
  barriers: [Segment],
) {
  require ground.stands_for(streets, barriers) and ground.has_only(streets, barriers)
  require is_least_on(ground, nm, stops)
  claim is_least(nm, stops, streets, barriers)

  prove every leg: List<Point> {
    if is_taut(leg, streets, barriers) { is_taut_on(ground, leg) }
  } by {
    prove every i in 1..leg.size {
      is_open(ground, leg[i - 1], leg[i])
        and is_open(ground, leg[i], leg[i - 1])
        and is_open(ground, leg[i], leg[i])
    } by {
      room.room_is_clear(ground, streets, barriers, Segment { from: leg[i - 1], to: leg[i] })
      open_either_way(ground, leg[i - 1], leg[i])

      // There's room at the stretch's end, so a corner there isn't left out.
      room.room_at_end(Segment { from: leg[i - 1], to: leg[i] }, streets, barriers)
      room.room_is_clear(ground, streets, barriers, Segment { from: leg[i], to: leg[i] })
    }

    prove every corner: Corner {
      if is_corner(corner, streets, barriers) {
        any obstacle in ground.obstacles { obstacle.has_corner(corner) }
      }
    } by {
      corner_is_known(ground, corner, streets, barriers)
    }
  }
}

proof fn open_either_way(ground: Ground, from: Point, to: Point) {
  require is_open(ground, from, to)
  claim is_open(ground, to, from)
}

// The square behind a corner of the curb is in some block, and its neighbors aren't.
proof fn corner_is_known(ground: Ground, corner: Corner, streets: [Street], barriers: [Segment]) {
  require ground.stands_for(streets, barriers) and ground.has_only(streets, barriers)
  require is_corner(corner, streets, barriers)
  claim any obstacle in ground.obstacles { obstacle.has_corner(corner) }

  west = corner.at.x - 30 * corner.outward.x - max(corner.outward.x, 0)
  south = corner.at.y - 30 * corner.outward.y - max(corner.outward.y, 0)
  prove if 0 <= west <= 1_000_000 and 0 <= south <= 1_000_000 {
    ground.accounts_for(streets, west, south)
  }
}
