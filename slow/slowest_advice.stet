// Checks that the slowest known course is measured and advised on within a minute. Build it with
// `stet build slow/slowest_advice.stet`, which optimizes it as it does the server, and run that.
import random
import /src/course { Course }
import /src/geometry { Point, Segment }
import /src/town { Landmark }
import /test/large_town { crossing, grid, snake, spacing }
import /test/largest_advice { within_a_minute }

// Tiny blocks put over a million runs in sight. Each of the 13 legs snakes through the south of the
// town and then goes round the rest, which is all open to its runners.
fn main() {
  var rng = random.new(1)
  var route: List<Point> = [crossing(0, 0)], landmarks = List<Landmark>()
  var way = snake(6) + [crossing(0, 29), crossing(29, 29)]
  for leg in 0..13 {
    route.extend(way[1..])
    way.reverse()
    route[route.size - 1].x += leg + 1
    if leg < 12 {
      landmarks.push(Landmark { name: "Post", at: route[route.size - 1] })
    }
  }

  widths = List.filled_by(60, _ => spacing - 1 - rng.below(300))
  barriers = List.filled_by(40, _ => {
    (x, y) = (spacing + rng.below(27 * spacing), rng.below(28) * spacing + 2000 + rng.below(3000))
    Segment { from: Point { x, y }, to: Point { x: x + 900, y: y + 400 } }
  })

  measured = within_a_minute(grid(widths, 1_000_000, route, landmarks), Course { route, barriers })
  advice = measured.advice else panic("there's no advice")
  if not (measured.line.total_cm < advice.closed_cm <= measured.route_cm) {
    panic("closing the openings doesn't bring the line toward the route")
  }
}
