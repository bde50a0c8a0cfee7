// Measures and advises on the courses that have the most openings, and that take the longest.
import random
import tasks
import /src/course { Course }
import /src/geometry { Point, Segment }
import /src/measurement { Measurement, Survey }
import /src/town { Landmark, Street, Town }

const spacing = 33_000

fn crossing(column: Int, row: Int) -> Point {
  Point { x: column * spacing + 250, y: row * spacing + 250 }
}

// Along each of the first rows in turn, east and then west.
fn snake(rows: Size) -> List<Point> {
  List.filled_by(2 * rows, i => crossing(if i % 4 is 0 | 3 { 0 } else { 29 }, i / 2))
}

// Thirty streets each way. `widths` has one for each.
fn grid(widths: [Int], end: Int, route: [Point], landmarks: List<Landmark>) -> Town {
  streets = List.filled_by(60, i => {
    (name, low) = ("Street {i}", i / 2 * spacing)
    if i % 2 == 0 {
      Street { name, west: low, south: 0, east: low + widths[i], north: end }
    } else {
      Street { name, west: 0, south: low, east: end, north: low + widths[i] }
    }
  })

  (start, finish) = (route[0], route[route.size - 1])
  Town { name: "Grid", streets, start, finish, landmarks, target_cm: 1, max_barriers: 40 }
}

fn within_a_minute(town: Town, course: Course) -> Measurement {
  began = Clock.monotonic()
  measured = tasks.isolated(limits: tasks.Limits { cpu: :total(1m) }, () => {
    Survey(town, course).advised().measured
  })

  Console.print("{measured.advice?.openings.size else 0} openings in {Clock.monotonic() - began}")
  measured
}

fn check_every_side_street_is_listed() {
  route = snake(30)
  town = grid(List.filled(60, 500), 957_500, route, [])
  measured = within_a_minute(town, Course { route, barriers: [] })
  advice = measured.advice else panic("there's no advice")
  if measured.line.total_cm != 957_000 { panic("the snake has another length") }
  are_500_cm = advice.openings.all(it => it.to.x - it.from.x + it.to.y - it.from.y == 500)
  if advice.openings.size != 841 or not are_500_cm { panic("the snake has other openings") }
  if advice.closed_cm != 29_641_482 or advice.fits or not advice.shortcuts_left.is_empty() {
    panic("the closed snake is wrong")
  }
}

// Tiny blocks put over a million runs in sight. Each of the 13 legs snakes through the south of the
// town and then goes round the rest, which is all open to its runners.
fn check_the_slowest_known_course() {
  var rng = random.new(1)
  var route: List<Point> = [crossing(0, 0)], landmarks = List<Landmark>()
  var way = snake(6) + [crossing(0, 29), crossing(29, 29)]
  for leg in 0..13 {
    route.extend(way[1..])
    way.reverse()
    route[route.size - 1].x += leg + 1
    if leg < 12 {
      landmarks.push(Landmark { name: "Post", at: route[route.size - 1] })
    }
  }

  widths = List.filled_by(60, _ => spacing - 1 - rng.below(300))
  barriers = List.filled_by(40, _ => {
    (x, y) = (spacing + rng.below(27 * spacing), rng.below(28) * spacing + 2000 + rng.below(3000))
    Segment { from: Point { x, y }, to: Point { x: x + 900, y: y + 400 } }
  })

  measured = within_a_minute(grid(widths, 1_000_000, route, landmarks), Course { route, barriers })
  advice = measured.advice else panic("there's no advice")
  if not (measured.line.total_cm < advice.closed_cm <= measured.route_cm) {
    panic("closing the openings doesn't bring the line toward the route")
  }
}

fn main() {
  check_every_side_street_is_listed()
  check_the_slowest_known_course()
}
