// Measures and advises on the course that has the most openings.
import tasks
import /src/course { Course }
import /src/geometry { Point }
import /src/measurement { Measurement, Survey }
import /src/town { Landmark, Street, Town }

pub const spacing = 33_000

pub fn crossing(column: Int, row: Int) -> Point {
  Point { x: column * spacing + 250, y: row * spacing + 250 }
}

// Along each of the first rows in turn, east and then west.
pub fn snake(rows: Size) -> List<Point> {
  List.filled_by(2 * rows, i => crossing(if i % 4 is 0 | 3 { 0 } else { 29 }, i / 2))
}

// Thirty streets each way. `widths` has one for each.
pub fn grid(widths: [Int], end: Int, route: [Point], landmarks: List<Landmark>) -> Town {
  streets = List.filled_by(60, i => {
    (name, low) = ("Street {i}", i / 2 * spacing)
    if i % 2 == 0 {
      Street { name, west: low, south: 0, east: low + widths[i], north: end }
    } else {
      Street { name, west: 0, south: low, east: end, north: low + widths[i] }
    }
  })

  (start, finish) = (route[0], route[route.size - 1])
  Town { name: "Grid", streets, start, finish, landmarks, target_cm: 1, max_barriers: 40 }
}

pub fn within_a_minute(town: Town, course: Course) -> Measurement {
  began = Clock.monotonic()
  measured = tasks.isolated(limits: tasks.Limits { cpu: :total(1m) }, () => {
    Survey(town, course).advised().measured
  })

  Console.print("{measured.advice?.openings.size else 0} openings in {Clock.monotonic() - began}")
  measured
}

fn main() {
  route = snake(30)
  town = grid(List.filled(60, 500), 957_500, route, [])
  measured = within_a_minute(town, Course { route, barriers: [] })
  advice = measured.advice else panic("there's no advice")
  if measured.line.total_cm != 957_000 { panic("the snake has another length") }
  are_500_cm = advice.openings.all(it => it.to.x - it.from.x + it.to.y - it.from.y == 500)
  if advice.openings.size != 841 or not are_500_cm { panic("the snake has other openings") }
  if advice.closed_cm != 29_641_482 or advice.fits or not advice.shortcuts_left.is_empty() {
    panic("the closed snake is wrong")
  }
}
