// A town with the most streets that one may have, which the scripts on large inputs share.
import /src/geometry { Point }
import /src/town { Landmark, Street, Town }

pub const spacing = 33_000

pub fn crossing(column: Int, row: Int) -> Point {
  Point { x: column * spacing + 250, y: row * spacing + 250 }
}

// Along each of the first rows in turn, east and then west.
pub fn snake(rows: Size) -> List<Point> {
  List.filled_by(2 * rows, i => crossing(if i % 4 is 0 | 3 { 0 } else { 29 }, i / 2))
}

// Thirty streets each way, which makes the most corners. `widths` has one for each.
pub fn grid(widths: [Int], end: Int, route: [Point], landmarks: List<Landmark>) -> Town {
  streets = List.filled_by(60, i => {
    (name, low) = ("Street {i}", i / 2 * spacing)
    if i % 2 == 0 {
      Street { name, west: low, south: 0, east: low + widths[i], north: end }
    } else {
      Street { name, west: 0, south: low, east: end, north: low + widths[i] }
    }
  })

  (start, finish) = (route[0], route[route.size - 1])
  Town { name: "Grid", streets, start, finish, landmarks, target_cm: 1, max_barriers: 40 }
}
