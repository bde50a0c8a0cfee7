// Pulls a route tight, like a string that's pinned at both ends. It catches on corners, and stays
// on its own side of every obstacle. That's the length that the course's designer intended.
import ./geometry { Point, turn }
import ./ground { Ground }
import ./obstacle { Corner }

// Each stretch of the route has to be clear. Every pass but the last makes the string shorter or
// gives it fewer points, and there are only so many corners, so the passes come to an end.
pub fn pull(ground: Ground, route: [Point]) -> List<Point> {
  var string = copy route
  loop {
    var pulled: List<Point> = [string[0]]
    for i in 1..string.size - 1 {
      pulled.extend(let_go(ground, pulled[pulled.size - 1], string[i], string[i + 1]))
    }

    pulled.push(string[string.size - 1])
    if pulled == string { return pulled }
    string = pulled
  }
}

// Holds the string at `from` and `to`, and lets go of `bend`. Returns the corners that it then
// rests on, which are the convex hull of whatever is inside the triangle. That may be `bend`
// itself.
fn let_go(ground: Ground, from: Point, bend: Point, to: Point) -> List<Point> {
  inward = turn(from, bend, to)
  if inward == 0 { return [] }

  var pegs = List<Point>()
  for obstacle in ground.obstacles {
    if not obstacle.intrudes_on(from, bend, to) { continue }
    for Corner { at, .. } in obstacle.corners() {
      is_inside = turn(from, bend, at) != -inward
        and turn(bend, to, at) != -inward
        and turn(to, from, at) == inward
      if is_inside { pegs.push(at) }
    }
  }

  var hull = List<Point>(), here = from
  loop {
    here = next_on_hull(here, to, pegs, inward)
    if here == to { return hull }
    hull.push(here)
  }
}

// Returns the peg that's furthest outward as seen from `here`, or `to` if none is in the way.
fn next_on_hull(here: Point, to: Point, pegs: [Point], inward: Int) -> Point {
  var next = to
  for peg in pegs {
    if turn(here, to, peg) != -inward { continue }
    side = turn(here, next, peg)
    heading = here.toward(next)
    if side == -inward or (side == 0 and peg.along(heading) > next.along(heading)) { next = peg }
  }

  next
}
