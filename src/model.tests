// A slow, plain account of where runners can go, in small random towns. It calls none of the code
// that it checks.
//
// Everything here lies on a lattice whose step is the runner's clearance. That makes the awkward
// cases common: gaps that a runner just fits, corners in a row, and barriers that touch.
import random
import ./geometry { Point, Segment }
import ./town { Name, Street }

const step = 30
const steps = 14  // The lattice is this many steps wide and tall.

pub data World { streets: List<Street>, barriers: List<Segment> }

pub fn random_point(edit rng: random.Rng) -> Point {
  Point { x: step * rng.below(steps + 1), y: step * rng.below(steps + 1) }
}

pub fn random_world(edit rng: random.Rng) -> World {
  var world = World { streets: [], barriers: [] }
  for i in 0..3 + rng.below(5) {
    (long, short) = (steps - rng.below(6), 2 + rng.below(4))
    (width, height) = if i % 2 == 0 { (long, short) } else { (short, long) }
    (west, south) = (step * rng.below(steps - width + 1), step * rng.below(steps - height + 1))
    (east, north) = (west + step * width, south + step * height)
    world.streets.push(Street { name: "Street {i}", west, south, east, north })
  }

  for _ in 0..rng.below(3) {
    from = random_point(edit rng)
    to = Point { x: max(from.x + step * (rng.below(7) - 3), 0), y: from.y + step * rng.below(4) }
    world.barriers.push(Segment { from, to })
  }

  world
}

// Streets that cross the whole lattice round small blocks, so that most walks have shortcuts. Few
// in a `random_world` do.
pub fn random_grid(edit rng: random.Rng) -> World {
  var world = World { streets: [], barriers: random_world(edit rng).barriers }
  for runs_north in [false, true] {
    var low = 0
    while low + 2 <= steps {
      high = min(low + 2 + rng.below(2), steps)
      (name, a, b, end) = ("Street {world.streets.size}", low * step, high * step, steps * step)
      world.streets.push(
        if runs_north {
          Street { name, west: a, south: 0, east: b, north: end }
        } else {
          Street { name, west: 0, south: a, east: end, north: b }
        }
      )

      low = high + 1 + rng.below(2)
    }
  }

  world
}

// One time in `one_in`, this is a `random_world`, and otherwise it's a `random_grid`.
pub fn random_world_or_grid(edit rng: random.Rng, one_in: Size) -> World {
  if rng.below(one_in) == 0 { random_world(edit rng) } else { random_grid(edit rng) }
}

fn side(a: (Int, Int), b: (Int, Int), c: (Int, Int)) -> Int {
  (b.0 - a.0) * (c.1 - a.1) - (b.1 - a.1) * (c.0 - a.0)
}

// Whether two segments have any point in common.
fn meet(a: (Int, Int), b: (Int, Int), c: (Int, Int), d: (Int, Int)) -> Bool {
  max(a.0, b.0) >= min(c.0, d.0)
    and max(c.0, d.0) >= min(a.0, b.0)
    and max(a.1, b.1) >= min(c.1, d.1)
    and max(c.1, d.1) >= min(a.1, b.1)
    and side(a, b, c).sign() * side(a, b, d).sign() <= 0
    and side(c, d, a).sign() * side(c, d, b).sign() <= 0
}

// The model works in hundredths of a centimeter, with a runner who is one of those too small, so
// that to touch is to collide. No gap on the lattice is narrow enough for that to matter.
const scale = 100
const reach = step * scale - 1

fn scaled(point: Point) -> (Int, Int) { (point.x * scale, point.y * scale) }

// Whether the runner is ever on top of the segment from `a` to `b`. If so, either they begin there,
// or a corner of theirs sweeps over it, or one of their sides sweeps over one of its ends.
fn runs_into(stretch: Segment, a: (Int, Int), b: (Int, Int)) -> Bool {
  (from, to) = (scaled(stretch.from), scaled(stretch.to))
  if (a.0 - from.0).abs() <= reach and (a.1 - from.1).abs() <= reach { return true }
  corners = [(reach, reach), (-reach, reach), (-reach, -reach), (reach, -reach)]
  for i, (x, y) in corners {
    (next_x, next_y) = corners[(i + 1) % 4]
    if meet((from.0 + x, from.1 + y), (from.0 + next_x, from.1 + next_y), a, b) { return true }
    if meet((from.0 + x, from.1 + y), (to.0 + x, to.1 + y), a, b) { return true }
    for end in [a, b] {
      if meet(from, to, (end.0 + x, end.1 + y), (end.0 + next_x, end.1 + next_y)) { return true }
    }
  }

  false
}

// Whether the lattice's square with this southwest corner is street.
fn World.is_paved(self, x: Int, y: Int) -> Bool {
  @streets.any(street => street.west <= x < street.east and street.south <= y < street.north)
}

// The barriers, and a curb wherever a square of street is next to one that isn't.
pub fn World.fences(self) -> List<Segment> {
  var fences = copy @barriers
  for x in 0..=steps * step by step {
    for y in 0..=steps * step by step {
      from = Point { x, y }
      if @is_paved(x, y) != @is_paved(x - step, y) {
        fences.push(Segment { from, to: Point { x, y: y + step } })
      }

      if @is_paved(x, y) != @is_paved(x, y - step) {
        fences.push(Segment { from, to: Point { x: x + step, y } })
      }
    }
  }

  fences
}

pub fn World.allows(self, fences: [Segment], stretch: Segment) -> Bool {
  @is_paved(stretch.from.x, stretch.from.y)
    and not fences.any(fence => runs_into(stretch, scaled(fence.from), scaled(fence.to)))
}

pub fn World.allows_line(self, fences: [Segment], line: [Point]) -> Bool {
  for i in 1..line.size {
    if not @allows(fences, Segment { from: line[i - 1], to: line[i] }) { return false }
  }

  true
}

// Every point of the lattice where a runner fits.
pub fn World.free_points(self) -> List<Point> {
  fences = @fences()
  var points = List<Point>()
  for x in 0..=steps * step by step {
    for y in 0..=steps * step by step {
      point = Point { x, y }
      if @allows(fences, Segment { from: point, to: point }) { points.push(point) }
    }
  }

  points
}

pub fn distance(a: Point, b: Point) -> F64 {
  F64((a.x - b.x) * (a.x - b.x) + (a.y - b.y) * (a.y - b.y)).sqrt()
}

// The angle through which the line goes round a point that it doesn't touch.
pub fn angle_round(center: Point, line: [Point]) -> F64 {
  var angle = 0.0
  for i in 1..line.size {
    (a, b) = (center.toward(line[i - 1]), center.toward(line[i]))
    angle += F64(a.x * b.y - a.y * b.x).atan2(F64(a.x * b.x + a.y * b.y))
  }

  angle
}

// The length in centimeters of the shortest way from `from` to each free point that can be reached,
// for a runner who may turn at any point of the lattice.
pub fn World.distances_from(self, from: Point) -> Map<Point, F64> {
  (fences, points) = (@fences(), @free_points())
  var best = Map.of_pairs([(from, 0.0)]), waiting = Deque<Point>()
  waiting.push_back(from)
  while waiting.pop_front() is some(here) {
    so_far = best.get(here) else panic("it was reached")
    for to in points {
      cm = so_far + distance(here, to)
      is_shorter = best.get(to) is not some(known) or cm < known - 1e-9
      if is_shorter and @allows(fences, Segment { from: here, to }) {
        best[to] = cm
        waiting.push_back(to)
      }
    }
  }

  best
}

// Returns none if there's nowhere to stand.
pub fn World.random_walk(self, edit rng: random.Rng) -> List<Point>? {
  (fences, free) = (@fences(), @free_points())
  var walk: List<Point> = [try rng.choice(free)]
  for _ in 0..1 + rng.below(30) {
    from = walk[walk.size - 1]
    walk.push(try rng.choice(free.filter(to => @allows(fences, Segment { from, to }))))
  }

  walk
}

// A point in each of the lattice's squares that the line goes through, in order.
fn footprints(line: [Point]) -> List<(F64, F64)> {
  var prints = List<(F64, F64)>()
  for i in 1..line.size {
    (from, x, y) = (line[i - 1], line[i].x - line[i - 1].x, line[i].y - line[i - 1].y)
    paces = max(x.abs() / step, 1) * max(y.abs() / step, 1)
    for pace in 0..paces {
      part = (F64(pace) + 0.5) / F64(paces)
      prints.push((F64(from.x) + F64(x) * part, F64(from.y) + F64(y) * part))
    }
  }

  prints
}

// Whether the line can be run on just these streets, one after another.
fn World.can_be_run_on(self, names: [Name], line: [Point]) -> Bool {
  var current = 0
  for (x, y) in footprints(line) {
    loop {
      name = names.get(current) else return false
      street = @streets.first_where(it => it.name == name) else return false
      if F64(street.west) <= x <= F64(street.east) and F64(street.south) <= y <= F64(street.north) {
        break
      }

      current += 1
    }
  }

  true
}

// Whether a runner of the line needs each of these streets in turn, and no other.
pub fn World.are_directions(self, names: [Name], line: [Point]) -> Bool {
  for i in 0..names.size {
    if @can_be_run_on(names[..i] + names[i + 1..], line) { return false }
  }

  @can_be_run_on(names, line)
}

pub fn stops(barrier: Segment, stretch: Segment) -> Bool {
  runs_into(stretch, scaled(barrier.from), scaled(barrier.to))
}

pub fn gate_cm(gate: Segment) -> Int { (gate.to.x - gate.from.x) + (gate.to.y - gate.from.y) }

// Every gate that doesn't block the route, at every whole centimeter.
pub fn World.gates_beside(self, route: [Point]) -> List<Segment> {
  var gates = List<Segment>()
  for runs_north in [false, true] {
    for across in 0..=steps * step {
      var from: Point? = none
      for along in 0..=steps * step by step {
        (x, y) = if runs_north { (across, along) } else { (along, across) }
        has_no_curb_ahead = @is_paved(x, y)
          and if runs_north { @is_paved(x - 1, y) } else { @is_paved(x, y - 1) }
        if has_no_curb_ahead {
          if from is none { from = Point { x, y } }
        } else if from.take() is some(start) {
          gates.push(Segment { from: start, to: Point { x, y } })
        }
      }
    }
  }

  stretches = List.filled_by(route.size - 1, i => Segment { from: route[i], to: route[i + 1] })
  gates.filter(gate => not stretches.any(stretch => stops(gate, stretch)))
}

// Whether the way goes on past an end of the gate, on one side of it.
pub fn World.is_at_mouth(self, gate: Segment) -> Bool {
  Segment { from, to } = gate
  if from.x == to.x {
    [from.x - 1, from.x].any(x => @is_paved(x, from.y - 1) or @is_paved(x, to.y))
  } else {
    [from.y - 1, from.y].any(y => @is_paved(from.x - 1, y) or @is_paved(to.x, y))
  }
}

// A few long strides that never head back, so that some streets are left for gates to close.
// Returns none if there's nowhere to stand.
pub fn World.random_detour(self, edit rng: random.Rng) -> List<Point>? {
  (fences, free) = (@fences(), @free_points())
  var walk: List<Point> = [try rng.choice(free)]
  for _ in 0..2 + rng.below(4) {
    from = walk[walk.size - 1]
    in_sight = free.filter(to => @allows(fences, Segment { from, to }))
    tries = List.filled_by(6, _ => in_sight[rng.below(in_sight.size)])
    walk.push(try tries.max_by(to => walk.map(been => distance(been, to)).min() else 0.0))
  }

  walk
}

// Finds the stretch's nearest part, which is `part / whole` of the way along, and measures to that.
fn is_within_100_cm(point: Point, from: Point, to: Point) -> Bool {
  (x, y) = (to.x - from.x, to.y - from.y)
  whole = i128(max(x * x + y * y, 1))
  part = i128(((point.x - from.x) * x + (point.y - from.y) * y).clamp(0, x * x + y * y))
  (east, north) = (whole * (from.x - point.x) + part * x, whole * (from.y - point.y) + part * y)
  east * east + north * north <= 100 * whole * 100 * whole
}

// The index of the first point of the first stretch that's near enough.
pub fn stretch_near(point: Point, route: [Point]) -> Int? {
  List.filled_by(route.size - 1, i => is_within_100_cm(point, route[i], route[i + 1])).find(true)
}

// The route's points and the landmarks that it gains, each with the stretch that it begins or is
// on. Every landmark has to be near the route.
pub fn route_by(landmarks: [Point], route: [Point]) -> List<(Int, Point)> {
  // These sort by stretch, distance and the town's order.
  var places = List.filled_by(route.size, i => ((i, 0.0, 0), route[i]))
  for i, landmark in landmarks {
    if route.has(landmark) or landmarks[..i].has(landmark) { continue }
    stretch = stretch_near(landmark, route) else panic("it's too far")
    places.push(((stretch, distance(route[stretch], landmark), i), landmark))
  }

  places.sorted_by(place => place.0).map(((order, point)) => (order.0, point))
}
