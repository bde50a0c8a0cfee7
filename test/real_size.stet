// Measures courses in random towns of the largest size, and compares each with a plain model.
// Unlike those of src/model.tests, these towns are kilometers wide and lie on no lattice. It's a
// script because scripts are optimized. The model calls none of the code that it checks.
import random
import /src/course { Course }
import /src/geometry { Point, Segment }
import /src/measurement
import /src/town { Landmark, Street, Town }

fn between(edit rng: random.Rng, low: Int, high: Int) -> Int { low + rng.below(high - low + 1) }

fn point_at(x: Int, y: Int) -> Point {
  Point { x: x.clamp(0, 1_000_000), y: y.clamp(0, 1_000_000) }
}

fn point_on(edit rng: random.Rng, streets: [Street]) -> Point {
  street = streets[rng.below(streets.size)]
  point_at(
    between(edit rng, street.west, street.east),
    between(edit rng, street.south, street.north),
  )
}

// Each street or plaza is laid over a point of an earlier one.
fn random_streets(edit rng: random.Rng, size: Int) -> List<Street> {
  var streets = List<Street>(), at = point_at(500_000, 500_000)
  for i in 0..60 {
    (x, y) = if i % 10 == 0 {
      (size / 12, size / 12)
    } else if i % 2 == 0 {
      (size / 2, 1500)
    } else {
      (1500, size / 2)
    }

    low = point_at(at.x - between(edit rng, 40, x), at.y - between(edit rng, 40, y))
    high = point_at(at.x + between(edit rng, 40, x), at.y + between(edit rng, 40, y))
    streets.push(Street {
      name: "Street {i}",
      west: low.x,
      south: low.y,
      east: high.x,
      north: high.y,
    })

    at = point_on(edit rng, streets)
  }

  streets
}

// Some close a street, some narrow one, and a few cut across several.
fn random_barrier(edit rng: random.Rng, streets: [Street]) -> Segment {
  (at, reach) = (point_on(edit rng, streets), [500, 3000, 3000, 20_000][rng.below(4)])
  (x, y) = (between(edit rng, -reach, reach), between(edit rng, -reach, reach))
  Segment { from: point_at(at.x - x, at.y - y), to: point_at(at.x + x, at.y + y) }
}

fn is_paved(streets: [Street], x: Int, y: Int) -> Bool {
  streets.any(street => street.west <= x < street.east and street.south <= y < street.north)
}

// There's a curb wherever one side of a street's edge is paved, and the other isn't.
fn curbs(streets: [Street]) -> List<Segment> {
  xs = Set.of(streets.map(street => Int(street.west)) + streets.map(street => Int(street.east)))
    .keys()
    .sorted()
  ys = Set.of(streets.map(street => Int(street.south)) + streets.map(street => Int(street.north)))
    .keys()
    .sorted()
  var found = List<Segment>()
  for x in xs {
    for i in 1..ys.size {
      if is_paved(streets, x - 1, ys[i - 1]) != is_paved(streets, x, ys[i - 1]) {
        add_curb(edit found, point_at(x, ys[i - 1]), point_at(x, ys[i]))
      }
    }
  }

  var across = List<Segment>()
  for y in ys {
    for i in 1..xs.size {
      if is_paved(streets, xs[i - 1], y - 1) != is_paved(streets, xs[i - 1], y) {
        add_curb(edit across, point_at(xs[i - 1], y), point_at(xs[i], y))
      }
    }
  }

  found + across
}

fn add_curb(edit parallel: List<Segment>, from: Point, to: Point) {
  if parallel.last()?.to == some(from) {
    parallel[parallel.size - 1].to = to
  } else {
    parallel.push(Segment { from, to })
  }
}

// Whether there's a moment when the runner is level with the fence from west to east, from south to
// north and across its length. Equal fractions give equal floats, so a graze isn't a hit.
fn hits(from: Point, to: Point, fence: Segment) -> Bool {
  var enters = 0.0, leaves = 1.0
  axes: [(Int, Int); 3] = [(1, 0), (0, 1), (fence.from.y - fence.to.y, fence.to.x - fence.from.x)]
  for (x, y) in axes {
    if x == 0 and y == 0 { continue }
    (origin, reach) = (from.x * x + from.y * y, 30 * (x.abs() + y.abs()))
    (a, b) =
      (fence.from.x * x + fence.from.y * y - origin, fence.to.x * x + fence.to.y * y - origin)
    (low, high, run) = (min(a, b) - reach, max(a, b) + reach, to.x * x + to.y * y - origin)
    if high <= min(run, 0) or low >= max(run, 0) { return false }
    if run == 0 { continue }
    (first, last) = (F64(low) / F64(run), F64(high) / F64(run))
    (enters, leaves) = (max(enters, min(first, last)), min(leaves, max(first, last)))
  }

  enters < leaves
}

// This only saves time.
fn is_nearby(from: Point, to: Point, fence: Segment) -> Bool {
  min(fence.from.x, fence.to.x) < max(from.x, to.x) + 100
    and min(from.x, to.x) < max(fence.from.x, fence.to.x) + 100
    and min(fence.from.y, fence.to.y) < max(from.y, to.y) + 100
    and min(from.y, to.y) < max(fence.from.y, fence.to.y) + 100
}

// A runner may turn beside either end of any fence, whether or not that's round it.
data Model { streets: List<Street>, fences: List<Segment>, bends: List<Point> }

fn Model.new(streets: [Street], barriers: [Segment]) -> Model {
  var model = Model { streets: copy streets, fences: curbs(streets) + barriers, bends: [] }
  for end in model.fences.map(fence => fence.from) + model.fences.map(fence => fence.to) {
    for (x, y) in [(30, 30), (-30, 30), (30, -30), (-30, -30)] {
      bend = point_at(end.x + x, end.y + y)
      if model.allows(bend, bend) { model.bends.push_unique(bend) }
    }
  }

  model
}

fn Model.allows(self, from: Point, to: Point) -> Bool {
  not @fences.any(fence => is_nearby(from, to, fence) and hits(from, to, fence))
    and is_paved(@streets, from.x, from.y)
}

fn distance(a: Point, b: Point) -> F64 {
  F64((a.x - b.x) * (a.x - b.x) + (a.y - b.y) * (a.y - b.y)).sqrt()
}

// This is the A* search. It returns the shortest way, without its first point.
fn Model.way(self, from: Point, to: Point) -> List<Point>? {
  var best = Map.of_pairs([(from, (0.0, List<Point>()))]), open = @bends + [from, to]
  loop {
    here =
      try open.filter(point => best.has(point)).min_by(point => best[point].0 + distance(point, to))
    (so_far, way) = copy best[here]
    if here == to { return way }
    open.retain(point => point != here)
    for next in open {
      cm = so_far + distance(here, next)
      if (best.get(next) is not some((known, _)) or cm < known) and @allows(here, next) {
        best[next] = (cm, way + [next])
      }
    }
  }
}

// The route is the model's own shortest way through as many random stops as a town may have.
fn compare(seed: u32, size: Int) {
  var rng = random.new(seed)
  streets = random_streets(edit rng, size)
  barriers = List.filled_by(40, _ => random_barrier(edit rng, streets))
  model = Model(streets, barriers)
  var route = List<Point>(), stops = List<Landmark>()
  while stops.size < 13 {
    at = point_on(edit rng, streets)
    if not model.allows(at, at) { continue }
    if route.last() is some(last) and model.way(last, at) is some(way) {
      route.extend(way)
      stops.push(Landmark { name: "Stop", at })
    } else if stops.is_empty() {
      route = [at]  // The last start may have been shut in.
    }
  }

  var cm = 0.0
  for i in 1..route.size { cm += distance(route[i - 1], route[i]) }

  // The town lists its landmarks in another order, and the course is just too short.
  (start, finish) = (route[0], stops[12].at)
  target_cm = cm.to_int_clamped(0, 99_999_999) + 1
  town = Town {
    name: "Random",
    streets,
    start,
    finish,
    landmarks: stops[..12].reversed(),
    target_cm,
    max_barriers: 40,
  }

  measured = measurement.measure(town, Course { route, barriers })
  Console.print(
    "town {seed}: {model.bends.size} bends, {route.size} points, {cm} cm by the model and {measured.line.total_cm} measured"
  )
  if measured.over_cm != -1 or measured.qualifies { panic("the model has another length") }
  if not measured.shortcuts.is_empty() { panic("the shortest way has a shortcut") }
  if not measured.line.sections.all(section => model.allows(section.from, section.to)) {
    panic("the line comes within 30 cm of a curb or a barrier")
  }
}

fn main() {
  for seed in 0..6 { compare(u32(seed), [60_000, 250_000, 1_000_000][seed % 3]) }
}
