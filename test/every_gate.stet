// Checks advice by the rules in README.md and NOTES.md, in small random towns that lie on no
// lattice. It tries every gate at every centimeter, as a real barrier, in the search that's proved
// to find the shortest line. So unlike src/model.tests, it doesn't assume that a gate makes no new
// corners.
import random
import /src/course { Course }
import /src/geometry { Point, Segment }
import /src/ground { Ground }
import /src/length
import /src/measurement { Survey }
import /src/town { Landmark, Street, Town }

const size = 900
const rounding_nm = 10_000

fn random_point(edit rng: random.Rng) -> Point { Point { x: rng.below(size), y: rng.below(size) } }

// A ragged grid of three or four streets each way, with up to two plazas.
fn random_streets(edit rng: random.Rng) -> List<Street> {
  per_side = 3 + rng.below(2)
  List.filled_by(2 * per_side + rng.below(3), i => {
    name = "Street {i}"
    if i >= 2 * per_side {
      (west, south) = (rng.below(size - 300), rng.below(size - 300))
      (east, north) = (west + 1 + rng.below(300), south + 1 + rng.below(300))
      return Street { name, west, south, east, north }
    }

    low = i / 2 * (size - 200) / (per_side - 1) + rng.below(50)
    (high, first, last) = (low + 55 + rng.below(95), rng.below(90), size - rng.below(150))
    if i % 2 == 0 {
      Street { name, west: low, south: first, east: high, north: last }
    } else {
      Street { name, west: first, south: low, east: last, north: high }
    }
  })
}

fn random_barrier(edit rng: random.Rng) -> Segment {
  from = random_point(edit rng)
  Segment {
    from,
    to: Point { x: (from.x + rng.below(200) - 100).abs(), y: from.y + rng.below(80) },
  }
}

// Each point is the furthest of several from all the earlier ones, so the route seldom doubles
// back.
fn random_route(edit rng: random.Rng, ground: Ground) -> List<Point>? {
  free = List.filled_by(400, _ => random_point(edit rng)).filter(at => ground.has_room_at(at))
  var route: List<Point> = [try rng.choice(free)]
  for _ in 0..2 + rng.below(6) {
    in_sight = free.filter(to => ground.is_clear(Segment { from: route[route.size - 1], to }))
    tries = List.filled_by(8, _ => in_sight[rng.below(in_sight.size)])
    route.push(try tries.max_by(to => route.map(been => length.between(been, to)).min() else 0))
  }

  route
}

fn is_paved(streets: [Street], x: Int, y: Int) -> Bool {
  streets.any(street => street.west <= x < street.east and street.south <= y < street.north)
}

fn every_gate(streets: [Street], route: [Point]) -> List<Segment> {
  var gates = List<Segment>()
  for (east, north) in [(0, 1), (1, 0)] {
    for across in 0..=size {
      var from: Point? = none
      for along in 0..=size {
        at = Point { x: along * east + across * north, y: along * north + across * east }
        if is_paved(streets, at.x, at.y) and is_paved(streets, at.x - north, at.y - east) {
          if from is none { from = at }
        } else if from.take() is some(start) {
          gates.push(Segment { from: start, to: at })
        }
      }
    }
  }

  stretches = List.filled_by(route.size - 1, i => Segment { from: route[i], to: route[i + 1] })
  gates.filter(gate => {
    ground = Ground(streets, [gate])
    stretches.all(stretch => ground.is_clear(stretch))
  })
}

fn nm_closing(town: Town, course: Course, gates: [Segment]) -> Int {
  sections = measurement.among(course.barriers + gates, town, course).line.sections
  sections.sum(section => length.between(section.from, section.to))
}

fn nm_of(gate: Segment) -> Int { length.between(gate.from, gate.to) }

// Returns the number of openings.
fn check(seed: u32) -> Int {
  var rng = random.new(seed)
  streets = random_streets(edit rng)
  barriers = List.filled_by(rng.below(4), _ => random_barrier(edit rng))
  route = random_route(edit rng, Ground(streets, barriers)) else return 0
  town = Town {
    name: "Random",
    streets,
    start: route[0],
    finish: route[route.size - 1],
    landmarks: List.filled_by(rng.below(3), _ => Landmark {
      name: "Well",
      at: route[rng.below(route.size)],
    }),
    target_cm: 1,
    max_barriers: 40,
  }

  (course, all) = (Course { route, barriers }, every_gate(streets, route))
  advice = Survey(town, course).advised().measured.advice else panic("{seed}: there's no advice")
  gates = advice.openings.map(opening => opening.barrier())
  if not gates.all(gate => all.has(gate)) { panic("{seed}: an opening isn't a gate") }
  closed_nm = nm_closing(town, course, gates)
  if nm_closing(town, course, all) - closed_nm > rounding_nm { panic("{seed}: one is missing") }
  for i, opening in advice.openings {
    saved_nm = closed_nm - nm_closing(town, course, gates[..i] + gates[i + 1..])
    if saved_nm <= rounding_nm { panic("{seed}: one is needless") }
    if opening.saves_cm != (saved_nm + 5_000_000) / 10_000_000 {
      panic("{seed}: a saving is wrong")
    }
  }

  if gates.map(nm_of).max() is some(longest)
      and closed_nm - nm_closing(town, course, all.filter(gate => nm_of(gate) < longest))
        <= rounding_nm {
    panic("{seed}: shorter gates would do")
  }

  gates.size
}

fn main() {
  counts = List.filled_by(300, seed => check(u32(seed)))
  Console.print("{counts.sum()} openings in {counts.count(count => count > 0)} towns")
  if counts.count(count => count > 1) < 20 { panic("too few towns have several openings") }
}
