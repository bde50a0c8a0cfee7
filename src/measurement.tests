import random
import ./model
import ./samples { across_low_road, at, high_route, ladder, ladder_with_sights, plaza, town_round }
import ./town { Landmark }

fn points_of(tape: Tape) -> List<Point> {
  tape.sections.first_items(1).map(section => section.from)
    + tape.sections.map(section => section.to)
}

test "runners ignore a route that no barrier holds them to" {
  expect measure(ladder(), Course { route: high_route(), barriers: [] }).line.total_cm == 20_000
}

test "a barrier makes the course longer" {
  course = Course { route: high_route(), barriers: [across_low_road(5000)] }
  line = measure(ladder(), course).line

  // These are 4554.32, 9060, 4167.40 and 9541.58 cm long.
  expect line.sections.map(section => section.cm) == [4554, 9060, 4167, 9542]
  expect line.total_cm == 27_323 and line.turns() == 3
}

test "a course that would round up to the target doesn't qualify" {
  closed = [across_low_road(5000), across_low_road(15_000)]
  course = Course { route: high_route(), barriers: closed }  // It's 28,168.63 cm long.
  short = measure(Town { ..ladder(), target_cm: 28_169 }, course)
  expect not short.qualifies and short.over_cm == -1
  enough = measure(Town { ..ladder(), target_cm: 28_168 }, course)
  expect enough.qualifies and enough.over_cm == 0
}

test "runners pass the landmarks in the route's order" {
  line = measure(ladder_with_sights(), Course { route: high_route(), barriers: [] }).line
  expect points_of(line) == high_route() and line.total_cm == 30_000
}

test "every leg's shortcuts are reported, in order" {
  cross = Landmark { name: "Cross", at: at(10_500, 500) }
  (up, down) = (at(10_500, 5500), cross.at)
  route: List<Point> = [
    at(500, 500),
    at(500, 5500),
    up,
    down,
    up,
    at(20_500, 5500),
    at(20_500, 500),
  ]
  measured = measure(Town { ..ladder(), landmarks: [cross] }, Course { route, barriers: [] })
  expect measured.shortcuts == [
    Shortcut { saves_cm: 8169, streets: ["Low Road"], line: [at(500, 500), cross.at] },
    Shortcut { saves_cm: 8169, streets: ["Low Road"], line: [cross.at, at(20_500, 500)] },
  ]
}

test "a loop with no landmark has no length" {
  course = Course { route: [at(500, 500), at(900, 500), at(500, 500)], barriers: [] }
  line = measure(Town { ..ladder(), finish: at(500, 500) }, course).line
  expect line.total_cm == 0 and line.sections.is_empty()
}

// A loop round one block, whose south street has a barrier from each curb.
fn total_with_gap(south_end: Point, north_end: Point) -> Int {
  streets: List<Street> = [
    Street { name: "South", west: 0, south: 0, east: 10_000, north: 1000 },
    Street { name: "West", west: 0, south: 0, east: 1000, north: 5000 },
    Street { name: "East", west: 9000, south: 0, east: 10_000, north: 5000 },
    Street { name: "North", west: 0, south: 4000, east: 10_000, north: 5000 },
  ]

  route: List<Point> = [at(500, 500), at(500, 4500), at(9500, 4500), at(9500, 500)]
  barriers: List<Segment> = [
    Segment { from: at(south_end.x, 0), to: south_end },
    Segment { from: north_end, to: at(north_end.x, 1000) },
  ]

  measure(town_round(route, streets), Course { route, barriers }).line.total_cm
}

test "a slanted gap of 83 cm is shut, and costs a whole detour, but one of 85 cm is open" {
  expect total_with_gap(at(5000, 470), at(5059, 529)) == 15_182
  expect total_with_gap(at(5000, 470), at(5060, 530)) == 9000
}

test "a gap is shut just when it's under 60 cm both east-west and north-south" {
  (east, north) = (each(-60, -59, 0, 30, 59, 60), each(0, 30, 59, 60))
  total_cm = total_with_gap(at(5000, 470), at(5000 + east, 470 + north))
  expect if east.abs() < 60 and north < 60 { total_cm == 15_182 } else { total_cm < 9100 }
}

// A random walk through the model's world, with landmarks at up to two of its points.
fn random_course(edit rng: random.Rng, world: model.World) -> (Town, Course)? {
  route = try world.random_walk(edit rng)
  landmarks = List.filled_by(rng.below(3), _ => route[rng.below(route.size)])
  (town_round(route, world.streets, landmarks), Course { route, barriers: world.barriers })
}

test "the total is the model's shortest way past the landmarks, rounded down" (seed: u32) {
  set_time_limit(120s)
  var rng = random.new(seed)
  world = model.random_world(edit rng)
  (town, course) = random_course(edit rng, world) else return
  expect course.is_valid(town)

  sights = town.landmarks.map(landmark => landmark.at).sorted_by(at => course.route.find(at) else 0)
  var here = town.start, cm = 0.0
  for stop in sights + [town.finish] {
    cm += world.distances_from(here).get(stop) else panic("the route gets there")
    here = stop
  }

  line = measure(town, course).line
  expect F64(line.total_cm) <= cm + 1e-9 and cm < F64(line.total_cm) + 1.0
  if line.total_cm > 0 {
    points = points_of(line)
    expect points.first() == some(town.start) and points.last() == some(town.finish)
    expect sights.all(sight => points.has(sight))
  }
}

test "a course has shortcuts exactly when runners beat its route, and each is real" (seed: u32) {
  set_time_limit(120s)
  var rng = random.new(seed)
  world = model.random_world_or_grid(edit rng, one_in: 4)
  (town, course) = random_course(edit rng, world) else return
  (Measurement { line, route_cm, shortcuts, .. }, fences) = (measure(town, course), world.fences())
  lost_cm = route_cm - line.total_cm
  expect lost_cm >= 0
  if lost_cm > 1 { expect not shortcuts.is_empty() }
  saved_cm = shortcuts.sum(shortcut => shortcut.saves_cm)
  expect saved_cm <= lost_cm + shortcuts.size
  expect lost_cm <= shortcuts.size * (saved_cm + shortcuts.size) + 1
  for Shortcut { line: way, .. } in shortcuts { expect world.allows_line(fences, way) }
}

// The barriers in any order, and each from either end.
fn relisted(edit rng: random.Rng, barriers: [Segment]) -> List<Segment> {
  var listed = List<Segment>()
  for Segment { from, to } in barriers {
    listed.push(
      if rng.below(2) == 0 { Segment { from, to } } else { Segment { from: to, to: from } }
    )
  }

  rng.shuffle(edit listed)
  listed
}

// A square's barriers are their own mirror image, so every way across it ties with another.
fn course_with_ties(edit rng: random.Rng) -> (Town, Course) {
  var barriers = List<Segment>()
  for _ in 0..1 + rng.below(3) {
    (x, y) = (1000 + 100 * rng.below(5), 1000 + 100 * rng.below(5))
    (to_x, to_y) = if rng.below(2) == 0 { (y, x) } else { (x + 100 * rng.below(3), y - 100) }
    barriers.push(Segment { from: at(x, y), to: at(to_x, to_y) })
    barriers.push(Segment { from: at(y, x), to: at(to_y, to_x) })
  }

  route: List<Point> = [at(500, 500), at(500, 2000), at(2000, 2000)]
  (plaza(route, []), Course { route, barriers: relisted(edit rng, barriers) })
}

test "a measurement and its advice are the same however the barriers are listed" (seed: u32) {
  set_time_limit(120s)
  var rng = random.new(seed)
  grid = model.random_grid(edit rng)
  (town, course) = if seed % 2 == 0 {
    course_with_ties(edit rng)
  } else {
    random_course(edit rng, grid) else return
  }

  measured = Survey(town, course).advised().measured
  for _ in 0..4 {
    same_course = Course { ..course, barriers: relisted(edit rng, course.barriers) }
    expect Survey(town, same_course).advised().measured == measured
  }
}
