import random
import ./course { Route }
import ./measurement { measure }
import ./model
import ./samples { at, bare, example_course, example_town, far_route, ladder, the_u, town_round }
import ./town { BarrierCount, BarrierLength, Landmark, Street }

fn Advice.savings(self) -> List<Int> { @openings.map(opening => opening.saves_cm) }

test "the U would qualify with its five openings closed" {
  advice = on_course(the_u(), bare(far_route()))
  expect advice.openings.size == 5 and advice.closed_cm == 138_123
  expect advice.fits and advice.shortcuts_left.is_empty()
}

test "the town's limits decide whether advice fits, and nothing else about it" {
  unlimited = on_course(the_u(), bare(far_route()))
  limits: List<(BarrierCount, BarrierLength, Bool)> = [
    (5, 1000, true),
    (4, 1000, false),
    (5, 999, false),
  ]
  for (max_barriers, longest_barrier_cm, fits) in limits {
    town = Town { ..the_u(), max_barriers, longest_barrier_cm }
    expect on_course(town, bare(far_route())) == Advice { ..unlimited, fits }
  }
}

test "a player's own barriers stay, and count toward the limit" {
  (y, openings) = each((10_940, 5), (10_941, 4))
  course = Course {
    route: far_route(),
    barriers: [Segment { from: at(10_000, 10_000), to: at(10_000, y) }],
  }

  advice = on_course(Town { ..the_u(), max_barriers: 5 }, course)
  expect advice.openings.size == openings and advice.closed_cm == 138_123
  expect advice.fits == (openings == 4)
}

test "advice doesn't fit if it takes more barriers than any town allows" {
  count = each(35, 36)
  barriers = List.filled(count, Segment { from: at(5000, 5000), to: at(5000, 5000) })
  advice = on_course(Town { ..the_u(), max_barriers: 40 }, Course { route: far_route(), barriers })
  expect advice.closed_cm == 138_123 and advice.fits == (count == 35)
}

test "advice doesn't fit if a street is wider than a barrier may be" {
  wide = Street { name: "Wide", west: 0, south: 28_000, east: 21_000, north: 33_000 }
  town = Town { ..the_u(), streets: the_u().streets + [wide], longest_barrier_cm: 2500 }
  expect not on_course(town, bare(far_route())).fits
}

test "advice with no openings fits, though the town allows no barriers" {
  town = Town { ..ladder(), max_barriers: 0, longest_barrier_cm: 0 }
  expect on_course(town, bare([town.start, town.finish]))
    == Advice { openings: [], closed_cm: 20_000, fits: true, shortcuts_left: [] }
}

test "the closed course still passes the landmarks" {
  town = Town { ..the_u(), landmarks: [Landmark { name: "Well", at: at(500, 35_000) }] }
  course = bare([town.start, at(500, 35_000)] + far_route()[1..])
  expect measure(town, course).line.total_cm == 87_156
  expect on_course(town, course).closed_cm == 138_126
}

test "a shortcut by a street that the route needs is left" {
  course = bare([
    at(500, 500),
    at(500, 30_500),
    at(20_500, 30_500),
    at(20_500, 40_500),
    at(500, 40_500),
    at(500, 60_500),
    at(20_500, 60_500),
    at(20_500, 500),
  ])

  advice = on_course(the_u(), course)
  expect measure(the_u(), course).route_cm == 174_411
  expect advice.openings.map(opening => opening.streets) == [["Cross 1"], ["Cross 2"]]
  expect advice.savings() == [39_984, 19_996] and advice.closed_cm == 78_127
  expect advice.shortcuts_left.map(shortcut => shortcut.saves_cm) == [96_284]
}

test "the example would be 143,729 cm with Chapel Hill closed" {
  advice = on_course(example_town(), example_course())
  expect advice.savings() == [4545] and advice.closed_cm == 143_729 and advice.fits
}

test "a player who follows their advice gets just what it said, and no more openings" (seed: u32) {
  set_time_limit(120s)
  var rng = random.new(seed)
  for _ in 0..5 {
    world = model.random_world_or_grid(edit rng, one_in: 4)
    route = world.random_detour(edit rng) else continue
    landmarks = List.filled_by(rng.below(3), _ => route[rng.below(route.size)])
    town = Town { ..town_round(route, world.streets, landmarks), max_barriers: 40 }
    advice = on_course(town, Course { route, barriers: world.barriers })
    closed = Course { route, barriers: world.barriers + advice.openings.map(it => it.barrier()) }
    expect advice.fits and closed.is_valid(town)

    measured = measure(town, closed)
    expect (measured.line.total_cm, measured.shortcuts) == (advice.closed_cm, advice.shortcuts_left)
    expect on_course(town, closed) == Advice { ..advice, openings: [] }
  }
}

test "advice can be followed with the points that were sent, though its gate crosses their line" {
  // The route is sent just south of a thin wall, and its landmark draws it to the north.
  route: Route = [at(500, 100), at(500, 960), at(9500, 960)]
  streets: List<Street> = [
    Street { name: "South", west: 0, south: 0, east: 10_000, north: 990 },
    Street { name: "North", west: 0, south: 991, east: 10_000, north: 2000 },
    Street { name: "West", west: 0, south: 0, east: 4000, north: 2000 },
    Street { name: "East", west: 4100, south: 0, east: 10_000, north: 2000 },
  ]

  town = town_round(route, streets, [at(5000, 1060)])
  advice = on_course(town, bare(route).admit(town))
  closed = Course { route, barriers: advice.openings.map(opening => opening.barrier()) }
  expect advice.fits
  expect closed.admit(Town { ..town, landmarks: [] }) fails :blocked_after(1)
  expect measure(town, closed.admit(town)).line.total_cm == advice.closed_cm
}

test "a course that gains landmarks is measured by them, and its advice can be followed" (
  seed: u32,
) {
  set_time_limit(120s)
  var rng = random.new(seed)
  world = model.random_world_or_grid(edit rng, one_in: 4)
  route = world.random_detour(edit rng) else return
  near = world.free_points().filter(point => model.stretch_near(point, route) is not none)
  for _ in 0..10 {
    landmarks = List.filled_by(1 + rng.below(3), _ => near[rng.below(near.size)])
    town = Town { ..town_round(route, world.streets, landmarks), max_barriers: 40 }
    entered = Course { route, barriers: world.barriers }.admit(
      town
    ) catch :blocked_by_bending(_, _) {
      continue
    }

    points = [town.start] + measure(town, entered).line.sections.map(section => section.to)
    expect landmarks.all(landmark => points.has(landmark))

    advice = on_course(town, entered)
    barriers = world.barriers + advice.openings.map(it => it.barrier())
    closed = Course { route, barriers }.admit(town)
    expect advice.fits and measure(town, closed).line.total_cm == advice.closed_cm
    expect on_course(town, closed) == Advice { ..advice, openings: [] }
  }
}
