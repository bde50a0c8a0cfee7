import random
import ./ground { Ground }
import ./model
import ./samples {
  at, example_course, example_town, far_route, high_route, ladder, the_u, town_round,
}
import ./town { Landmark, Street }

fn openings_in(town: Town, route: [Point], barriers: [Segment] = []) -> List<Opening> {
  course = Course { route: copy route, barriers: copy barriers }
  of_course(town, course, Network(Ground(town.streets, barriers)))
}

fn savings(openings: [Opening]) -> List<Int> { openings.map(opening => opening.saves_cm) }

fn Opening.cm(self) -> Int { model.gate_cm(@barrier()) }

// Whether the openings are on these cross streets of the U, in this order.
fn are_on_crosses(openings: [Opening], ks: [Int]) -> Bool {
  openings.size == ks.size and List.filled_by(ks.size, i => i).all(i => {
    (Opening { from, to, streets, .. }, k) = (openings[i], ks[i])
    1001 <= from.x <= 19_999
      and (from.y, to.x, to.y) == (10_000 * k, from.x, 10_000 * k + 1000)
      and streets == ["Cross {k}"]
  })
}

test "every open cross street is listed at once, with what it saves" {
  openings = openings_in(the_u(), far_route())
  expect are_on_crosses(openings, [1, 2, 3, 4, 5])
  expect savings(openings) == [99_981, 79_992, 59_996, 39_998, 19_999]
}

test "a gap of 60 cm is an opening, and one of 59 isn't" {
  leaving = [10_940, 10_941].map(y => {
    openings_in(the_u(), far_route(), [Segment { from: at(10_000, 10_000), to: at(10_000, y) }])
  })

  expect are_on_crosses(leaving[0], [1, 2, 3, 4, 5]) and leaving[0][0].saves_cm == 99_888
  expect are_on_crosses(leaving[1], [2, 3, 4, 5])
}

fn with_street(town: Town, street: Street) -> Town {
  Town { ..town, streets: town.streets + [street] }
}

test "a street is closed where it's narrow, and not across its plaza" {
  plaza = Street { name: "Plaza", west: 8000, south: 28_000, east: 13_000, north: 33_000 }
  openings = openings_in(with_street(the_u(), plaza), far_route())
  expect are_on_crosses(openings, [1, 2, 3, 4, 5])
  expect savings(openings) == [99_981, 79_992, 59_996, 39_998, 19_999]
  expect not (8000 <= openings[2].from.x <= 13_000)
}

test "a street that's wide all along takes a long gate" {
  wide = Street { name: "Wide", west: 0, south: 28_000, east: 21_000, north: 33_000 }
  third = openings_in(with_street(the_u(), wide), far_route())[2]
  expect third.cm() == 5000 and third.streets == ["Wide"] and third.saves_cm == 63_996
}

test "a saving is over the whole course, whichever legs it's on" {
  town = Town { ..the_u(), landmarks: [Landmark { name: "Well", at: at(500, 35_000) }] }
  openings = openings_in(town, [town.start, at(500, 35_000)] + far_route()[1..])
  expect are_on_crosses(openings, [2, 1, 3, 4, 5])
  expect savings(openings) == [50_970, 50_967, 50_952, 39_982, 19_997]
}

test "the example's one opening is across Chapel Hill" {
  Course { route, barriers } = example_course()
  [opening] = openings_in(example_town(), route, barriers) else panic("not one")
  expect opening.cm() == 1600 and opening.streets == ["Chapel Hill"] and opening.saves_cm == 4545
}

test "a mouth that's narrower than its street is only used to keep the longest gate short" {
  // This stands in for Cross 1. It overhangs the end of Stub, and its other end is as wide as it
  // is.
  streets = the_u().streets.filter(street => street.name != "Cross 1") + [
    Street { name: "Stub", west: 1000, south: 10_000, east: 5000, north: 11_000 },
    Street { name: "Offset", west: 5000, south: 10_600, east: 20_000, north: 11_600 },
  ]

  among_others = openings_in(Town { ..the_u(), streets }, far_route())[0]
  expect among_others.cm() == 1000 and among_others.from.x is 1001..=4999 | 5001..=19_999

  by_cross_2 = [at(500, 500), at(500, 20_500), at(20_500, 20_500), at(20_500, 500)]
  alone = openings_in(Town { ..the_u(), streets }, by_cross_2)
  expect alone.map(it => it.barrier()) == [Segment { from: at(5000, 10_600), to: at(5000, 11_000) }]
}

// A plaza with a kiosk 1 cm square, and a start and a finish that are `cm` away on either side. The
// route goes north of it, and the way by the south is shorter by about `61_000 / cm` times 0.01 mm.
fn round_a_kiosk(cm: Int) -> List<Opening> {
  streets: List<Street> = [
    Street { name: "South", west: 0, south: 0, east: 1_000_000, north: 1000 },
    Street { name: "North", west: 0, south: 1001, east: 1_000_000, north: 2000 },
    Street { name: "West", west: 0, south: 0, east: 500_000, north: 2000 },
    Street { name: "East", west: 500_001, south: 0, east: 1_000_000, north: 2000 },
  ]

  route = [at(500_000 - cm, 1000), at(500_000, 1500), at(500_001 + cm, 1000)]
  openings_in(town_round(route, streets), route)
}

test "a gate that saves just over 0.01 mm is an opening, and one that saves just under isn't" {
  expect savings(round_a_kiosk(60_000)) == [0] and round_a_kiosk(62_000).is_empty()
}

test "a loop with no landmark has no openings" {
  town = Town { ..ladder(), finish: ladder().start }
  expect openings_in(town, high_route() + [town.start]).is_empty()
}

// The model's shortest way past the stops, in centimeters, with these gates closed.
fn model_cm(world: model.World, stops: [Point], closed: [Segment]) -> F64 {
  with_gates = model.World { ..world, barriers: world.barriers + closed }
  var cm = 0.0
  for i in 1..stops.size { cm += with_gates.distances_from(stops[i - 1])[stops[i]] }
  cm
}

// Returns the number of openings.
fn compare_with_model(seed: u32) -> Int {
  var rng = random.new(seed)
  world = model.random_world_or_grid(edit rng, one_in: 4)
  route = world.random_detour(edit rng) else return 0
  landmarks: List<Point> = if seed % 3 == 0 { [route[rng.below(route.size)]] } else { [] }
  town = town_round(route, world.streets, landmarks)
  stops = [town.start] + landmarks + [town.finish]
  openings = openings_in(town, route, world.barriers)

  (closed, real) = (openings.map(opening => opening.barrier()), world.gates_beside(route))
  expect closed.all(gate => real.has(gate))
  closed_cm = model_cm(world, stops, closed)
  expect model_cm(world, stops, real) - closed_cm <= 0.001
  for i, opening in openings {
    others = closed[..i] + closed[i + 1..]
    saved = closed_cm - model_cm(world, stops, others)
    expect saved > 0.001 and (saved - F64(opening.saves_cm)).abs() < 0.500_01
    expect world.are_directions(opening.streets, [opening.from, opening.to])

    // If a gate is at a mouth, all those inside streets together can't stand in for it.
    if world.is_at_mouth(closed[i]) {
      inside = real.filter(gate => {
        not world.is_at_mouth(gate) and openings.any(it => model.gate_cm(gate) <= it.cm())
      })

      expect model_cm(world, stops, others + inside) < closed_cm - 0.001
    }
  }

  if openings.map(opening => opening.cm()).max() is some(longest) {
    shorter = real.filter(gate => model.gate_cm(gate) < longest)
    expect model_cm(world, stops, shorter) < closed_cm - 0.001
  }

  expect openings.map(it => (-it.saves_cm, it.from.x, it.from.y, it.to.x, it.to.y)).is_sorted()
  openings.size
}

test "by the model, no opening is missing or needless, and no shorter gates would do" (seed: u32) {
  set_time_limit(5m)

  // Only about one course in three has an opening.
  for i in 0..4 {
    if compare_with_model(seed +% u32(i)) > 0 { break }
  }
}
