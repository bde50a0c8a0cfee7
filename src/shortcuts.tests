import math { pi }
import random
import ./course { Course }
import ./geometry { Segment }
import ./ground { Ground }
import ./measurement
import ./model
import ./samples { across_low_road, at, high_route, ladder, town_round }
import ./taut
import ./town { Street }

fn shortcuts_in(town: Town, route: [Point], barriers: [Segment] = []) -> List<Shortcut> {
  network = Network(Ground(town.streets, barriers))
  on_leg(town, network, taut.pull(network.ground, route))
}

test "an open street is a shortcut, until it's closed" {
  straight = [at(500, 500), at(20_500, 500)]
  expect shortcuts_in(ladder(), high_route())
    == [Shortcut { saves_cm: 8169, streets: ["Low Road"], line: copy straight }]
  closed = [across_low_road(5000), across_low_road(15_000)]
  expect shortcuts_in(ladder(), high_route(), closed).is_empty()
}

test "a shortcut begins where it leaves the route" {
  [shortcut] = shortcuts_in(ladder(), high_route(), [across_low_road(5000)]) else panic("not one")
  expect shortcut.line == [at(970, 5030), at(10_030, 5030), at(10_970, 970), at(20_500, 500)]
  expect shortcut.streets == ["High Road", "Mid Lane", "Low Road"] and shortcut.saves_cm == 845
}

test "a shortcut names the streets that it runs along, and not one that it crosses" {
  lanes_first = Town { ..ladder(), streets: ladder().streets.reversed() }
  expect shortcuts_in(lanes_first, high_route()).map(it => it.streets) == [["Low Road"]]

  low_roads = [
    Street { name: "Low East", west: 4000, south: 0, east: 21_000, north: 1000 },
    Street { name: "Low West", west: 0, south: 0, east: 4000, north: 1000 },
  ]

  in_two = Town { ..ladder(), streets: ladder().streets[1..] + low_roads }
  expect shortcuts_in(in_two, high_route()).map(it => it.streets) == [["Low West", "Low East"]]
}

test "two detours are two shortcuts, though the runners never touch the route in between" {
  lane = Street { name: "Back Lane", west: 14_000, south: 0, east: 15_000, north: 6000 }
  town = Town { ..ladder(), streets: ladder().streets + [lane] }
  route = [
    at(500, 500),
    at(500, 5500),
    at(10_500, 5500),
    at(10_500, 500),
    at(14_500, 500),
    at(14_500, 5500),
    at(20_500, 5500),
    at(20_500, 500),
  ]

  shortcuts = shortcuts_in(town, route)
  expect shortcuts.map(shortcut => shortcut.line)
    == [[at(500, 500), at(10_970, 970)], [at(10_970, 970), at(20_500, 500)]]

  // The detours are 17,781.71 and 16,841.71 cm long, and the shortcuts are 10,480.54 and 9541.58.
  expect shortcuts.map(shortcut => shortcut.saves_cm) == [7301, 7300]
}

test "the street that runners take is reported, though the route's detours are a block from it" {
  streets = ladder().streets + [
    Street { name: "West Hill", west: 0, south: 6000, east: 1000, north: 30_000 },
    Street { name: "Down Hill", west: 8000, south: 6000, east: 9000, north: 30_000 },
    Street { name: "Up Hill", west: 12_000, south: 6000, east: 13_000, north: 30_000 },
    Street { name: "East Hill", west: 20_000, south: 6000, east: 21_000, north: 30_000 },
    Street { name: "Ridge", west: 0, south: 29_000, east: 21_000, north: 30_000 },
  ]

  route = [
    at(500, 500),
    at(500, 29_500),
    at(8500, 29_500),
    at(8500, 5500),
    at(12_500, 5500),
    at(12_500, 29_500),
    at(20_500, 29_500),
    at(20_500, 500),
  ]

  // The taut route is 120,406.04 cm long.
  expect shortcuts_in(Town { ..ladder(), streets }, route)
    == [Shortcut { saves_cm: 100_406, streets: ["Low Road"], line: [route[0], route[7]] }]
}

test "another way that's just as long isn't a shortcut" {
  barrier = Segment { from: at(10_500, 300), to: at(10_500, 700) }
  route = [at(500, 500), at(10_500, each(100, 900)), at(20_500, 500)]
  expect shortcuts_in(ladder(), route, [barrier]).is_empty()
}

test "the nearer end of a barrier is a shortcut, however little it saves" {
  barrier = Segment { from: at(10_500, 301), to: at(10_500, 700) }
  route = [at(500, 500), at(10_500, 900), at(20_500, 500)]
  expect shortcuts_in(ladder(), route, [barrier]).map(shortcut => shortcut.saves_cm) == [0]
}

test "a lap that nothing forces is skipped" {
  route = [at(500, 500), at(500, 5500), at(10_500, 5500), at(10_500, 500), at(500, 500)]
  expect shortcuts_in(ladder(), route).map(shortcut => shortcut.saves_cm) == [27_216]
}

// The model's shortest ways from each point of a leg.
type Distances = Map<Point, Map<Point, F64>>

fn cm_along(line: [Point]) -> F64 {
  var cm = 0.0
  for i in 1..line.size { cm += model.distance(line[i - 1], line[i]) }
  cm
}

// How much shorter than the line the best way between its ends is.
fn cm_wasted(line: [Point], distances: Distances) -> F64 {
  cm_along(line) - distances[line[0]][line[line.size - 1]]
}

// Whether each shortcut in turn stands in for a later part of the leg, and saves just what it says,
// and runners can't beat any part that's left. A leg may come to a point twice, so this tries each.
fn account_for(shortcuts: [Shortcut], leg: [Point], distances: Distances) -> Bool {
  first = shortcuts.first() else return cm_wasted(leg, distances) < 0.01
  for from in 0..leg.size {
    for to in from + 1..leg.size {
      if first.line.first() != some(leg[from]) or first.line.last() != some(leg[to]) { continue }
      saved = cm_wasted(leg[from..to + 1], distances)
      if saved > 0.001
          and (saved - F64(first.saves_cm)).abs() < 0.500_01
          and cm_wasted(leg[..from + 1], distances) < 0.01
          and account_for(shortcuts[1..], leg[to..], distances) {
        return true
      }
    }
  }

  false
}

// Whether the shortcut's ends can be seen from the ends of some part of the runners' line, and the
// two go the same way round every block and barrier.
fn is_taken(shortcut: [Point], runners: [Point], world: model.World) -> Bool {
  fences = world.fences()
  for i, from in runners {
    if not world.allows(fences, Segment { from, to: shortcut[0] }) { continue }
    for j in i..runners.size {
      (part, by_shortcut) = (runners[i..j + 1], [from] + shortcut + [runners[j]])
      is_same_way = fences.all(fence => {
        (model.angle_round(fence.from, by_shortcut) - model.angle_round(fence.from, part)).abs()
          < pi
      })

      back = Segment { from: shortcut[shortcut.size - 1], to: runners[j] }
      if is_same_way and world.allows(fences, back) { return true }
    }
  }

  false
}

// Returns the number of shortcuts.
fn compare_with_model(world: model.World, route: [Point]) -> Int {
  (town, fences) = (town_round(route, world.streets), world.fences())
  leg = taut.pull(Ground(world.streets, world.barriers), route)
  shortcuts = shortcuts_in(town, route, world.barriers)
  distances = Map.of(Set.of(leg).keys(), point => (point, world.distances_from(point)))
  expect account_for(shortcuts, leg, distances)
  for Shortcut { line, streets, .. } in shortcuts {
    expect cm_wasted(line, distances).abs() < 0.000_01
    expect world.are_directions(streets, line)
    expect world.allows_line(fences, line)
  }

  // One shortcut saves all that can be saved. Several may save less, but not by this much.
  (count, saved) = (F64(shortcuts.size), F64(shortcuts.sum(shortcut => shortcut.saves_cm)))
  expect saved - count / 2.0 - 0.01
    < cm_wasted(leg, distances)
    < count * (saved + count / 2.0) + 0.01
  shortcuts.size
}

// A route that goes out of its way to a few random points.
fn random_tour(edit rng: random.Rng, world: model.World, most_stops: Int = 4) -> List<Point>? {
  (network, free) = (Network(Ground(world.streets, world.barriers)), world.free_points())
  var tour: List<Point> = [try rng.choice(free)]
  for _ in 0..2 + rng.below(most_stops - 1) {
    tour.extend(network.shortest_line(tour[tour.size - 1], try rng.choice(free)) else continue)
  }

  if tour.size > 1 { tour } else { none }
}

test "each shortcut has the model's ends, saving and streets, and none is left out" (seed: u32) {
  set_time_limit(120s)
  var rng = random.new(seed)
  world = model.random_world_or_grid(edit rng, one_in: 4)
  _ = compare_with_model(world, random_tour(edit rng, world) else return)
}

test "each shortcut in a measurement is one that its runners take" (seed: u32) {
  set_time_limit(120s)
  var rng = random.new(seed)
  for _ in 0..20 {
    world = model.random_grid(edit rng)
    route = random_tour(edit rng, world, most_stops: 12) else continue
    town = town_round(route, world.streets)
    measured = measurement.measure(town, Course { route, barriers: world.barriers })
    runners = [town.start] + measured.line.sections.map(section => section.to)
    for shortcut in measured.shortcuts { expect is_taken(shortcut.line, runners, world) }
  }
}

test "two shortcuts on one leg, which few seeds give, are both as the model has them" {
  var rng = random.new(u32(each(133, 202, 289, 318, 693, 894, 923, 1011)))
  world = model.random_grid(edit rng)
  expect compare_with_model(world, random_tour(edit rng, world) else panic("there's room")) == 2
}

test "two detours are one shortcut if the runners never go past the route in between" {
  var rng = random.new(u32(each(108, 452, 461, 659)))
  world = model.random_grid(edit rng)
  expect compare_with_model(world, random_tour(edit rng, world) else panic("there's room")) == 1
}
