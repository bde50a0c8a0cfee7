import ./geometry { Segment }
import ./ground { Ground }
import ./samples { across_low_road, at, high_route, ladder }
import ./taut
import ./town { Street }

fn shortcuts_in(town: Town, route: [Point], barriers: [Segment] = []) -> List<Shortcut> {
  network = Network(Ground(town.streets, barriers))
  on_leg(town, network, taut.pull(network.ground, route))
}

test "an open street is a shortcut, until it's closed" {
  straight = [at(500, 500), at(20_500, 500)]
  expect shortcuts_in(ladder(), high_route())
    == [Shortcut { saves_cm: 8169, streets: ["Low Road"], line: copy straight }]
  closed = [across_low_road(5000), across_low_road(15_000)]
  expect shortcuts_in(ladder(), high_route(), closed).is_empty()
}

test "a shortcut begins where it leaves the route" {
  [shortcut] = shortcuts_in(ladder(), high_route(), [across_low_road(5000)]) else panic("not one")
  expect shortcut.line == [at(970, 5030), at(10_030, 5030), at(10_970, 970), at(20_500, 500)]
  expect shortcut.streets == ["High Road", "Mid Lane", "Low Road"] and shortcut.saves_cm == 845
}

test "two detours are two shortcuts, though the runners never touch the route in between" {
  lane = Street { name: "Back Lane", west: 14_000, south: 0, east: 15_000, north: 6000 }
  town = Town { ..ladder(), streets: ladder().streets + [lane] }
  route = [
    at(500, 500),
    at(500, 5500),
    at(10_500, 5500),
    at(10_500, 500),
    at(14_500, 500),
    at(14_500, 5500),
    at(20_500, 5500),
    at(20_500, 500),
  ]

  expect shortcuts_in(town, route).map(shortcut => shortcut.line)
    == [[at(500, 500), at(10_970, 970)], [at(10_970, 970), at(20_500, 500)]]
}

test "another way that's just as long isn't a shortcut" {
  barrier = Segment { from: at(10_500, 300), to: at(10_500, 700) }
  route = [at(500, 500), at(10_500, each(100, 900)), at(20_500, 500)]
  expect shortcuts_in(ladder(), route, [barrier]).is_empty()
}

test "the nearer end of a barrier is a shortcut, however little it saves" {
  barrier = Segment { from: at(10_500, 301), to: at(10_500, 700) }
  route = [at(500, 500), at(10_500, 900), at(20_500, 500)]
  expect shortcuts_in(ladder(), route, [barrier]).map(shortcut => shortcut.saves_cm) == [0]
}

test "a lap that nothing forces is skipped" {
  route = [at(500, 500), at(500, 5500), at(10_500, 5500), at(10_500, 500), at(500, 500)]
  expect shortcuts_in(ladder(), route).map(shortcut => shortcut.saves_cm) == [27_216]
}
