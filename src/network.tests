import random
import ./model
import ./samples { at, ladder }

fn line_in_ladder(barriers: [Segment]) -> List<Point>? {
  town = ladder()
  Network(Ground(town.streets, barriers)).shortest_line(town.start, town.finish)
}

test "with no barriers, runners go straight down the road" {
  expect line_in_ladder([]) == some([at(500, 500), at(20_500, 500)])
}

test "runners round the open end of a barrier" {
  barrier = Segment { from: at(5000, 0), to: at(5000, 800) }
  expect line_in_ladder([barrier])
    == some([at(500, 500), at(4970, 830), at(5030, 830), at(20_500, 500)])
}

test "runners don't slip between two barriers that meet, and hug the corners of the detour" {
  barriers = [
    Segment { from: at(5000, 0), to: at(5200, 500) },
    Segment { from: at(5200, 500), to: at(5000, 1000) },
  ]

  expect line_in_ladder(barriers)
    == some([at(500, 500), at(970, 5030), at(10_030, 5030), at(10_970, 970), at(20_500, 500)])
}

test "there's no line through a wall of barriers" {
  expect line_in_ladder([Segment { from: at(5000, 0), to: at(5000, 6000) }]) is none
}

test "the line is legal, and as short as any that the model finds" (seed: u32) {
  set_time_limit(120s)
  var rng = random.new(seed)
  world = model.random_world(edit rng)
  (fences, free) = (world.fences(), world.free_points())
  from = rng.choice(free) else return
  (network, shortest) = (Network(Ground(world.streets, world.barriers)), world.distances_from(from))
  search = network.search_from(network.spot(from))
  for to in free {
    found = network.line_to(search, network.spot(to))
    expect (found is not none) == shortest.has(to)
    line = found else continue
    expect line.first() == some(from) and line.last() == some(to)
    expect world.allows_line(fences, line)
    nm = length.of_line(line)
    expect network.distance_to(search, network.spot(to)) == some(nm)
    expect shortest.get(to) is some(cm) and (F64(nm) / 1e7 - cm).abs() < 1e-5
  }
}
