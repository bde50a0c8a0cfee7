import math { pi }
import random
import ./length
import ./model
import ./network { Network }
import ./samples { at, high_route, ladder }

test "a route is pulled onto the corners that it goes round" {
  expect pull(Ground(ladder().streets, []), high_route())
    == [at(500, 500), at(970, 5030), at(20_030, 5030), at(20_500, 500)]
}

test "a wander into a side street and back is pulled straight" {
  route = [at(500, 500), at(10_500, 500), at(10_500, 4000), at(10_500, 500), at(20_500, 500)]
  expect pull(Ground(ladder().streets, []), route) == [at(500, 500), at(20_500, 500)]
}

test "a lap of a block stays a lap" {
  route = [at(500, 500), at(500, 5500), at(10_500, 5500), at(10_500, 500), at(500, 500)]
  expect pull(Ground(ladder().streets, []), route)
    == [at(500, 500), at(970, 5030), at(10_030, 5030), at(10_030, 970), at(500, 500)]
}

test "a taut route is legal, goes round the same things, and has no slack" (seed: u32) {
  set_time_limit(120s)
  var rng = random.new(seed)
  world = model.random_world(edit rng)
  route = world.random_walk(edit rng) else return
  (ground, fences) = (Ground(world.streets, world.barriers), world.fences())
  string = pull(ground, route)
  expect string.first() == route.first() and string.last() == route.last()
  expect world.allows_line(fences, string)
  for fence in fences {
    expect (model.angle_round(fence.from, string) - model.angle_round(fence.from, route)).abs() < pi
  }

  // There's one shortest string for each way round, so it can't matter which end is pulled first.
  expect pull(ground, route.reversed()).reversed() == string
  expect length.of_line(string) <= length.of_line(route) + route.size
}

test "slack that's added to a shortest line is all pulled out again" (seed: u32) {
  set_time_limit(120s)
  var rng = random.new(seed)
  world = model.random_world(edit rng)
  walk = world.random_walk(edit rng) else return
  network = Network(Ground(world.streets, world.barriers))
  line = network.shortest_line(walk[0], walk[walk.size - 1]) else panic("the walk gets there")
  there_and_back = walk + walk.reversed()
  string = pull(network.ground, there_and_back + line)
  expect (length.of_line(string) - length.of_line(line)).abs() <= line.size
}
