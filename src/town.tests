import random
import ./model
import ./samples { town_round }

test "a line can be run on the streets that it's given, and needs each of them" (seed: u32) {
  set_time_limit(120s)
  var rng = random.new(seed)
  world = model.random_world_or_grid(edit rng, one_in: 2)
  walk = world.random_walk(edit rng) else return
  names = town_round(walk, world.streets).streets_along(walk)
  expect world.are_directions(names, walk)
}
