import random
import ./model
import ./samples { at, ladder }

fn is_clear_in_ladder(barriers: [Segment], from: Point, to: Point) -> Bool {
  Ground(ladder().streets, barriers).is_clear(Segment { from, to })
}

test "a runner keeps 30 cm from each curb, and from the edge of the map" {
  expect is_clear_in_ladder([], at(30, 970), at(20_970, 970))
  expect not is_clear_in_ladder([], at(30, 971), at(20_970, 971))
  expect not is_clear_in_ladder([], at(29, 500), at(500, 500))
  expect not is_clear_in_ladder([], at(5000, 3000), at(5000, 3000))
}

test "a line may graze a corner, but not clip it" {
  expect is_clear_in_ladder([], at(870, 1070), at(1070, 870))
  expect not is_clear_in_ladder([], at(870, 1070), at(1070, 871))
}

test "a runner fits through a gap of 60 cm, and not of 59" {
  gap = each(0, 59, 60)
  barrier = Segment { from: at(5000, gap), to: at(5000, 1000) }
  expect is_clear_in_ladder([barrier], at(500, 30), at(9000, 30)) == (gap == 60)
}

test "streets that only share an edge are joined" {
  streets = [
    Street { name: "West", west: 0, south: 0, east: 500, north: 500 },
    Street { name: "East", west: 500, south: 0, east: 900, north: 500 },
  ]

  expect Ground(streets, []).is_clear(Segment { from: at(100, 100), to: at(800, 400) })
}

test "a stretch is clear exactly when the model says so" (seed: u32) {
  var rng = random.new(seed)
  world = model.random_world(edit rng)
  (ground, fences, free) =
    (Ground(world.streets, world.barriers), world.fences(), world.free_points())
  for _ in 0..50 {
    point = model.random_point(edit rng)
    expect ground.has_room_at(point) == free.has(point)
    stretch = Segment { from: rng.choice(free) else point, to: rng.choice(free) else point }
    expect ground.is_clear(stretch) == world.allows(fences, stretch)
  }
}
