import random
import ./geometry { Segment }
import ./measurement { Survey }
import ./picture { shows_barrier }
import ./samples { at, town_round }

test "a barrier of any length shows in a town of any size, even right by a landmark" (seed: u32) {
  var rng = random.new(seed)
  for size in [400, 10_000, 61_000, map_size] {
    // The route keeps to the south edge, and every barrier is north of it.
    route: List<Point> = [at(30, 30), at(size / 2, 30), at(size - 30, 30)]
    square = Street { name: "Square", west: 0, south: 0, east: size, north: size }
    town = Town { ..town_round(route, [square], [route[1]]), longest_barrier_cm: none }
    barriers = [1, 2, 1 + size / 200, 1 + size / 50, size].map(reach => {
      from = if rng.below(2) == 0 {
        at(route[rng.below(3)].x, 60)
      } else {
        at(rng.below(size), 60 + rng.below(size - 60))
      }

      to = at((from.x + rng.below(reach)) % size, min(from.y + rng.below(reach), size))
      Segment { from, to }
    })

    course = Course { route, barriers }
    for measured in [none, some(Survey(town, course).advised().measured)] {
      map = of_course(town, course, measured)
      for barrier in barriers { expect shows_barrier(map, barrier) }
    }
  }
}
