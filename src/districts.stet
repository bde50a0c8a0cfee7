// Groups neighboring obstacles, so that a stretch can pass a whole district in one test. A search
// tries millions of stretches, each of which comes near only a few obstacles.
import ./geometry { Segment }
import ./obstacle { Block, Obstacle }

// A `pair` has the rectangle round all of its obstacles, and then its two halves.
pub type District = empty | one(Obstacle) | pair(Block, District, District)

pub fn District.new(obstacles: [Obstacle]) -> District {
  claim terminates
  claim every stretch: Segment {
    if obstacles.all(obstacle => obstacle.lets_pass(stretch)) { result.all_let_pass(stretch) }
  }

  first = obstacles.first() else return :empty
  if obstacles.size == 1 { return :one(first) }

  var bounds = first.bounds()
  for obstacle in obstacles { bounds = around(bounds, obstacle.bounds()) }

  // Cut across the way that their middles are more spread out.
  (by_x, by_y) = (obstacles.sorted_by(middle_x), obstacles.sorted_by(middle_y))
  (last, half) = (obstacles.size - 1, obstacles.size / 2)
  is_wide = middle_x(by_x[last]) - middle_x(by_x[0]) >= middle_y(by_y[last]) - middle_y(by_y[0])
  sorted = if is_wide { by_x } else { by_y }

  // allow(deep-input): Each call has half as many obstacles.
  :pair(bounds, District(sorted[..half]), District(sorted[half..]))
}

fn middle_x(obstacle: Obstacle) -> Int { (obstacle.bounds().west + obstacle.bounds().east) / 2 }

fn middle_y(obstacle: Obstacle) -> Int { (obstacle.bounds().south + obstacle.bounds().north) / 2 }

fn around(a: Block, b: Block) -> Block {
  Block {
    west: min(a.west, b.west),
    south: min(a.south, b.south),
    east: max(a.east, b.east),
    north: max(a.north, b.north),
  }
}

pub spec fn District.all_let_pass(self, stretch: Segment) -> Bool {
  match self {
    :empty => true
    :one(obstacle) => obstacle.lets_pass(stretch)
    :pair(_, a, b) => a.all_let_pass(stretch) and b.all_let_pass(stretch)
  }
}

// Gives the same answer as asking each obstacle.
pub fn District.lets_pass(self, stretch: Segment) -> Bool {
  claim if @all_let_pass(stretch) { result }

  match self {
    :empty => true
    :one(obstacle) => obstacle.lets_pass(stretch)
    :pair(bounds, a, b) =>
      bounds.lets_pass(stretch) or (a.lets_pass(stretch) and b.lets_pass(stretch))
  }
}

test "a district stops just what its obstacles do" (obstacles: List<Obstacle>, stretch: Segment) {
  expect District(obstacles).lets_pass(stretch) == obstacles.all(each => each.lets_pass(stretch))
}
