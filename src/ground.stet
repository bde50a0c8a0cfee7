// Where a runner can go, in one town with one set of barriers.
import ./geometry { Coordinate, map_size, Point, Segment }
import ./obstacle { Block, Obstacle }
import ./town { Street }

pub type Ground { pub readonly obstacles: List<Obstacle> }

pub spec fn Ground.accounts_for(self, streets: [Street], x: Int, y: Int) -> Bool {
  (any street in streets { street.covers(x, y) })
    or any obstacle in @obstacles { obstacle is :block(block) and block.covers(x, y) }
}

// Each barrier is an obstacle, and so is each square centimeter of the map that isn't street.
pub spec fn Ground.stands_for(self, streets: [Street], barriers: [Segment]) -> Bool {
  (every barrier in barriers { @obstacles.has(:barrier(barrier.eastward())) })
    and every x: Coordinate, y: Coordinate { @accounts_for(streets, x, y) }
}

// Nothing else is an obstacle.
pub spec fn Ground.has_only(self, streets: [Street], barriers: [Segment]) -> Bool {
  every obstacle in @obstacles {
    match obstacle {
      :block(block) => block.is_off(streets)
      :barrier(barrier) => any sent in barriers { sent.eastward() == barrier }
    }
  }
}

pub fn Ground.new(streets: [Street], barriers: [Segment]) -> Ground {
  claim result.stands_for(streets, barriers) and result.has_only(streets, barriers)

  Ground {
    obstacles: blocks_between(streets).map(block => Obstacle.block(block))
      + in_map_order(barriers).map(barrier => Obstacle.barrier(barrier)),
  }
}

// The obstacles' order decides between lines that are equally short, so it mustn't be the player's.
fn in_map_order(barriers: [Segment]) -> List<Segment> {
  barriers
    .map(barrier => barrier.eastward())
    .sorted_by(it => (it.from.x, it.from.y, it.to.x, it.to.y))
}

spec fn joins_same_ends(a: Segment, b: Segment) -> Bool {
  (a.from == b.from and a.to == b.to) or (a.from == b.to and a.to == b.from)
}

// Each barrier is in both lists as often, from one end or the other.
pub spec fn are_same_barriers(a: [Segment], b: [Segment]) -> Bool {
  every barrier: Segment {
    a.count(it => joins_same_ends(it, barrier)) == b.count(it => joins_same_ends(it, barrier))
  }
}

pub proof fn listing_is_ignored(streets: [Street], a: [Segment], b: [Segment]) {
  require are_same_barriers(a, b)
  claim identical(Ground(streets, a), Ground(streets, b))

  prove is_permutation(a.map(it => it.eastward()), b.map(it => it.eastward()))

  permutation_sorted(
    in_map_order(a),
    in_map_order(b),
    (p, q) => (p.from.x, p.from.y, p.to.x, p.to.y) < (q.from.x, q.from.y, q.to.x, q.to.y),
  )
}

pub fn Ground.is_clear(self, stretch: Segment) -> Bool {
  @obstacles.all(obstacle => obstacle.lets_pass(stretch))
}

pub fn Ground.has_room_at(self, point: Point) -> Bool {
  @is_clear(Segment { from: point, to: point })
}

// Begins with a map that's all built over, and cuts each street out of it.
fn blocks_between(streets: [Street]) -> List<Block> {
  claim every x: Coordinate, y: Coordinate {
    is_built(result, x, y) or any street in streets { street.covers(x, y) }
  }

  claim every block in result { block.is_off(streets) }

  var blocks: List<Block> = [Block { west: -1, south: -1, east: map_size + 1, north: map_size + 1 }]
  for done, street in streets {
    invariant every block in blocks { block.is_off(streets[..done]) }

    blocks = all_without(blocks, street)
  }

  blocks
}

spec fn is_built(blocks: [Block], x: Int, y: Int) -> Bool {
  any block in blocks { block.covers(x, y) }
}

fn all_without(blocks: [Block], street: Street) -> List<Block> {
  claim every x: Coordinate, y: Coordinate {
    if is_built(blocks, x, y) { is_built(result, x, y) or street.covers(x, y) }
  }

  blocks.flat_map(block => without(block, street))
}

// Returns what's left of the block to the west, east, south and north of the street.
fn without(block: Block, street: Street) -> List<Block> {
  claim every x: Coordinate, y: Coordinate {
    if block.covers(x, y) { is_built(result, x, y) or street.covers(x, y) }
  }

  (west, east) = (max(block.west, street.west), min(block.east, street.east))
  (south, north) = (max(block.south, street.south), min(block.north, street.north))
  if west >= east or south >= north { return [block] }

  var pieces = List<Block>()
  if block.west < west { pieces.push(Block { ..block, east: west }) }
  if east < block.east { pieces.push(Block { ..block, west: east }) }
  if block.south < south { pieces.push(Block { ..block, west, east, north: south }) }
  if north < block.north { pieces.push(Block { ..block, west, east, south: north }) }
  pieces
}
