// Where a runner can go, in one town with one set of barriers.
import ./geometry { map_size, Point, Segment }
import ./obstacle { Block, Obstacle }
import ./town { Street }

pub type Ground { pub readonly obstacles: List<Obstacle> }

pub fn Ground.new(streets: [Street], barriers: [Segment]) -> Ground {
  Ground {
    obstacles: blocks_between(streets).map(block => Obstacle.block(block))
      + barriers.map(barrier => Obstacle.barrier(barrier)),
  }
}

pub fn Ground.is_clear(self, stretch: Segment) -> Bool {
  @obstacles.all(obstacle => obstacle.lets_pass(stretch))
}

pub fn Ground.has_room_at(self, point: Point) -> Bool {
  @is_clear(Segment { from: point, to: point })
}

// Begins with a map that's all built over, and cuts each street out of it.
fn blocks_between(streets: [Street]) -> List<Block> {
  var blocks: List<Block> = [Block { west: -1, south: -1, east: map_size + 1, north: map_size + 1 }]
  for street in streets { blocks = blocks.flat_map(block => without(block, street)) }
  blocks
}

// Returns what's left of the block to the west, east, south and north of the street.
fn without(block: Block, street: Street) -> List<Block> {
  (west, east) = (max(block.west, street.west), min(block.east, street.east))
  (south, north) = (max(block.south, street.south), min(block.north, street.north))
  if west >= east or south >= north { return [block] }

  var pieces = List<Block>()
  if block.west < west { pieces.push(Block { ..block, east: west }) }
  if east < block.east { pieces.push(Block { ..block, west: east }) }
  if block.south < south { pieces.push(Block { ..block, west, east, north: south }) }
  if north < block.north { pieces.push(Block { ..block, west, east, south: north }) }
  pieces
}
