// What runners have to go round. All of the arithmetic is exact, so a line that just grazes a
// corner is always told from one that clips it.
import ./geometry { Coordinate, map_size, Point, Segment, Vector }
import ./tautness { brushes }
import ./town { Street }

// A runner is a square that reaches this many centimeters to the north, south, east and west of the
// line. It may touch an obstacle, but not overlap one.
pub const clearance = 30

// Blocks reach a centimeter past the map, so that there's a wall all round it.
pub type Wall = Int where -1 <= it <= map_size + 1

// A rectangle that isn't street.
pub data Block { west: Wall, south: Wall, east: Wall, north: Wall }
  where west <= east and south <= north

// Whether it has the square centimeter with this southwest corner.
pub spec fn Block.covers(self, x: Int, y: Int) -> Bool {
  @west <= x < @east and @south <= y < @north
}

// Whether it has some area, and none of that is street.
pub spec fn Block.is_off(self, streets: [Street]) -> Bool {
  @west < @east and @south < @north and every street in streets {
    street.east <= @west or @east <= street.west or street.north <= @south or @north <= street.south
  }
}

pub type Obstacle = block(Block) | barrier(Segment)

// How far the obstacle and its clearance reach in the direction of `axis`, as in `Point.along`.
fn Obstacle.reach(self, axis: Vector) -> Int {
  margin = clearance * (axis.x.abs() + axis.y.abs())
  margin + match self {
    :block(block) => max(block.west * axis.x, block.east * axis.x)
      + max(block.south * axis.y, block.north * axis.y)
    :barrier(barrier) => max(barrier.from.along(axis), barrier.to.along(axis))
  }
}

// Whether all of `shape` is on one side of the obstacle, looking along `axis`.
inline fn Obstacle.is_apart_along(self, axis: Vector, shape: [Point]) -> Bool {
  if axis.x == 0 and axis.y == 0 { return false }
  back = axis.opposite()
  (front_reach, back_reach) = (@reach(axis), @reach(back))
  shape.all(point => point.along(axis) >= front_reach)
    or shape.all(point => point.along(back) >= back_reach)
}

// Two convex shapes are apart exactly when they're apart along the normal of some side of one of
// them. This tries the obstacle's own sides.
inline fn Obstacle.has_side_facing(self, shape: [Point]) -> Bool {
  @is_apart_along(Vector { x: 1, y: 0 }, shape)
    or @is_apart_along(Vector { x: 0, y: 1 }, shape)
    or (self is :barrier(barrier) and @is_apart_along(barrier.normal(), shape))
}

// Whether a runner can go along `stretch` without hitting the obstacle.
pub fn Obstacle.lets_pass(self, stretch: Segment) -> Bool {
  match self {
    :block(block) => block.lets_pass(stretch)
    :barrier(_) => {
      ends = [stretch.from, stretch.to]
      @has_side_facing(ends) or @is_apart_along(stretch.normal(), ends)
    }
  }
}

// This is the same test written out for a rectangle, since a search spends most of its time here.
pub fn Block.lets_pass(self, stretch: Segment) -> Bool {
  Segment { from, to } = stretch
  (west, east) = (@west - clearance, @east + clearance)
  (south, north) = (@south - clearance, @north + clearance)
  if (from.x <= west and to.x <= west) or (from.x >= east and to.x >= east) { return true }
  if (from.y <= south and to.y <= south) or (from.y >= north and to.y >= north) { return true }

  (x, y) = (from.y - to.y, to.x - from.x)  // the stretch's normal
  if x == 0 and y == 0 { return false }
  level = from.x * x + from.y * y
  lowest = (if x > 0 { west } else { east }) * x + (if y > 0 { south } else { north }) * y
  highest = (if x > 0 { east } else { west }) * x + (if y > 0 { north } else { south }) * y
  level <= lowest or level >= highest
}

pub fn Obstacle.bounds(self) -> Block {
  match self {
    :block(block) => block
    :barrier(Segment { from, to }) => Block {
      west: min(from.x, to.x),
      south: min(from.y, to.y),
      east: max(from.x, to.x),
      north: max(from.y, to.y),
    }
  }
}

// Where the line goes when a runner rounds a corner as tightly as they can. `outward` points away
// from the obstacle, diagonally.
pub data Corner { at: Point, outward: Vector }

pub spec fn Obstacle.has_corner(self, corner: Corner) -> Bool {
  Corner { at, outward } = corner
  (x, y) = (at.x - 30 * outward.x, at.y - 30 * outward.y)
  outward.x.abs() == 1 and outward.y.abs() == 1 and match self {
    :block(block) => x == (if outward.x > 0 { block.east } else { block.west })
      and y == (if outward.y > 0 { block.north } else { block.south })
    :barrier(Segment { from, to }) => (x == from.x and y == from.y) or (x == to.x and y == to.y)
  }
}

// Leaves out any that are off the map. Some of a barrier's may be inside its own clearance.
pub fn Obstacle.corners(self) -> List<Corner> {
  claim every corner: Corner {
    if @has_corner(corner) { result.has(corner) }
  }

  var corners = List<Corner>()
  for (east, north) in [(1, 1), (-1, 1), (-1, -1), (1, -1)] {
    tips: List<(Int, Int)> = match self {
      :block(block) => [
        (
          if east > 0 { block.east } else { block.west },
          if north > 0 { block.north } else { block.south },
        ),
      ]
      :barrier(Segment { from, to }) => [(from.x, from.y), (to.x, to.y)]
    }

    for (tip_x, tip_y) in tips {
      x = Coordinate.of(tip_x + east * clearance) else continue
      y = Coordinate.of(tip_y + north * clearance) else continue
      corners.push(Corner { at: Point { x, y }, outward: Vector { x: east, y: north } })
    }
  }

  corners
}

// A taut line only brushes past a corner, so it never heads straight into one or out of it.
pub fn Corner.can_bend_toward(self, next: Point) -> Bool {
  claim if brushes(self, next) { result }

  heading = @at.toward(next)
  heading.x * heading.y * @outward.x * @outward.y <= 0
}

// Whether the obstacle or its clearance covers any of the inside of a triangle that isn't flat.
pub fn Obstacle.intrudes_on(self, a: Point, b: Point, c: Point) -> Bool {
  triangle = [a, b, c]
  sides = [Segment { from: a, to: b }, Segment { from: b, to: c }, Segment { from: c, to: a }]
  not @has_side_facing(triangle) and not sides.any(side => @is_apart_along(side.normal(), triangle))
}
