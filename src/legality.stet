// What it means for a line to be legal, and the proof that a line which passes the test is.
//
// The claims are about every point of a stretch that's some fraction `part / whole` of the way
// along it. To keep to whole numbers, its coordinates are multiplied by `whole`.
import ./geometry { Segment }
import ./ground { Ground }
import ./obstacle { Block, Obstacle }
import ./town { Street }

pub spec fn x_at(stretch: Segment, part: Int, whole: Int) -> Int {
  stretch.from.x * (whole - part) + stretch.to.x * part
}

pub spec fn y_at(stretch: Segment, part: Int, whole: Int) -> Int {
  stretch.from.y * (whole - part) + stretch.to.y * part
}

spec fn is_on_street(streets: [Street], x: Int, y: Int, whole: Int) -> Bool {
  any street in streets {
    street.west * whole <= x <= street.east * whole
      and street.south * whole <= y <= street.north * whole
  }
}

pub spec fn stays_on(streets: [Street], stretch: Segment) -> Bool {
  every part: Int, whole: Int {
    if whole > 0 and 0 <= part <= whole {
      is_on_street(streets, x_at(stretch, part, whole), y_at(stretch, part, whole), whole)
    }
  }
}

spec fn meet_at(a: Segment, a_part: Int, b: Segment, b_part: Int, whole: Int) -> Bool {
  whole > 0
    and 0 <= a_part <= whole
    and 0 <= b_part <= whole
    and x_at(a, a_part, whole) == x_at(b, b_part, whole)
    and y_at(a, a_part, whole) == y_at(b, b_part, whole)
}

pub spec fn never_touch(a: Segment, b: Segment) -> Bool {
  every a_part: Int, b_part: Int, whole: Int { not meet_at(a, a_part, b, b_part, whole) }
}

pub spec fn is_legal(stretch: Segment, streets: [Street], barriers: [Segment]) -> Bool {
  stays_on(streets, stretch) and every barrier in barriers { never_touch(stretch, barrier) }
}

// A clear stretch is legal.
pub proof fn clear_is_legal(
  ground: Ground,
  streets: [Street],
  barriers: [Segment],
  stretch: Segment,
) {
  require ground.stands_for(streets, barriers)
  require every obstacle in ground.obstacles { obstacle.lets_pass(stretch) }
  claim is_legal(stretch, streets, barriers)

  prove every part: Int, whole: Int {
    if whole > 0 and 0 <= part <= whole {
      is_on_street(streets, x_at(stretch, part, whole), y_at(stretch, part, whole), whole)
    }
  } by {
    if whole > 0 and 0 <= part <= whole {
      point_is_on_street(ground, streets, barriers, stretch, part, whole)
    }
  }

  prove every barrier in barriers { never_touch(stretch, barrier) } by {
    passes_barrier(stretch, barrier)
  }
}

// The square centimeter that the point is in belongs to a street or a block, and it can't be a
// block.
proof fn point_is_on_street(
  ground: Ground,
  streets: [Street],
  barriers: [Segment],
  stretch: Segment,
  part: Int,
  whole: Int,
) {
  require ground.stands_for(streets, barriers)
  require every obstacle in ground.obstacles { obstacle.lets_pass(stretch) }
  require whole > 0 and 0 <= part <= whole
  claim is_on_street(streets, x_at(stretch, part, whole), y_at(stretch, part, whole), whole)

  x = x_at(stretch, part, whole)
  y = y_at(stretch, part, whole)

  // The point is between the stretch's ends, so it's on the map.
  is_between(stretch.from.x, stretch.to.x, part, whole)
  is_between(stretch.from.y, stretch.to.y, part, whole)
  prove every obstacle in ground.obstacles {
    not (obstacle is :block(block) and block.covers(x / whole, y / whole))
  } by {
    if obstacle is :block(block) { passes_block(stretch, block, part, whole) }
  }

  prove ground.accounts_for(streets, x / whole, y / whole)
}

pub proof fn is_between(a: Int, b: Int, part: Int, whole: Int) {
  require 0 <= part <= whole
  claim min(a, b) * whole <= a * (whole - part) + b * part <= max(a, b) * whole
}

proof fn scales_up(low: Int, high: Int, scaled: Int, whole: Int) {
  require whole > 0 and scaled >= 0
  claim if low <= scaled / whole < high { low * whole <= scaled < high * whole }
}

proof fn passes_block(stretch: Segment, block: Block, part: Int, whole: Int) {
  require block.lets_pass(stretch)
  require whole > 0 and 0 <= part <= whole
  claim not block.covers(x_at(stretch, part, whole) / whole, y_at(stretch, part, whole) / whole)

  (x, y) = (x_at(stretch, part, whole), y_at(stretch, part, whole))
  (west, east, south, north) =
    (block.west - 30, block.east + 30, block.south - 30, block.north + 30)

  // A point in the block would fail each of the tests: east-west, north-south and along the normal.
  scales_up(block.west, block.east, x, whole)
  scales_up(block.south, block.north, y, whole)
  if block.covers(x / whole, y / whole) {
    reaches_into(stretch.from.x, stretch.to.x, west, east, part, whole)
    reaches_into(stretch.from.y, stretch.to.y, south, north, part, whole)

    // Every point of the stretch is equally far along its normal.
    (nx, ny) = (stretch.from.y - stretch.to.y, stretch.to.x - stretch.from.x)
    level = stretch.from.x * nx + stretch.from.y * ny
    prove x * nx + y * ny == level * whole
    cuts_through(west, east, south, north, x, y, nx, ny, level, whole)
  }
}

proof fn reaches_into(a: Int, b: Int, low: Int, high: Int, part: Int, whole: Int) {
  require whole > 0 and 0 <= part <= whole
  require low * whole < a * (whole - part) + b * part < high * whole
  claim low < max(a, b) and min(a, b) < high
}

// A line through a point inside a rectangle has corners on both of its sides.
proof fn cuts_through(
  west: Int,
  east: Int,
  south: Int,
  north: Int,
  x: Int,
  y: Int,
  nx: Int,
  ny: Int,
  level: Int,
  whole: Int,
) {
  require whole > 0 and x * nx + y * ny == level * whole
  require west * whole < x < east * whole and south * whole < y < north * whole
  claim if nx != 0 or ny != 0 {
    (if nx > 0 { west } else { east }) * nx + (if ny > 0 { south } else { north }) * ny < level
      and level
        < (if nx > 0 { east } else { west }) * nx + (if ny > 0 { north } else { south }) * ny
  }

  is_inside(west, east, x, nx, whole)
  is_inside(south, north, y, ny, whole)
}

proof fn is_inside(low: Int, high: Int, scaled: Int, factor: Int, whole: Int) {
  require low * whole < scaled < high * whole
  claim if factor != 0 {
    (if factor > 0 { low } else { high }) * factor * whole
      < scaled * factor
      < (if factor > 0 { high } else { low }) * factor * whole
  }
}

proof fn passes_barrier(stretch: Segment, barrier: Segment) {
  require Obstacle.barrier(barrier).lets_pass(stretch)
  claim never_touch(stretch, barrier)

  prove every a_part: Int, b_part: Int, whole: Int {
    not meet_at(stretch, a_part, barrier, b_part, whole)
  } by {
    if meet_at(stretch, a_part, barrier, b_part, whole) {
      overlap_along(1, 0, stretch, a_part, barrier, b_part, whole)
      overlap_along(0, 1, stretch, a_part, barrier, b_part, whole)
      overlap_along(barrier.normal().x, barrier.normal().y, stretch, a_part, barrier, b_part, whole)
      overlap_along(stretch.normal().x, stretch.normal().y, stretch, a_part, barrier, b_part, whole)
    }
  }
}

// Segments that meet aren't apart along any axis.
proof fn overlap_along(
  x: Int,
  y: Int,
  a: Segment,
  a_part: Int,
  b: Segment,
  b_part: Int,
  whole: Int,
) {
  require meet_at(a, a_part, b, b_part, whole)
  claim min(a.from.x * x + a.from.y * y, a.to.x * x + a.to.y * y)
    <= max(b.from.x * x + b.from.y * y, b.to.x * x + b.to.y * y)
  claim min(b.from.x * x + b.from.y * y, b.to.x * x + b.to.y * y)
    <= max(a.from.x * x + a.from.y * y, a.to.x * x + a.to.y * y)

  (a0, a1) = (a.from.x * x + a.from.y * y, a.to.x * x + a.to.y * y)
  (b0, b1) = (b.from.x * x + b.from.y * y, b.to.x * x + b.to.y * y)
  ranges_overlap(a0, a1, a_part, b0, b1, b_part, whole)
}

proof fn ranges_overlap(a0: Int, a1: Int, a_part: Int, b0: Int, b1: Int, b_part: Int, whole: Int) {
  require whole > 0 and 0 <= a_part <= whole and 0 <= b_part <= whole
  require a0 * (whole - a_part) + a1 * a_part == b0 * (whole - b_part) + b1 * b_part
  claim min(a0, a1) <= max(b0, b1) and min(b0, b1) <= max(a0, a1)
}
