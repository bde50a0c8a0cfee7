// What it means for a runner to have room, and the proof that nothing else is ever called blocked.
// legality.stet keeps the test from being too lax. This keeps it from being too strict, which would
// make a course seem longer than it is.
//
// As there, a point on a stretch has its coordinates multiplied by `whole`.
import ./geometry { Point, Segment }
import ./ground { Ground }
import ./legality { x_at, y_at }
import ./obstacle { Block, Obstacle }
import ./town { Street }

spec data Fraction { part: Int, whole: Int }

spec fn Fraction.is_proper(self) -> Bool { @whole > 0 and 0 <= @part <= @whole }

// Whether the square centimeter with this southwest corner is street.
pub spec fn is_paved(streets: [Street], x: Int, y: Int) -> Bool {
  any street in streets {
    street.west <= x < street.east and street.south <= y < street.north
  }
}

// Whether a runner who is this far along the stretch is over any of that square centimeter.
spec fn treads_on(stretch: Segment, at: Fraction, x: Int, y: Int) -> Bool {
  at.is_proper()
    and (x - 30) * at.whole < x_at(stretch, at.part, at.whole) < (x + 31) * at.whole
    and (y - 30) * at.whole < y_at(stretch, at.part, at.whole) < (y + 31) * at.whole
}

spec fn are_near(a: Segment, on_a: Fraction, b: Segment, on_b: Fraction) -> Bool {
  whole = on_a.whole
  on_b.whole == whole
    and (x_at(a, on_a.part, whole) - x_at(b, on_b.part, whole)).abs() < 30 * whole
    and (y_at(a, on_a.part, whole) - y_at(b, on_b.part, whole)).abs() < 30 * whole
}

spec fn keeps_away(stretch: Segment, barrier: Segment) -> Bool {
  every at: Fraction, on: Fraction {
    not (at.is_proper() and on.is_proper() and are_near(stretch, at, barrier, on))
  }
}

// All along the stretch, a runner has only street under them, and is 30 cm from every barrier.
pub spec fn has_room(stretch: Segment, streets: [Street], barriers: [Segment]) -> Bool {
  (every at: Fraction, x: Int, y: Int {
    if treads_on(stretch, at, x, y) { is_paved(streets, x, y) }
  }) and every barrier in barriers { keeps_away(stretch, barrier) }
}

pub proof fn room_at_end(stretch: Segment, streets: [Street], barriers: [Segment]) {
  require has_room(stretch, streets, barriers)
  claim has_room(Segment { from: stretch.to, to: stretch.to }, streets, barriers)

  end = Segment { from: stretch.to, to: stretch.to }
  prove every at: Fraction, x: Int, y: Int {
    if treads_on(end, at, x, y) { is_paved(streets, x, y) }
  } by {
    prove if treads_on(end, at, x, y) {
      treads_on(stretch, Fraction { part: at.whole, whole: at.whole }, x, y)
    }
  }

  prove every barrier in barriers, at: Fraction, on: Fraction {
    not (at.is_proper() and on.is_proper() and are_near(end, at, barrier, on))
  } by {
    prove are_near(end, at, barrier, on)
      == are_near(stretch, Fraction { part: at.whole, whole: at.whole }, barrier, on)
  }
}

// A stretch with room is clear.
pub proof fn room_is_clear(
  ground: Ground,
  streets: [Street],
  barriers: [Segment],
  stretch: Segment,
) {
  require ground.has_only(streets, barriers) and has_room(stretch, streets, barriers)
  claim every obstacle in ground.obstacles { obstacle.lets_pass(stretch) } by {
    match obstacle {
      :block(block) => passes_block(stretch, block, streets, barriers)
      :barrier(barrier) => passes_barrier(stretch, barrier)
    }
  }
}

// If it didn't, the runner would tread on the block's nearest square, which isn't street.
proof fn passes_block(stretch: Segment, block: Block, streets: [Street], barriers: [Segment]) {
  require block.is_off(streets) and has_room(stretch, streets, barriers)
  claim block.lets_pass(stretch)

  if not block.lets_pass(stretch) {
    at = place_near(stretch, block.west, block.east, block.south, block.north)
    x = nearest_square(x_at(stretch, at.part, at.whole), at.whole, block.west, block.east)
    y = nearest_square(y_at(stretch, at.part, at.whole), at.whole, block.south, block.north)
    prove treads_on(stretch, at, x, y)
  }
}

spec fn nearest_square(scaled: Int, whole: Int, low: Int, high: Int) -> Int {
  require whole > 0 and low < high and (low - 30) * whole < scaled < (high + 30) * whole
  claim low <= result < high and (result - 30) * whole < scaled < (result + 31) * whole

  if scaled <= low * whole {
    low
  } else if scaled >= high * whole {
    high - 1
  } else {
    scaled.floor_div(whole)
  }
}

// Whether two ranges come within `margin` of each other.
spec fn overlap(a: Int, b: Int, c: Int, d: Int, margin: Int) -> Bool {
  min(a, b) < max(c, d) + margin and min(c, d) < max(a, b) + margin
}

// Whether the stretch and the rectangle aren't 30 cm apart along either axis, or along its normal.
spec fn encroaches_on(stretch: Segment, west: Int, east: Int, south: Int, north: Int) -> Bool {
  Segment { from, to } = stretch
  (x, y) = (from.y - to.y, to.x - from.x)
  lowest = (if x > 0 { west - 30 } else { east + 30 }) * x
    + (if y > 0 { south - 30 } else { north + 30 }) * y
  highest = (if x > 0 { east + 30 } else { west - 30 }) * x
    + (if y > 0 { north + 30 } else { south - 30 }) * y
  overlap(from.x, to.x, west, east, 30)
    and overlap(from.y, to.y, south, north, 30)
    and (from == to or lowest < from.x * x + from.y * y < highest)
}

spec fn is_inside(a: Int, b: Int, at: Fraction, low: Int, high: Int) -> Bool {
  low * at.whole < a * (at.whole - at.part) + b * at.part < high * at.whole
}

// Returns a place where the stretch is within 30 cm of the rectangle.
spec fn place_near(stretch: Segment, west: Int, east: Int, south: Int, north: Int) -> Fraction {
  require west <= east and south <= north and encroaches_on(stretch, west, east, south, north)
  claim result.is_proper()
  claim is_inside(stretch.from.x, stretch.to.x, result, west - 30, east + 30)
  claim is_inside(stretch.from.y, stretch.to.y, result, south - 30, north + 30)

  place_in_both(
    passage(stretch.from.x, stretch.to.x, west - 30, east + 30),
    passage(stretch.from.y, stretch.to.y, south - 30, north + 30),
  )
}

// A number moves by `run` in all, and is inside some range from `enters` to `leaves`.
spec data Passage { run: Int, enters: Int, leaves: Int }

spec fn passage(a: Int, b: Int, low: Int, high: Int) -> Passage {
  if a <= b {
    Passage { run: b - a, enters: low - a, leaves: high - a }
  } else {
    Passage { run: a - b, enters: a - high, leaves: a - low }
  }
}

spec fn Passage.happens(self) -> Bool {
  @run >= 0 and @enters < @leaves and @enters < @run and 0 < @leaves
}

spec fn Passage.has(self, at: Fraction) -> Bool {
  @enters * at.whole < @run * at.part < @leaves * at.whole
}

spec fn Passage.middle(self) -> Fraction {
  require @happens()
  claim result.is_proper() and @has(result)

  if @run == 0 { return Fraction { part: 0, whole: 1 } }
  Fraction { part: max(@enters, 0) + min(@leaves, @run), whole: 2 * @run }
}

spec fn place_in_both(x: Passage, y: Passage) -> Fraction {
  require x.happens() and y.happens()
  require x.run == 0
    or y.run == 0
    or (x.enters * y.run < y.leaves * x.run and y.enters * x.run < x.leaves * y.run)
  claim result.is_proper() and x.has(result) and y.has(result)

  if x.run == 0 { return y.middle() }
  if y.run == 0 { return x.middle() }
  enters = max(max(x.enters * y.run, y.enters * x.run), 0)
  leaves = min(min(x.leaves * y.run, y.leaves * x.run), x.run * y.run)
  prove enters < leaves
  Fraction { part: enters + leaves, whole: 2 * x.run * y.run }
}

// If it didn't, the stretch would come near the barrier's line. That's beside the barrier, or else
// it's beyond an end, and the stretch comes near that end too.
proof fn passes_barrier(stretch: Segment, barrier: Segment) {
  require keeps_away(stretch, barrier)
  claim Obstacle.barrier(barrier).lets_pass(stretch)

  if not Obstacle.barrier(barrier).lets_pass(stretch) {
    (along, across) = (stretch.normal(), barrier.normal())

    // The test failed along each of its axes.
    prove are_level(1, 0, stretch, barrier) and are_level(0, 1, stretch, barrier)
    prove stretch.from == stretch.to or are_level(along.x, along.y, stretch, barrier)
    if barrier.from == barrier.to {
      misses_end(stretch, barrier, barrier.from)
    } else {
      prove are_level(across.x, across.y, stretch, barrier)
      (at, on) = nearest_places(stretch, barrier)
      end = if on.part < 0 { barrier.from } else { barrier.to }
      end_is_level(1, 0, stretch, at, barrier, on)
      end_is_level(0, 1, stretch, at, barrier, on)
      if stretch.from != stretch.to { end_is_level(along.x, along.y, stretch, at, barrier, on) }
      misses_end(stretch, barrier, end)
    }
  }
}

// Whether runners on the two segments would overlap, as seen along the axis (x, y).
spec fn are_level(x: Int, y: Int, a: Segment, b: Segment) -> Bool {
  overlap(
    a.from.x * x + a.from.y * y,
    a.to.x * x + a.to.y * y,
    b.from.x * x + b.from.y * y,
    b.to.x * x + b.to.y * y,
    30 * (x.abs() + y.abs()),
  )
}

proof fn misses_end(stretch: Segment, barrier: Segment, end: Point) {
  require keeps_away(stretch, barrier) and (end == barrier.from or end == barrier.to)
  claim not (are_level(1, 0, stretch, Segment { from: end, to: end })
    and are_level(0, 1, stretch, Segment { from: end, to: end })
    and (stretch.from == stretch.to
      or are_level(stretch.normal().x, stretch.normal().y, stretch, Segment {
        from: end,
        to: end,
      })))

  if encroaches_on(stretch, end.x, end.x, end.y, end.y) {
    at = place_near(stretch, end.x, end.x, end.y, end.y)
    on = Fraction { part: if end == barrier.from { 0 } else { at.whole }, whole: at.whole }
    prove are_near(stretch, at, barrier, on)
  }
}

// Returns a place on the stretch, and one that's near it on the barrier or beyond one of its ends.
spec fn nearest_places(stretch: Segment, barrier: Segment) -> (Fraction, Fraction) {
  require barrier.from != barrier.to
  require are_level(barrier.normal().x, barrier.normal().y, stretch, barrier)
  claim result.0.is_proper() and are_near(stretch, result.0, barrier, result.1)

  (ex, ey) = (barrier.to.x - barrier.from.x, barrier.to.y - barrier.from.y)
  span = ex.abs() + ey.abs()
  first = ex * (stretch.from.y - barrier.from.y) - ey * (stretch.from.x - barrier.from.x)
  last = ex * (stretch.to.y - barrier.from.y) - ey * (stretch.to.x - barrier.from.x)
  Fraction { part, whole } = passage(first, last, -30 * span, 30 * span).middle()
  x = x_at(stretch, part, whole) - barrier.from.x * whole
  y = y_at(stretch, part, whole) - barrier.from.y * whole
  prove ex * y - ey * x == first * (whole - part) + last * part
  beside = diagonally_beside(x, y, ex, ey, whole)
  prove x_at(stretch, part * span, whole * span) - x_at(barrier, beside, whole * span)
    == x * span - ex * beside
  prove y_at(stretch, part * span, whole * span) - y_at(barrier, beside, whole * span)
    == y * span - ey * beside
  (
    Fraction { part: part * span, whole: whole * span },
    Fraction { part: beside, whole: whole * span },
  )
}

// How far along (ex, ey) a diagonal from the point (x, y) meets it.
spec fn diagonally_beside(x: Int, y: Int, ex: Int, ey: Int, whole: Int) -> Int {
  spec span = ex.abs() + ey.abs()

  require (ex * y - ey * x).abs() < 30 * span * whole

  claim (x * span - ex * result).abs() < 30 * span * whole
  claim (y * span - ey * result).abs() < 30 * span * whole

  (if ex < 0 { -x } else { x }) + (if ey < 0 { -y } else { y })
}

// The end lies between two points that are level with the stretch.
proof fn end_is_level(
  x: Int,
  y: Int,
  stretch: Segment,
  at: Fraction,
  barrier: Segment,
  on: Fraction,
) {
  require (x != 0 or y != 0) and are_level(x, y, stretch, barrier)
  require at.is_proper() and not on.is_proper() and are_near(stretch, at, barrier, on)

  spec end = if on.part < 0 { barrier.from } else { barrier.to }
  claim are_level(x, y, stretch, Segment { from: end, to: end })

  whole = at.whole
  (a0, a1) = (stretch.from.x * x + stretch.from.y * y, stretch.to.x * x + stretch.to.y * y)
  (b0, b1) = (barrier.from.x * x + barrier.from.y * y, barrier.to.x * x + barrier.to.y * y)
  dx = x_at(stretch, at.part, whole) - x_at(barrier, on.part, whole)
  dy = y_at(stretch, at.part, whole) - y_at(barrier, on.part, whole)

  // The two places are near each other along the axis too.
  is_small_along(x, y, dx, dy, whole)
  prove dx * x + dy * y
    == (a0 * (whole - at.part) + a1 * at.part) - (b0 * (whole - on.part) + b1 * on.part)
  legality.is_between(a0, a1, at.part, whole)
  margin = 30 * (x.abs() + y.abs())
  end_is_inside(b0, b1, on, min(a0, a1) - margin, max(a0, a1) + margin)
}

proof fn is_small_along(x: Int, y: Int, dx: Int, dy: Int, whole: Int) {
  require (x != 0 or y != 0) and dx.abs() < 30 * whole and dy.abs() < 30 * whole
  claim (dx * x + dy * y).abs() < 30 * (x.abs() + y.abs()) * whole
}

proof fn end_is_inside(a: Int, b: Int, beyond: Fraction, low: Int, high: Int) {
  require beyond.whole > 0 and not beyond.is_proper() and is_inside(a, b, beyond, low, high)
  require min(a, b) < high and low < max(a, b)
  claim low < (if beyond.part < 0 { a } else { b }) < high
}
