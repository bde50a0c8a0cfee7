// A week's puzzle, as its measurer posts it.
import json { Json }
import ./geometry { Coordinate, Point }

pub type Name = Text where 1 <= it.char_count() <= 80

// A street or a plaza. Runners can pass between two that overlap or share an edge.
pub data Street {
  name: Name,
  west: Coordinate,
  south: Coordinate,
  east: Coordinate,
  north: Coordinate,
} where west < east and south < north

// Whether it has the square centimeter with this southwest corner.
pub fn Street.covers(self, x: Int, y: Int) -> Bool { @west <= x < @east and @south <= y < @north }

// Whether the point is in the street, or on its edge.
pub fn Street.has(self, at: Point) -> Bool { @west <= at.x <= @east and @south <= at.y <= @north }

pub data Landmark { name: Name, at: Point }

pub const most_barriers = 40

pub type Streets = List<Street> where 1 <= it.size <= 60
pub type Landmarks = List<Landmark> where it.size <= 12
pub type Target = Int where 1 <= it <= 100_000_000  // 1,000 km
pub type BarrierCount = Int where 0 <= it <= most_barriers
pub type BarrierLength = Int where 0 <= it <= 1_500_000

pub data Town {
  name: Name,
  streets: Streets,
  start: Point,
  finish: Point,
  landmarks: Landmarks,
  target_cm: Target,
  max_barriers: BarrierCount,

  // A town that was saved without this has no limit, so the default for a new town can't go here.
  longest_barrier_cm: BarrierLength? = none,
}

pub Town is Json { writes_null = true }

// How far along a line a runner is: the stretches that they've finished, and the steps into the
// next. A stretch has so many steps that it meets the edge of any street after a whole number.
type Progress = (Int, Int)

// The first and last steps from `from` to `to` that are between `low` and `high`.
fn steps_between(low: Int, high: Int, from: Int, to: Int, steps: Int) -> (Int, Int)? {
  if from == to {
    return if low <= from <= high { (0, steps) } else { none }
  }

  steps_per_cm = steps / (to - from)
  (a, b) = ((low - from) * steps_per_cm, (high - from) * steps_per_cm)
  (min(a, b), max(a, b))
}

// How far a runner can go on along the line without leaving this street.
fn Street.carries_to(self, line: [Point], start: Progress) -> Progress {
  var at = start
  for i in start.0..line.size - 1 {
    (from, to) = (line[i], line[i + 1])
    steps = max((to.x - from.x).abs(), 1) * max((to.y - from.y).abs(), 1)
    (first_x, last_x) = steps_between(@west, @east, from.x, to.x, steps) else break
    (first_y, last_y) = steps_between(@south, @north, from.y, to.y, steps) else break
    (first, last) = (max(first_x, first_y), min(last_x, last_y))
    if not (first <= at.1 <= last) { break }
    if last < steps { return (i, last) }
    at = (i + 1, 0)
  }

  at
}

// Names the fewest streets that a legal line can be run on, in order. So it leaves out any that the
// line only crosses.
pub fn Town.streets_along(self, line: [Point]) -> List<Name> {
  var names = List<Name>(), at: Progress = (0, 0)
  while at.0 < line.size - 1 {
    street = @streets.max_by(each => each.carries_to(line, at)) else panic("a town has a street")
    next = street.carries_to(line, at)
    if next == at { panic("a legal line is on the street") }
    names.push(street.name)
    at = next
  }

  names.dedup()
  names
}
