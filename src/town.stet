// A week's puzzle, as its measurer posts it.
import json { Json }
import ./geometry { Coordinate, Point }

pub type Name = Text where 1 <= it.char_count() <= 80

// A street or a plaza. Runners can pass between two that overlap or share an edge.
pub data Street {
  name: Name,
  west: Coordinate,
  south: Coordinate,
  east: Coordinate,
  north: Coordinate,
} where west < east and south < north

// Whether it has the square centimeter with this southwest corner.
pub fn Street.covers(self, x: Int, y: Int) -> Bool { @west <= x < @east and @south <= y < @north }

pub data Landmark { name: Name, at: Point }

pub const most_barriers = 40

pub type Streets = List<Street> where 1 <= it.size <= 60
pub type Landmarks = List<Landmark> where it.size <= 12
pub type Target = Int where 1 <= it <= 100_000_000  // 1,000 km
pub type BarrierCount = Int where 0 <= it <= most_barriers

pub data Town {
  name: Name,
  streets: Streets,
  start: Point,
  finish: Point,
  landmarks: Landmarks,
  target_cm: Target,
  max_barriers: BarrierCount,
}

pub Town is Json

// Names the street at the middle of each stretch of a legal line, leaving out repeats in a row.
pub fn Town.streets_along(self, line: [Point]) -> List<Name> {
  var names = List<Name>()
  for i in 1..line.size {
    (x, y) = ((line[i - 1].x + line[i].x) / 2, (line[i - 1].y + line[i].y) / 2)
    street =
      @streets.first_where(each => each.covers(x, y)) else panic("a legal line is on the street")
    names.push(street.name)
  }

  names.dedup()
  names
}
