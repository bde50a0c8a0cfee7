// A week's puzzle, as its measurer posts it.
import json { Json }
import ./geometry { Coordinate, Point }

pub type Name = Text where 1 <= it.char_count() <= 80

// A street or a plaza. Runners can pass between two that overlap or share an edge.
pub data Street {
  name: Name,
  west: Coordinate,
  south: Coordinate,
  east: Coordinate,
  north: Coordinate,
} where west < east and south < north

pub data Landmark { name: Name, at: Point }

pub const most_barriers = 40

pub type Streets = List<Street> where 1 <= it.size <= 60
pub type Landmarks = List<Landmark> where it.size <= 12
pub type Target = Int where 1 <= it <= 100_000_000  // 1,000 km
pub type BarrierCount = Int where 0 <= it <= most_barriers

pub data Town {
  name: Name,
  streets: Streets,
  start: Point,
  finish: Point,
  landmarks: Landmarks,
  target_cm: Target,
  max_barriers: BarrierCount,
}

pub Town is Json
