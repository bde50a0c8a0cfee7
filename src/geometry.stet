// Points on a town's map, in whole centimeters east and north of its southwest corner.
import json { Json }
import ./nearness { has_part_within }

pub const map_size = 1_000_000  // 10 km

pub type Coordinate = Int where 0 <= it <= map_size

pub data Point { x: Coordinate, y: Coordinate }
pub Point is Json

// A barrier, or a straight part of a line.
pub data Segment { from: Point, to: Point }
pub Segment is Json

// The same segment from its west end, or if it runs north-south, from its south end.
pub fn Segment.eastward(self) -> Segment {
  if (@from.x, @from.y) <= (@to.x, @to.y) { self } else { Segment { from: @to, to: @from } }
}

pub type Offset = Int where -map_size <= it <= map_size

pub data Vector { x: Offset, y: Offset }

pub fn Point.toward(self, to: Point) -> Vector { Vector { x: to.x - @x, y: to.y - @y } }

// How far the point lies in the direction of `axis`, times the axis's length.
pub fn Point.along(self, axis: Vector) -> Int { @x * axis.x + @y * axis.y }

pub fn Vector.opposite(self) -> Vector { Vector { x: -@x, y: -@y } }

pub fn Vector.length_squared(self) -> Int { @x * @x + @y * @y }

// This compares squares, since a rounded length could hide a slight excess.
pub fn Segment.is_longer_than(self, cm: Size) -> Bool {
  @from.toward(@to).length_squared() > cm * cm
}

// Whether the segment's nearest part is at most `cm` from the point, with nothing rounded.
pub fn Segment.comes_within(self, cm: Coordinate, point: Point) -> Bool {
  claim result == has_part_within(self, cm, point)

  proof nearness.nearest_part_decides(self, cm, point)
  (heading, offset) = (@from.toward(@to), @from.toward(point))

  // How far the point is along the segment, and to one side of it, each times the segment's length.
  ahead = heading.x * offset.x + heading.y * offset.y
  aside = heading.x * offset.y - heading.y * offset.x
  if ahead <= 0 { return offset.length_squared() <= cm * cm }
  if ahead >= heading.length_squared() { return @to.toward(point).length_squared() <= cm * cm }
  i128(aside) * aside <= i128(heading.length_squared()) * cm * cm
}

// A vector at a right angle to the segment.
pub fn Segment.normal(self) -> Vector { Vector { x: @from.y - @to.y, y: @to.x - @from.x } }

// Returns 1 if going from `a` by `b` to `c` turns left, -1 if it turns right, and 0 if they're in
// line.
pub fn turn(a: Point, b: Point, c: Point) -> Int {
  ((b.x - a.x) * (c.y - a.y) - (b.y - a.y) * (c.x - a.x)).sign()
}
