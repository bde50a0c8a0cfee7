// Points on a town's map, in whole centimeters east and north of its southwest corner.
import json { Json }

pub const map_size = 1_000_000  // 10 km

pub type Coordinate = Int where 0 <= it <= map_size

pub data Point { x: Coordinate, y: Coordinate }
pub Point is Json
