// Lengths, in whole nanometers. They're always rounded down, so no course is ever given credit for
// distance that it doesn't have.
import ./geometry { Point }

pub const nm_per_cm = 10_000_000

pub type Nanometers = Int where 0 <= it <= 15_000_000_000_000  // more than the map's diagonal

spec fn root_rounded_down(n: Int) -> Int {
  claim result >= 0
  claim if n >= 0 { result * result <= n < (result + 1) * (result + 1) }

  if n <= 0 { return 0 }
  even = 2 * root_rounded_down(n / 4)
  if (even + 1) * (even + 1) <= n { even + 1 } else { even }
}

// The true distance in nanometers by Pythagoras, rounded down.
pub spec fn true_nm(a: Point, b: Point) -> Int {
  root_rounded_down(((a.x - b.x) * (a.x - b.x) + (a.y - b.y) * (a.y - b.y)) * 100_000_000_000_000)
}

pub fn between(from: Point, to: Point) -> Nanometers {
  claim result == true_nm(from, to)

  offset = from.toward(to)
  cm_squared = offset.x * offset.x + offset.y * offset.y
  nm_squared = i128(cm_squared) * nm_per_cm * nm_per_cm

  // A float's root is nearly right, and the loops make it exact.
  var nm = (F64(cm_squared).sqrt() * F64(nm_per_cm)).to_int() else panic("a map is finite")
  while i128(nm) * nm > nm_squared { nm -= 1 }
  while i128(nm + 1) * (nm + 1) <= nm_squared { nm += 1 }
  nm
}

pub fn of_line(line: [Point]) -> Int {
  var nm = 0
  for i in 1..line.size { nm += between(line[i - 1], line[i]) }
  nm
}

expect between(Point { x: 3, y: 0 }, Point { x: 0, y: 4 }) == 5 * nm_per_cm
expect between(Point { x: 0, y: 0 }, Point { x: 1_000_000, y: 1_000_000 }) == 14_142_135_623_730
