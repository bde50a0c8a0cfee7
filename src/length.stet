// Lengths, in whole nanometers. They're always rounded down, so no course is ever given credit for
// distance that it doesn't have.
import ./geometry { Point }

pub const nm_per_cm = 10_000_000

pub type Nanometers = Int where 0 <= it <= 15_000_000_000_000  // more than the map's diagonal

spec fn root_rounded_down(n: Int) -> Int {
  claim result >= 0
  claim if n >= 0 { result * result <= n < (result + 1) * (result + 1) }

  if n <= 0 { return 0 }
  even = 2 * root_rounded_down(n / 4)
  if (even + 1) * (even + 1) <= n { even + 1 } else { even }
}

// The true distance in nanometers by Pythagoras, rounded down.
pub spec fn true_nm(a: Point, b: Point) -> Int {
  root_rounded_down(((a.x - b.x) * (a.x - b.x) + (a.y - b.y) * (a.y - b.y)) * 100_000_000_000_000)
}

pub fn between(from: Point, to: Point) -> Nanometers {
  claim result == true_nm(from, to)

  cm_squared = from.toward(to).length_squared()
  nm_squared = i128(cm_squared) * nm_per_cm * nm_per_cm

  // A float's root is nearly right, and the loops make it exact.
  var nm = (F64(cm_squared).sqrt() * F64(nm_per_cm)).to_int() else panic("a map is finite")
  while i128(nm) * nm > nm_squared { nm -= 1 }
  while i128(nm + 1) * (nm + 1) <= nm_squared { nm += 1 }
  nm
}

// A saving isn't part of any course's length, so it's rounded to the nearest centimeter.
pub fn saving_in_cm(nm: Int) -> Int { (nm + nm_per_cm / 2) / nm_per_cm }

pub spec fn nm_of(line: [Point]) -> Int {
  claim result >= 0

  if line.size < 2 { return 0 }
  nm_of(line[..line.size - 1]) + true_nm(line[line.size - 2], line[line.size - 1])
}

pub fn of_line(line: [Point]) -> Int {
  var nm = 0
  for i in 1..line.size { nm += between(line[i - 1], line[i]) }
  nm
}

pub proof fn adds_up(first: [Point], second: [Point]) {
  require first.size >= 1 and second.size >= 1 and first[first.size - 1] == second[0]
  claim nm_of(first + second[1..]) == nm_of(first) + nm_of(second)

  if second.size > 1 { adds_up(first, second[..second.size - 1]) }
}

// Rounding may take up to a nanometer off each stretch.
pub proof fn straight_is_shortest(line: [Point]) {
  require line.size >= 2
  claim true_nm(line[0], line[line.size - 1]) <= nm_of(line) + line.size - 2

  if line.size > 2 {
    straight_is_shortest(line[..line.size - 1])
    triangle_inequality(line[0], line[line.size - 2], line[line.size - 1])
  }
}

proof fn triangle_inequality(a: Point, b: Point, c: Point) {
  claim true_nm(a, c) <= true_nm(a, b) + true_nm(b, c) + 1

  (ux, uy) = ((b.x - a.x) * 10_000_000, (b.y - a.y) * 10_000_000)
  (vx, vy) = ((c.x - b.x) * 10_000_000, (c.y - b.y) * 10_000_000)
  sum_is_shorter(ux, uy, vx, vy, true_nm(a, b) + 1, true_nm(b, c) + 1, true_nm(a, c))
}

// Two vectors are shorter than `u` and `v`, and their sum is no shorter than `sum`.
proof fn sum_is_shorter(ux: Int, uy: Int, vx: Int, vy: Int, u: Int, v: Int, sum: Int) {
  require u > 0 and v > 0 and ux * ux + uy * uy < u * u and vx * vx + vy * vy < v * v
  require sum * sum <= (ux + vx) * (ux + vx) + (uy + vy) * (uy + vy)
  claim sum < u + v

  (dot, cross) = (ux * vx + uy * vy, ux * vy - uy * vx)
  cauchy_schwarz(dot, cross, ux * ux + uy * uy, vx * vx + vy * vy, u, v)
}

proof fn cauchy_schwarz(dot: Int, cross: Int, u_squared: Int, v_squared: Int, u: Int, v: Int) {
  require u > 0 and v > 0 and 0 <= u_squared < u * u and 0 <= v_squared < v * v
  require dot * dot + cross * cross == u_squared * v_squared
  claim dot <= u * v
}

pub proof fn is_same_backward(line: [Point]) {
  claim nm_of(line.reversed()) == nm_of(line)

  if line.size >= 2 {
    (rest, last) = (line[..line.size - 1], line[line.size - 1])
    is_same_backward(rest)
    adds_up([last, rest[rest.size - 1]], rest.reversed())
  }
}

expect between(Point { x: 3, y: 0 }, Point { x: 0, y: 4 }) == 5 * nm_per_cm
expect between(Point { x: 0, y: 0 }, Point { x: 1_000_000, y: 1_000_000 }) == 14_142_135_623_730
