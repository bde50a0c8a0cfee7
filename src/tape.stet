// Reads a line's length off in whole centimeters.
import json { Json }
import server/store
import ./geometry { Point, Segment }
import ./length { nm_per_cm }

pub data Section { from: Point, to: Point, cm: Int }

pub fn Section.stretch(self) -> Segment { Segment { from: @from, to: @to } }

pub type Tape { pub readonly total_cm: Int, pub readonly sections: List<Section> }
  claim @sections.sum(section => section.cm) == @total_cm

pub Tape is Json
pub Tape is store.Row

pub spec fn nm_along(sections: [Section]) -> Int {
  sections.sum(section => length.true_nm(section.from, section.to))
}

pub spec fn are_right_to_a_cm(sections: [Section]) -> Bool {
  every section in sections {
    (section.cm * 10_000_000 - length.true_nm(section.from, section.to)).abs() < 10_000_000
  }
}

// One tape runs along the whole line, and is read at each point, rounding down. A section is the
// difference between two readings. Rounding each by itself would lose up to a centimeter every
// time.
pub fn Tape.along(line: [Point]) -> Tape {
  // The sections join up, and are the whole line.
  claim result.sections.size == max(line.size - 1, 0)
  claim every i, section in result.sections {
    section.from == line[i] and section.to == line[i + 1]
  }

  // The total is the sections' length, rounded down, and each is right to within a centimeter.
  claim result.total_cm == nm_along(result.sections) / 10_000_000
  claim nm_along(result.sections) == length.nm_of(line)
  claim are_right_to_a_cm(result.sections)

  var sections = List<Section>(), nm = 0, total_cm = 0
  for i in 1..line.size {
    invariant nm == nm_along(sections) and nm >= 0 and total_cm == nm / nm_per_cm
    invariant nm == length.nm_of(line[..min(i, line.size)])

    (from, to) = (line[i - 1], line[i])
    nm += length.between(from, to)
    reading = nm / nm_per_cm
    sections.push(Section { from, to, cm: reading - total_cm })
    total_cm = reading
  }

  Tape { total_cm, sections }
}

// Whether the second section is the first one made longer or shorter.
spec fn head_the_same_way(a: Section, b: Section) -> Bool {
  (x, y) = (a.to.x - a.from.x, a.to.y - a.from.y)
  (next_x, next_y) = (b.to.x - b.from.x, b.to.y - b.from.y)
  a.from != a.to
    and x.sign() == next_x.sign()
    and y.sign() == next_y.sign()
    and x * next_y == y * next_x
}

pub spec fn turns_along(sections: [Section]) -> Int {
  range_list(1, sections.size).count(i => not head_the_same_way(sections[i - 1], sections[i]))
}

// How often the line changes direction.
pub fn Tape.turns(self) -> Int {
  claim result == turns_along(@sections)

  var turns = 0
  for i in 1..@sections.size {
    (before, after) = (@sections[i - 1], @sections[i])
    (a, b) = (before.from.toward(before.to), after.from.toward(after.to))
    goes_straight_on = a.x * b.y == a.y * b.x and a.x * b.x + a.y * b.y > 0
    prove goes_straight_on == head_the_same_way(before, after)
    if not goes_straight_on { turns += 1 }
  }

  turns
}
