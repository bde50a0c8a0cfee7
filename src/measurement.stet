// The nightly report on one course.
import json { Json }
import ./course { Course }
import ./geometry { Point, Segment }
import ./ground { Ground }
import ./network { Network }
import ./tape { Tape }
import ./town { Town }

pub data Measurement { line: Tape }
pub Measurement is Json

// The course must have no fault.
pub fn measure(town: Town, course: Course) -> Measurement {
  network = Network(Ground(town.streets, course.barriers))
  var line: List<Point> = [town.start]
  for leg in course.legs(town) {
    shortest = network.shortest_line(leg[0], leg[leg.size - 1])
      else panic("the route itself is a way through")
    line.extend(shortest[1..])
  }

  line.dedup()  // A leg that ends where it began has no sections.
  tape = Tape.along(line)

  // This keeps a slip in the search from ever being reported.
  is_legal = tape.sections.all(section => {
    network.ground.is_clear(Segment { from: section.from, to: section.to })
  })

  if not is_legal { panic("the measured line hits an obstacle") }
  Measurement { line: tape }
}
