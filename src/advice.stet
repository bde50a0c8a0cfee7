// Tells a player all that's left to close, and what the course would then be. It's only advice, so
// nothing that qualifies or ranks a course reads it.
import json { Json }
import ./course { are_within_limits, Barriers, Course }
import ./geometry { Segment }
import ./ground { Ground }
import ./measurement { Measurement }
import ./network { Network }
import ./openings { Opening }
import ./shortcuts { Shortcut }
import ./town { Town }

// All but `openings` are of the closed course, which has one more barrier on each opening.
pub data Advice {
  openings: List<Opening>,
  closed_cm: Int,
  fits: Bool,
  shortcuts_left: List<Shortcut>,
}

pub Advice is Json

spec fn Advice.closed_barriers(self, course: Course) -> [Segment] {
  course.barriers + @openings.map(opening => Segment { from: opening.from, to: opening.to })
}

// All that's proved of saved advice. Which gates it lists is only tested.
pub spec fn Advice.is_on(self, town: Town, course: Course) -> Bool {
  barriers = @closed_barriers(course)
  @fits == are_within_limits(barriers, town) and any closed: Measurement {
    closed.is_among(barriers, town, course) and closed.line.total_cm == @closed_cm
  }
}

pub fn on_course(town: Town, course: Course) -> Advice {
  require course.is_valid(town)
  claim result.is_on(town, course)

  // A player who follows advice that fits has a valid course, and gets what they were told.
  claim if result.fits {
    entered = Course { ..course, barriers: result.closed_barriers(course) }
    entered.is_valid(town)
      and measurement.measure(town, entered).line.total_cm == result.closed_cm
      and measurement.measure(town, entered).shortcuts == result.shortcuts_left
  }

  found = openings.of_course(town, course, Network(Ground(town.streets, course.barriers)))
  barriers = course.barriers + found.map(opening => opening.barrier())

  // It's measured in full, just as it will be if the player enters it.
  closed = measurement.among(barriers, town, course)
  Advice {
    openings: found,
    closed_cm: closed.line.total_cm,
    fits: would_be_accepted(town, course, barriers),
    shortcuts_left: closed.shortcuts,
  }
}

// Whether the course could be entered with these barriers in place of its own.
fn would_be_accepted(town: Town, course: Course, barriers: List<Segment>) -> Bool {
  claim result == are_within_limits(barriers, town)
  claim if result { Course { ..course, barriers }.is_valid(town) }

  closed = Course { ..course, barriers: Barriers.of(barriers) else return false }
  if closed.barrier_fault(town) is not none { return false }
  if not closed.is_valid(town) { panic("a gate blocks the route") }
  true
}

// A course gets the same advice however its barriers are listed.
pub proof fn listing_is_ignored(town: Town, a: Course, b: Course) {
  require a.route == b.route and ground.are_same_barriers(a.barriers, b.barriers)
  require a.is_valid(town) and b.is_valid(town)
  claim if on_course(town, a) returns x and on_course(town, b) returns y { x == y }

  ground.listing_is_ignored(town.streets, a.barriers, b.barriers)
  if on_course(town, a) returns x and on_course(town, b) returns y {
    prove x.openings == y.openings
    prove ground.are_same_barriers(x.closed_barriers(a), y.closed_barriers(b))
    ground.listing_is_ignored(town.streets, x.closed_barriers(a), y.closed_barriers(b))
    prove x.closed_cm == y.closed_cm and x.shortcuts_left == y.shortcuts_left
    prove x.fits == y.fits
  }
}
