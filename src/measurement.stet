// The nightly report on one course.
import json { Json }
import ./advice { Advice }
import ./course { are_within_limits, Course }
import ./geometry { Point, Segment }
import ./ground { Ground }
import ./inspection
import ./itinerary { are_between, passes, points_from, runs_course, stops_of, tours }
import ./network { Network }
import ./legality { is_legal }
import ./length { nm_of, nm_per_cm }
import ./ranking
import ./shortcuts { Shortcut }
import ./tape { are_right_to_a_cm, nm_along, Tape, turns_along }
import ./taut
import ./tautness { is_least, is_least_on }
import ./town { Street, Town }

pub data Measurement {
  qualifies: Bool,
  over_cm: Int,  // past the target, so it's negative for a course that's short
  turns: Int,
  line: Tape,     // where the runners go
  route_cm: Int,  // how long it would be if they kept to the route, and only cut its corners
  shortcuts: List<Shortcut>,

  // It's none if this was saved before there was advice, or if working that out failed.
  advice: Advice? = none,
}

pub Measurement is Json { writes_null = true }

// All that's proved of a measurement.
pub spec fn Measurement.is_of(self, town: Town, course: Course) -> Bool {
  opaque

  claim if result { @qualifies == (@line.total_cm >= town.target_cm) }

  has_true_advice = @advice is not some(given) or given.is_on(town, course)
  @is_among(course.barriers, town, course)
    and are_within_limits(course.barriers, town)
    and has_true_advice
}

// The part of that which is about the line, and holds for any barriers.
pub spec fn Measurement.is_among(self, barriers: [Segment], town: Town, course: Course) -> Bool {
  (sections, nm) = (@line.sections, nm_along(@line.sections))

  // A course qualifies if its line is long enough, and never if it's short by even a nanometer.
  reads_true = @qualifies == (nm >= town.target_cm * 10_000_000)
    and @line.total_cm == nm / 10_000_000
    and are_right_to_a_cm(sections)
    and @over_cm == @line.total_cm - town.target_cm
    and @turns == turns_along(sections)

  // The line never leaves the street, and never touches a barrier.
  keeps_to_streets = every section in sections {
    is_legal(Segment { from: section.from, to: section.to }, town.streets, barriers)
  }

  // It's unbroken, and goes from the start to the finish by the landmarks in order. No taut line
  // that does so is shorter.
  is_shortest_way = runs_course(sections, town, course)
    and is_least(nm, stops_of(town, course), town.streets, barriers)
  reads_true and keeps_to_streets and is_shortest_way
}

pub fn measure(town: Town, course: Course) -> Measurement {
  require course.is_valid(town)
  claim result.is_of(town, course)

  among(course.barriers, town, course)
}

// Measures the course with these barriers in place of its own, whatever the town's limits. They
// mustn't block the route.
pub fn among(barriers: [Segment], town: Town, course: Course) -> Measurement {
  require course.is_valid(town)
  claim result.is_among(barriers, town, course) and result.advice is none

  network = Network(Ground(town.streets, barriers))
  line = runners_line(network, town, course)
  proof tautness.holds_in_town(
    network.ground,
    nm_along(line.sections),
    stops_of(town, course),
    town.streets,
    barriers,
  )
  confirm_legal(line, town.streets, barriers)
  legs = course.legs(town).map(leg => taut.pull(network.ground, leg))
  if inspection.flaw_in(line.sections, legs, network.ground) is some(flaw) {
    panic("the measured line has a flaw: {flaw}")
  }

  Measurement {
    qualifies: ranking.qualifies(line.total_cm, town.target_cm),
    over_cm: line.total_cm - town.target_cm,
    turns: line.turns(),
    line,
    route_cm: legs.sum(leg => length.of_line(leg)) / nm_per_cm,
    shortcuts: legs.flat_map(leg => shortcuts.on_leg(town, network, leg)),
  }
}

// A measurement, with what it's of, so that it can't be saved under anything else.
pub type Survey {
  pub readonly town: Town,
  pub readonly course: Course,
  pub readonly measured: Measurement,
}
  claim @measured.is_of(@town, @course)

pub fn Survey.new(take town: Town, take course: Course) -> Survey {
  measured = measure(town, course)
  Survey { town, course, measured }
}

pub fn Survey.advised(self) -> Survey {
  // There's advice, and nothing else has changed.
  claim result.measured.advice is not none
  claim result.measured == Measurement { ..@measured, advice: result.measured.advice }
  claim result.town == @town and result.course == @course

  Survey { ..self, measured: Measurement { ..@measured, advice: advice.on_course(@town, @course) } }
}

fn runners_line(network: Network, town: Town, course: Course) -> Tape {
  proved require tours(course.route, town)
  claim result.total_cm == nm_along(result.sections) / 10_000_000
  claim are_right_to_a_cm(result.sections)
  claim runs_course(result.sections, town, course)
  claim is_least_on(network.ground, nm_along(result.sections), stops_of(town, course))

  spec stops = stops_of(town, course)
  var line: List<Point> = [town.start]
  for i, leg in course.legs(town) {
    invariant line.size >= 1 and line[0] == town.start and line[line.size - 1] == stops[i]

    // So far, the line has passed each stop in order, by the shortest way.
    invariant passes(line, stops[..i + 1])
    invariant is_least_on(network.ground, nm_of(line), stops[..i + 1])

    (from, to) = (leg[0], leg[leg.size - 1])
    proof tautness.one_more_leg(network.ground, nm_of(line), stops[..i + 1], to, 0)
    if from == to { continue }
    way = network.shortest_line(from, to) else panic("the leg itself is a way through")
    proof tautness.one_more_leg(network.ground, nm_of(line), stops[..i + 1], to, nm_of(way))
    proof length.adds_up(line, way)
    proof itinerary.still_passes(line, way[1..], stops[..i + 1])
    line.extend(way[1..])
  }

  tape = Tape.along(line)
  prove points_from(town.start, tape.sections) == line
  proof itinerary.has_every_landmark(line, town, course)
  tape
}

// This keeps a slip in the search from ever being reported.
fn confirm_legal(line: Tape, streets: [Street], barriers: [Segment]) {
  claim every section in line.sections { is_legal(section.stretch(), streets, barriers) }

  ground = Ground(streets, barriers)
  for section in line.sections {
    if not ground.is_clear(section.stretch()) { panic("the measured line hits an obstacle") }
    proof legality.clear_is_legal(ground, streets, barriers, section.stretch())
  }
}

// A course gets the same measurement however its barriers are listed.
pub proof fn listing_is_ignored(town: Town, a: Course, b: Course) {
  require a.route == b.route and ground.are_same_barriers(a.barriers, b.barriers)
  require a.is_valid(town) and b.is_valid(town)
  claim if measure(town, a) returns x and measure(town, b) returns y { x == y } by {
    ground.listing_is_ignored(town.streets, a.barriers, b.barriers)
  }
}
