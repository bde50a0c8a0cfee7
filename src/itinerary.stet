// What it means for a line to run a course: where it has to go, and in what order. This is all
// proof.
import ./course { Course }
import ./geometry { Point }
import ./tape { Section }
import ./town { Town }

// Whether the route comes to a landmark at this index, and hasn't been there before.
pub spec fn is_first_visit(town: Town, route: [Point], i: Int) -> Bool {
  0 <= i < route.size
    and (any landmark in town.landmarks { landmark.at == route[i] })
    and every earlier in 0..i { route[earlier] != route[i] }
}

// The start, and then the landmarks that the route comes to before this index.
pub spec fn stops_before(town: Town, route: [Point], end: Int) -> [Point] {
  claim result.size >= 1 and result[0] == town.start

  if end <= 1 { return [town.start] }
  earlier = stops_before(town, route, end - 1)
  if is_first_visit(town, route, end - 1) { earlier + [route[end - 1]] } else { earlier }
}

// The start, the landmarks in the route's order, and the finish.
pub spec fn stops_of(town: Town, course: Course) -> [Point] {
  stops_before(town, course.route, course.route.size - 1) + [town.finish]
}

pub spec fn joins(line: [Point], from: Point, to: Point) -> Bool {
  line.size >= 2 and line[0] == from and line[line.size - 1] == to
}

// Whether the line goes from the start to the finish, by every landmark in any order.
pub spec fn tours(line: [Point], town: Town) -> Bool {
  line.first() == some(town.start)
    and line.last() == some(town.finish)
    and every landmark in town.landmarks { line.has(landmark.at) }
}

// Whether there's a leg from each stop to the next.
pub spec fn are_between(legs: [List<Point>], stops: [Point]) -> Bool {
  legs.size == stops.size - 1 and every i, leg in legs { joins(leg, stops[i], stops[i + 1]) }
}

// Whether the line has each of the stops, in their order. One point may serve for equal stops.
pub spec fn passes(line: [Point], stops: [Point]) -> Bool {
  decreases line.size + stops.size

  stop = stops.last() else return true
  point = line.last() else return false
  (point == stop and passes(line, stops[..stops.size - 1])) or passes(line[..line.size - 1], stops)
}

// Where a runner is at first, and at the end of each section.
pub spec fn points_from(start: Point, sections: [Section]) -> [Point] {
  [start] + sections.map(section => section.to)
}

// The sections make one unbroken line from the start to the finish, past every landmark in order.
pub spec fn runs_course(sections: [Section], town: Town, course: Course) -> Bool {
  points = points_from(town.start, sections)
  (every i, section in sections { section.from == points[i] })
    and tours(points, town)
    and passes(points, stops_of(town, course))
}

pub proof fn still_passes(line: [Point], more: [Point], stops: [Point]) {
  require passes(line, stops)
  claim passes(line + more, stops)

  if more.size > 0 { still_passes(line, more[..more.size - 1], stops) }
}

proof fn has_every_stop(line: [Point], stops: [Point]) {
  require passes(line, stops)
  claim every stop in stops { line.has(stop) }
  decreases line.size + stops.size

  if stops.size > 0 {
    if passes(line[..line.size - 1], stops) {
      has_every_stop(line[..line.size - 1], stops)
    } else {
      has_every_stop(line, stops[..stops.size - 1])
    }
  }
}

proof fn no_landmark_is_left_out(town: Town, route: [Point], end: Int) {
  require 1 <= end <= route.size and route[0] == town.start
  claim every landmark in town.landmarks {
    if route[..end].has(landmark.at) { stops_before(town, route, end).has(landmark.at) }
  }

  if end > 1 { no_landmark_is_left_out(town, route, end - 1) }
}

pub proof fn has_every_landmark(line: [Point], town: Town, course: Course) {
  require tours(course.route, town) and passes(line, stops_of(town, course))
  claim every landmark in town.landmarks { line.has(landmark.at) }

  (route, stops) = (course.route, stops_of(town, course))
  has_every_stop(line, stops)

  // Each landmark is a stop, or is where the route ends.
  no_landmark_is_left_out(town, route, route.size - 1)
  prove every landmark in town.landmarks { stops.has(landmark.at) } by {
    prove landmark.at == town.finish or route[..route.size - 1].has(landmark.at)
  }
}
