// What a player submits, and what makes it fit for measuring.
import json { Json }
import ./geometry { Point, Segment }
import ./ground { Ground }
import ./itinerary { are_between, joins, stops_before, stops_of, tours }
import ./town { most_barriers, Town }

pub type Route = List<Point> where 2 <= it.size <= 200
pub type Barriers = List<Segment> where it.size <= most_barriers

pub data Course { route: Route, barriers: Barriers }
pub Course is Json

// A case's number is an index in the town's landmarks, or in the route.
pub type Fault =
  | too_many_barriers
  | wrong_start
  | wrong_finish
  | misses_landmark(Size)
  | blocked_after(Size)

// A course with no fault can always be measured, since its own route is one way round.
pub fn Course.fault(self, town: Town) -> Fault? {
  claim if result is none { @barriers.size <= town.max_barriers and tours(@route, town) }

  if @barriers.size > town.max_barriers { return :too_many_barriers }
  if @route[0] != town.start { return :wrong_start }
  if @route[@route.size - 1] != town.finish { return :wrong_finish }
  for i, landmark in town.landmarks {
    if not @route.has(landmark.at) { return :misses_landmark(i) }
  }

  ground = Ground(town.streets, @barriers)
  for i in 0..@route.size - 1 {
    if not ground.is_clear(Segment { from: @route[i], to: @route[i + 1] }) {
      return :blocked_after(i)
    }
  }

  none
}

// Cuts the route where it first comes to each landmark. Runners have to pass the ends of these
// legs, in order, and are free in between.
pub fn Course.legs(self, town: Town) -> List<List<Point>> {
  proved require joins(@route, town.start, town.finish)
  claim are_between(result, stops_of(town, self))

  var legs = List<List<Point>>(), leg_start = 0
  for i in 1..@route.size {
    spec stops = if i < @route.size { stops_before(town, @route, i) } else { stops_of(town, self) }

    invariant are_between(legs, stops)
    invariant 0 <= leg_start < i and stops.last() == some(@route[leg_start])

    point = @route[i]
    is_checkpoint =
      town.landmarks.any(landmark => landmark.at == point) and not @route[..i].has(point)
    if is_checkpoint or i == @route.size - 1 {
      legs.push(copy @route[leg_start..i + 1])
      leg_start = i
    }
  }

  legs
}
