// What a player submits, and what makes it fit for measuring.
import json { Json }
import ./geometry { Point, Segment }
import ./ground { Ground }
import ./itinerary { are_between, joins, stops_before, stops_of, tours }
import ./nearness { comes_near }
import ./town { BarrierLength, Landmark, most_barriers, Town }

pub const most_points = 200

// How near to a landmark a route has to come.
pub const near_enough_cm = 100

pub type Route = List<Point> where 2 <= it.size <= most_points
pub type Barriers = List<Segment> where it.size <= most_barriers

pub data Course { route: Route, barriers: Barriers }
pub Course is Json

// Why a course is refused, in the order that it's checked. A case's Size is an index in the
// barriers, in the town's landmarks, or in the route as it was sent.
pub type Fault =
  | too_many_barriers
  | barrier_too_long(Size, BarrierLength)
  | wrong_start
  | wrong_finish
  | far_from_landmark(Size)
  | no_room_for_landmark(Size)
  | blocked_after(Size)
  | blocked_by_bending(after: Size, landmark: Size)

// By Pythagoras, with nothing rounded.
spec fn is_short_enough(barrier: Segment, town: Town) -> Bool {
  limit = town.longest_barrier_cm else return true
  Segment { from, to } = barrier
  (to.x - from.x) * (to.x - from.x) + (to.y - from.y) * (to.y - from.y) <= limit * limit
}

pub spec fn are_within_limits(barriers: [Segment], town: Town) -> Bool {
  barriers.size <= town.max_barriers
    and every barrier in barriers { is_short_enough(barrier, town) }
}

// Whether the stretch from this point of the route to the next keeps clear of curbs and barriers.
spec fn Course.is_clear_after(self, i: Int, town: Town) -> Bool {
  0 <= i < @route.size - 1
    and Ground(town.streets, @barriers).is_clear(Segment { from: @route[i], to: @route[i + 1] })
}

spec fn Course.leaves_out(self, landmark: Int, town: Town) -> Bool {
  0 <= landmark < town.landmarks.size and not @route.has(town.landmarks[landmark].at)
}

// A valid course lists every landmark, and can always be measured, since its own route is one way
// round.
pub fn Course.is_valid(self, town: Town) -> Bool {
  claim if result { are_within_limits(@barriers, town) and tours(@route, town) }

  @barrier_fault(town) is none
    and @end_fault(town) is none
    and town.landmarks.all(landmark => @route.has(landmark.at))
    and first_blocked(@route, Ground(town.streets, @barriers)) is none
}

pub fn Course.barrier_fault(self, town: Town) -> Fault? {
  if @barriers.size > town.max_barriers { return :too_many_barriers }
  limit = try town.longest_barrier_cm
  :barrier_too_long(try @barriers.find_where(barrier => barrier.is_longer_than(limit)), limit)
}

fn Course.end_fault(self, town: Town) -> Fault? {
  if @route[0] != town.start { return :wrong_start }
  if @route[@route.size - 1] != town.finish { return :wrong_finish }
  none
}

// The index of the first point whose way to the next one isn't clear.
fn first_blocked(route: Route, ground: Ground) -> Size? {
  for i in 0..route.size - 1 {
    if not ground.is_clear(Segment { from: route[i], to: route[i + 1] }) { return i }
  }

  none
}

// The points that were sent are all there, in order and as often, and any other is a landmark.
spec fn only_adds_landmarks(points: [Point], sent: [Point], town: Town) -> Bool {
  points.filter(point => sent.has(point)) == sent and every point in points {
    sent.has(point) or any landmark in town.landmarks { landmark.at == point }
  }
}

// Returns the course as it's entered, with a point for each landmark that its route only goes past.
pub fn Course.admit(self, town: Town) -> Course {
  claim if @is_valid(town) { succeeds and result == self }
  claim if succeeds { result.is_valid(town) }
  claim if succeeds {
    only_adds_landmarks(result.route, @route, town) and result.barriers == @barriers
  }

  claim if succeeds {
    every landmark in town.landmarks { comes_near(@route, 100, landmark.at) }
  }

  // Only too many barriers can hide one that's too long, and the first of those is blamed.
  claim (fails :too_many_barriers | :barrier_too_long(_, _))
    or every barrier in @barriers { is_short_enough(barrier, town) }

  claim if fails :barrier_too_long(i, limit) {
    town.longest_barrier_cm == some(limit)
      and i < @barriers.size
      and not is_short_enough(@barriers[i], town)
      and every earlier in @barriers[..i] { is_short_enough(earlier, town) }
  }

  // A refusal is true of the route as it was sent, which is where its player will look.
  claim if fails :far_from_landmark(i) {
    @leaves_out(i, town)
      and not comes_near(@route, 100, town.landmarks[i].at)
      and every earlier in town.landmarks[..i] { comes_near(@route, 100, earlier.at) }
  }

  claim if fails :no_room_for_landmark(i) {
    @leaves_out(i, town)
      and every landmark in town.landmarks { comes_near(@route, 100, landmark.at) }
  }

  claim if fails :blocked_after(i) { i < @route.size - 1 and not @is_clear_after(i, town) }
  claim if fails :blocked_by_bending(i, landmark) {
    @is_clear_after(i, town) and @leaves_out(landmark, town)
  }

  if @barrier_fault(town) is some(fault) { fail fault }
  if @end_fault(town) is some(fault) { fail fault }

  additions = @additions(town)
  waypoints = @with_landmarks(town, additions)
  route =
    Route.of(waypoints.map(it => it.at)) else fail Fault.no_room_for_landmark(additions[0].landmark)

  prove route == points_of(waypoints)
  prove every landmark in town.landmarks { route.has(landmark.at) }

  // This is the route that's measured, and that advice keeps clear of. So it's the one that mustn't
  // be blocked, whether or not the one that was sent is.
  ground = Ground(town.streets, @barriers)
  if first_blocked(route, ground) is some(i) { fail @blame(ground, waypoints[i], waypoints[i + 1]) }

  Course { ..self, route }
}

// A point to add for a landmark. `landmark` is an index in the town's, and `stretch` in the route.
data Addition { landmark: Size, at: Point, stretch: Size }

spec fn Addition.suits(self, course: Course, town: Town) -> Bool {
  course.leaves_out(@landmark, town)
    and @at == town.landmarks[@landmark].at
    and @stretch < course.route.size - 1
}

// Finds a stretch for each landmark that the route doesn't list, in the town's order, and fails at
// the first that's too far from all of them. Of landmarks at one spot, only the first is added.
fn Course.additions(self, town: Town) -> List<Addition> {
  claim if succeeds {
    (every addition in result { addition.suits(self, town) }) and every landmark in town.landmarks {
      comes_near(@route, 100, landmark.at)
        and (@route.has(landmark.at) or any addition in result { addition.at == landmark.at })
    }
  }

  prove every point in @route { comes_near(@route, 100, point) } by {
    nearness.comes_near_own_point(@route, 100, point)
  }

  var additions = List<Addition>()
  for landmark, Landmark { at, .. } in town.landmarks {
    invariant every addition in additions {
      addition.suits(self, town) and comes_near(@route, 100, addition.at)
    }

    invariant every earlier in town.landmarks[..landmark] {
      comes_near(@route, 100, earlier.at)
        and (@route.has(earlier.at) or any addition in additions { addition.at == earlier.at })
    }

    if @route.has(at) or additions.any(it => it.at == at) { continue }
    stretch = first_stretch_near(@route, at) else fail Fault.far_from_landmark(landmark)
    additions.push(Addition { landmark, at, stretch })
  }

  additions
}

fn first_stretch_near(route: Route, point: Point) -> Size? {
  claim (result is not none) == comes_near(route, 100, point)
  claim if result is some(stretch) { stretch < route.size - 1 }

  for i in 1..route.size {
    if Segment { from: route[i - 1], to: route[i] }.comes_within(near_enough_cm, point) {
      return i - 1
    }
  }

  none
}

// A point of the route as it's entered. `stretch` is the player's own stretch that it begins or is
// on, and `added_for` is its landmark, unless it's one of the player's own points.
data Waypoint { at: Point, stretch: Size, added_for: Size? }

fn Addition.waypoint(self) -> Waypoint {
  Waypoint { at: @at, stretch: @stretch, added_for: @landmark }
}

spec fn points_of(waypoints: [Waypoint]) -> [Point] { waypoints.map(it => it.at) }

// The waypoint is one of the player's own points, or is at a landmark that they left out.
spec fn Waypoint.suits(self, course: Course, town: Town) -> Bool {
  landmark = @added_for else return course.route.has(@at)
  course.leaves_out(landmark, town) and @at == town.landmarks[landmark].at
}

// Follows each of the route's points with the additions to the stretch that it begins.
fn Course.with_landmarks(self, town: Town, additions: [Addition]) -> List<Waypoint> {
  proved require every addition in additions { addition.suits(self, town) }
  claim only_adds_landmarks(points_of(result), @route, town)
  claim joins(points_of(result), @route[0], @route[@route.size - 1])
  claim every addition in additions { points_of(result).has(addition.at) }
  claim every waypoint in result { waypoint.suits(self, town) }

  var waypoints = List<Waypoint>()
  for stretch, from in @route {
    invariant points_of(waypoints).filter(at => @route.has(at)) == @route[..stretch]
    invariant if stretch > 0 { waypoints.size > 0 and waypoints[0].at == @route[0] }
    invariant if stretch == @route.size { waypoints[waypoints.size - 1].at == @route[stretch - 1] }
    invariant every waypoint in waypoints { waypoint.suits(self, town) }
    invariant every addition in additions {
      if addition.stretch < stretch { waypoints.has(addition.waypoint()) }
    }

    added = added_to(stretch, from, additions)
    prove every waypoint in added { not @route.has(waypoint.at) }
    prove points_of(added).filter(at => @route.has(at)).size == 0
    spec before = waypoints
    waypoints.push(Waypoint { at: from, stretch, added_for: none })
    waypoints.extend(added)
    prove points_of(waypoints) == points_of(before) + [from] + points_of(added)
  }

  waypoints
}

// The nearest to the stretch's first point comes first. The sort is stable, so a tie keeps the
// town's order.
fn added_to(stretch: Size, from: Point, additions: [Addition]) -> List<Waypoint> {
  claim every addition in additions {
    if addition.stretch == stretch { result.has(addition.waypoint()) }
  }

  claim every waypoint in result {
    any addition in additions {
      addition.stretch == stretch and waypoint == addition.waypoint()
    }
  }

  additions
    .filter(it => it.stretch == stretch)
    .sorted_by(it => from.toward(it.at).length_squared())
    .map(it => it.waypoint())
}

// Says why the way from one waypoint to the next is blocked.
fn Course.blame(self, ground: Ground, from: Waypoint, to: Waypoint) -> Fault {
  as_sent = Segment { from: @route[from.stretch], to: @route[from.stretch + 1] }
  if not ground.is_clear(as_sent) { return :blocked_after(from.stretch) }

  bend = to.added_for else from.added_for
  landmark = bend else panic("with no added landmark, the way is the stretch as it was sent")
  :blocked_by_bending(after: from.stretch, landmark: landmark)
}

// Cuts the route where it first comes to each landmark. Runners have to pass the ends of these
// legs, in order, and are free in between.
pub fn Course.legs(self, town: Town) -> List<List<Point>> {
  proved require joins(@route, town.start, town.finish)
  claim are_between(result, stops_of(town, self))

  var legs = List<List<Point>>(), leg_start = 0
  for i in 1..@route.size {
    spec stops = if i < @route.size { stops_before(town, @route, i) } else { stops_of(town, self) }

    invariant are_between(legs, stops)
    invariant 0 <= leg_start < i and stops.last() == some(@route[leg_start])

    point = @route[i]
    is_checkpoint =
      town.landmarks.any(landmark => landmark.at == point) and not @route[..i].has(point)
    if is_checkpoint or i == @route.size - 1 {
      legs.push(copy @route[leg_start..i + 1])
      leg_start = i
    }
  }

  legs
}
