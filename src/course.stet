// What a player submits, and what makes it fit for measuring.
import json { Json }
import ./geometry { Point, Segment }
import ./ground { Ground }
import ./itinerary { are_between, joins, stops_before, stops_of, tours }
import ./nearness { comes_near }
import ./town { BarrierLength, most_barriers, Town }

pub type Route = List<Point> where 2 <= it.size <= 200
pub type Barriers = List<Segment> where it.size <= most_barriers

pub data Course { route: Route, barriers: Barriers }
pub Course is Json

// Why a course is refused, in the order that it's checked. A case's Size is an index in the
// barriers, in the town's landmarks, or in the route as it was sent.
pub type Fault =
  | too_many_barriers
  | barrier_too_long(Size, BarrierLength)
  | wrong_start
  | wrong_finish
  | far_from_landmark(Size)
  | no_room_for_landmark(Size)
  | blocked_after(Size)
  | blocked_by_bending(after: Size, landmark: Size)

// By Pythagoras, with nothing rounded.
pub spec fn is_short_enough(barrier: Segment, town: Town) -> Bool {
  limit = town.longest_barrier_cm else return true
  Segment { from, to } = barrier
  (to.x - from.x) * (to.x - from.x) + (to.y - from.y) * (to.y - from.y) <= limit * limit
}

// Whether the stretch from this point of the route to the next keeps clear of curbs and barriers.
spec fn Course.is_clear_after(self, i: Int, town: Town) -> Bool {
  0 <= i < @route.size - 1
    and Ground(town.streets, @barriers).is_clear(Segment { from: @route[i], to: @route[i + 1] })
}

spec fn Course.leaves_out(self, landmark: Int, town: Town) -> Bool {
  0 <= landmark < town.landmarks.size and not @route.has(town.landmarks[landmark].at)
}

// A valid course lists every landmark, and can always be measured, since its own route is one way
// round.
pub fn Course.is_valid(self, town: Town) -> Bool {
  claim if result {
    @barriers.size <= town.max_barriers
      and tours(@route, town)
      and every barrier in @barriers { is_short_enough(barrier, town) }
  }

  @barrier_fault(town) is none
    and @end_fault(town) is none
    and @unlisted_landmarks(town).is_empty()
    and first_blocked(@route, Ground(town.streets, @barriers)) is none
}

pub fn Course.barrier_fault(self, town: Town) -> Fault? {
  if @barriers.size > town.max_barriers { return :too_many_barriers }
  limit = try town.longest_barrier_cm
  :barrier_too_long(try @barriers.find_where(barrier => barrier.is_longer_than(limit)), limit)
}

fn Course.end_fault(self, town: Town) -> Fault? {
  if @route[0] != town.start { return :wrong_start }
  if @route[@route.size - 1] != town.finish { return :wrong_finish }
  none
}

// The indexes of the town's landmarks that aren't points of the route, in order.
fn Course.unlisted_landmarks(self, town: Town) -> List<Size> {
  var unlisted = List<Size>()
  for i, landmark in town.landmarks {
    if not @route.has(landmark.at) { unlisted.push(i) }
  }

  unlisted
}

// The index of the first point whose way to the next one isn't clear.
fn first_blocked(route: Route, ground: Ground) -> Size? {
  for i in 0..route.size - 1 {
    if not ground.is_clear(Segment { from: route[i], to: route[i + 1] }) { return i }
  }

  none
}

// How near to a landmark a route has to come.
const near_enough_cm = 100

// The points that were sent are all there, in order and as often, and any other is a landmark.
spec fn only_adds_landmarks(points: [Point], sent: [Point], town: Town) -> Bool {
  points.filter(point => sent.has(point)) == sent and every point in points {
    sent.has(point) or any landmark in town.landmarks { landmark.at == point }
  }
}

// Returns the course as it's entered, with a point for each landmark that its route only goes past.
pub fn Course.admit(self, town: Town) -> Course {
  claim if @is_valid(town) { succeeds and result == self }
  claim if succeeds { result.is_valid(town) }
  claim if succeeds {
    only_adds_landmarks(result.route, @route, town) and result.barriers == @barriers
  }

  claim if succeeds {
    every landmark in town.landmarks { comes_near(@route, 100, landmark.at) }
  }

  // Only too many barriers can hide one that's too long, and the first of those is blamed.
  claim (fails :too_many_barriers | :barrier_too_long(_, _))
    or every barrier in @barriers { is_short_enough(barrier, town) }

  claim if fails :barrier_too_long(i, limit) {
    town.longest_barrier_cm == some(limit)
      and i < @barriers.size
      and not is_short_enough(@barriers[i], town)
      and every earlier in @barriers[..i] { is_short_enough(earlier, town) }
  }

  // A refusal is true of the route as it was sent, which is where its player will look.
  claim if fails :far_from_landmark(i) {
    @leaves_out(i, town)
      and not comes_near(@route, 100, town.landmarks[i].at)
      and every earlier in town.landmarks[..i] { comes_near(@route, 100, earlier.at) }
  }

  claim if fails :no_room_for_landmark(i) {
    @leaves_out(i, town)
      and every landmark in town.landmarks { comes_near(@route, 100, landmark.at) }
  }

  claim if fails :blocked_after(i) { i < @route.size - 1 and not @is_clear_after(i, town) }
  claim if fails :blocked_by_bending(i, landmark) {
    @is_clear_after(i, town) and @leaves_out(landmark, town)
  }

  prove every point in @route { comes_near(@route, 100, point) } by {
    nearness.comes_near_own_point(@route, 100, point)
  }

  if @barrier_fault(town) is some(fault) { fail fault }
  if @end_fault(town) is some(fault) { fail fault }

  unlisted = @unlisted_landmarks(town)
  for i in unlisted {
    if not goes_past(@route, town.landmarks[i].at) { fail Fault.far_from_landmark(i) }
  }

  route = Route.of(with_landmarks(@route, town)) else fail Fault.no_room_for_landmark(unlisted[0])

  // This is the route that's measured, and that advice keeps clear of. So it's the one that mustn't
  // be blocked, whether or not the one that was sent is.
  i = first_blocked(route, Ground(town.streets, @barriers)) else return Course { ..self, route }
  stretch = route[1..i + 1].count(point => @route.has(point))
  fail @blame(town, stretch, Segment { from: route[i], to: route[i + 1] })
}

// Says why a piece of this stretch is blocked, once the stretch has its added landmarks.
fn Course.blame(self, town: Town, stretch: Size, piece: Segment) -> Fault {
  as_sent = Segment { from: @route[stretch], to: @route[stretch + 1] }
  if not Ground(town.streets, @barriers).is_clear(as_sent) { return :blocked_after(stretch) }

  bend = [piece.to, piece.from].first_where(point => not @route.has(point))
  landmark = town.landmarks.find_where(it => some(it.at) == bend)
    else panic("a piece with no added landmark is the stretch as it was sent")
  :blocked_by_bending(after: stretch, landmark: landmark)
}

fn goes_past(route: Route, point: Point) -> Bool {
  claim result == comes_near(route, 100, point)

  for i in 1..route.size {
    if Segment { from: route[i - 1], to: route[i] }.comes_within(near_enough_cm, point) {
      return true
    }
  }

  false
}

// Puts each landmark that the route doesn't list on the first stretch that's near enough.
fn with_landmarks(route: Route, town: Town) -> List<Point> {
  claim only_adds_landmarks(result, route, town)

  unlisted = town.landmarks.map(landmark => landmark.at).filter(at => not route.has(at))
  var points: List<Point> = [route[0]]
  for i in 1..route.size {
    invariant points.filter(point => route.has(point)) == route[..i]
    invariant every point in points { route.has(point) or unlisted.has(point) }

    (from, to) = (route[i - 1], route[i])
    passed = unlisted.filter(at => Segment { from, to }.comes_within(near_enough_cm, at))

    // The sort is stable, so a tie keeps the town's order.
    for at in passed.sorted_by(at => from.toward(at).length_squared()) {
      invariant points.filter(point => route.has(point)) == route[..i]
      invariant every point in points { route.has(point) or unlisted.has(point) }

      points.push_unique(at)
    }

    points.push(to)
  }

  points
}

// Cuts the route where it first comes to each landmark. Runners have to pass the ends of these
// legs, in order, and are free in between.
pub fn Course.legs(self, town: Town) -> List<List<Point>> {
  proved require joins(@route, town.start, town.finish)
  claim are_between(result, stops_of(town, self))

  var legs = List<List<Point>>(), leg_start = 0
  for i in 1..@route.size {
    spec stops = if i < @route.size { stops_before(town, @route, i) } else { stops_of(town, self) }

    invariant are_between(legs, stops)
    invariant 0 <= leg_start < i and stops.last() == some(@route[leg_start])

    point = @route[i]
    is_checkpoint =
      town.landmarks.any(landmark => landmark.at == point) and not @route[..i].has(point)
    if is_checkpoint or i == @route.size - 1 {
      legs.push(copy @route[leg_start..i + 1])
      leg_start = i
    }
  }

  legs
}
