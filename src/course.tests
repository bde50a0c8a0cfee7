import random
import ./model
import ./samples { across_low_road, at, high_route, ladder, ladder_with_sights, plaza, town_round }
import ./town { Street }

// None of the courses that this is given gains a landmark, so each is valid unless it has a fault.
fn fault_in(town: Town, course: Course) -> Fault? {
  entered = course.admit(town) catch fault {
    expect not course.is_valid(town)
    return fault
  }

  expect entered == course and course.is_valid(town)
  none
}

fn fault_of(route: Route, barriers: Barriers = []) -> Fault? {
  fault_in(ladder_with_sights(), Course { route, barriers })
}

test "a course may use all of the town's barriers, and no more" {
  expect fault_of(high_route(), List.filled(3, across_low_road(5000))) is none
  expect fault_of(high_route(), List.filled(4, across_low_road(5000))) == :too_many_barriers
}

fn fault_with_limit(limit: BarrierLength?, barriers: Barriers) -> Fault? {
  fault_in(Town { ..ladder(), longest_barrier_cm: limit }, Course { route: high_route(), barriers })
}

test "a barrier may be exactly as long as the limit, at any angle and off the street" {
  (middle, end) = (at(50_000, 50_000), at(each(48_500, 51_500), each(48_000, 52_000)))
  barriers: Barriers = [across_low_road(5000), Segment { from: middle, to: end }]
  expect fault_with_limit(2500, barriers) is none
  expect fault_with_limit(2499, barriers) == :barrier_too_long(1, 2499)
  expect fault_with_limit(999, barriers) == :barrier_too_long(0, 999)
}

test "a barrier that's five nanometers too long is refused, unless the town has no limit" {
  barrier = Segment { from: at(0, 50_000), to: at(1_000_000, 50_001) }
  expect fault_with_limit(1_000_000, [barrier]) == :barrier_too_long(0, 1_000_000)
  expect fault_with_limit(each(1_000_001, 1_500_000), [barrier]) is none
  expect fault_with_limit(none, [barrier]) is none
}

test "a route goes from the start to the finish, by every landmark" {
  expect fault_of(copy high_route()[1..]) == :wrong_start
  expect fault_of(copy high_route()[..3]) == :wrong_finish
  expect fault_of([at(500, 500), at(20_500, 5500), at(20_500, 500)]) == :far_from_landmark(1)
}

test "a course that only goes past a landmark isn't valid until that's added" {
  route: Route = [at(1000, 1000), at(9000, 1000)]
  (town, course) = (plaza(route, [at(5000, 1000)]), Course { route, barriers: [] })
  expect not course.is_valid(town) and course.admit(town).is_valid(town)
}

test "a route can't go through a block or its own barrier" {
  through_block = Course { route: [at(500, 500), at(10_500, 5500), at(20_500, 500)], barriers: [] }
  expect fault_in(ladder(), through_block) == :blocked_after(0)
  last_lane = Segment { from: at(20_000, 3000), to: at(21_000, 3000) }
  expect fault_of(high_route(), [last_lane]) == :blocked_after(2)
}

test "legs end at the first visit to each landmark, in the route's order" {
  (start, well, mill, finish) = (at(500, 500), at(500, 5500), at(20_500, 5500), at(20_500, 500))
  course = Course { route: [start, well, mill, well, start, finish], barriers: [] }
  expect course.legs(ladder_with_sights())
    == [[start, well], [well, mill], [mill, well, start, finish]]
  expect course.legs(ladder()) == [course.route]
}

fn admit_in_plaza(route: Route, landmarks: [Point], barriers: Barriers = []) -> Route {
  Course { route, barriers }.admit(plaza(route, landmarks)).route
}

test "landmarks on one stretch go by their distance from its first point, and not along it" {
  (from, to) = (at(1000, 1000), at(9000, 1000))
  (aside, ahead, behind) = (at(1010, 1090), at(1050, 1000), at(930, 1000))
  expect admit_in_plaza([from, to], [aside, behind, ahead]) == [from, ahead, behind, aside, to]
}

test "landmarks that tie keep the town's order, and one spot adds one point" {
  (from, to, left, right) = (at(1000, 1000), at(9000, 1000), at(5000, 1050), at(5000, 950))
  expect admit_in_plaza([from, to], [left, right, left]) == [from, left, right, to]
  expect admit_in_plaza([from, to], [right, left, right]) == [from, right, left, to]
}

test "a stretch is as it was sent, and doesn't bend toward one landmark to reach another" {
  route: Route = [at(1000, 1000), at(9000, 1000)]
  expect admit_in_plaza(route, [at(5000, 1100), at(5100, 1150)]) fails :far_from_landmark(1)
}

test "a landmark by a repeated point goes between the repeats" {
  (here, landmark) = (at(1000, 1000), at(1060, 1080))
  expect admit_in_plaza([here, here, here], [landmark]) == [here, landmark, here, here]
}

test "a landmark that's too far is named before one that there's no room for" {
  (from, to, near, far) = (at(1000, 1000), at(9000, 1000), at(5000, 1000), at(5000, 5000))
  route: Route = List.filled(each(198, 199), from) + [to]
  expect admit_in_plaza(route, [to, near, far, at(6000, 6000)]) fails :far_from_landmark(2)
  expect admit_in_plaza(route, [to, near, at(4000, 1000)]) fails :no_room_for_landmark(1)
}

test "a landmark that's walled in by barriers is refused, though the route goes past it" {
  route: Route = [at(1000, 500), at(1000, 1000), at(9000, 1000)]
  corners = [at(4950, 1050), at(5050, 1050), at(5050, 1150), at(4950, 1150)]
  walls: Barriers = List.filled_by(4, i => Segment { from: corners[i], to: corners[(i + 1) % 4] })
  expect admit_in_plaza(route, [], walls) == route
  expect admit_in_plaza(route, [at(1000, 700), at(5000, 1100)], walls) fails :blocked_by_bending(
    1,
    1,
  )
}

test "a stretch that's blocked as it was sent may be clear by way of its landmark" {
  (from, to, landmark) = (at(1000, 1000), at(9000, 1000), at(5000, 1100))
  barriers: Barriers = [Segment { from: at(5000, 0), to: at(5000, 1000) }]
  expect admit_in_plaza([from, to], [], barriers) fails :blocked_after(0)
  expect admit_in_plaza([from, to], [landmark], barriers) == [from, landmark, to]
}

test "a piece between two added landmarks is blamed on the one that it leads to" {
  (west, east, landmarks) = (at(1000, 1000), at(9000, 1000), [at(6000, 1100), at(4000, 1100)])
  barriers: Barriers = [Segment { from: at(5000, 1100), to: at(5000, 2000) }]
  expect admit_in_plaza([west, east], landmarks, barriers) fails :blocked_by_bending(0, 0)
  expect admit_in_plaza([east, west], landmarks, barriers) fails :blocked_by_bending(0, 1)
}

test "a piece that ends at a listed landmark is blamed on the added one that it leaves" {
  (west, east, added) = (at(1000, 1000), at(9000, 1000), at(4000, 1100))
  barriers: Barriers = [Segment { from: at(5000, 1100), to: at(5000, 2000) }]
  expect admit_in_plaza([west, east], [east, added], barriers) fails :blocked_by_bending(0, 1)
}

type Verdict = entered(List<Point>) | refused(Fault)

fn verdict_on(course: Course, town: Town) -> Verdict {
  entered = course.admit(town) catch fault { return :refused(fault) }
  expect entered.barriers == course.barriers
  :entered(entered.route)
}

fn model_verdict(route: Route, landmarks: [Point], is_clear: fn(Segment) -> Bool) -> Verdict {
  if landmarks.find_where(at => model.stretch_near(at, route) is none) is some(far) {
    return :refused(:far_from_landmark(far))
  }

  places = model.route_by(landmarks, route)
  if places.size > 200 and landmarks.find_where(at => not route.has(at)) is some(unlisted) {
    return :refused(:no_room_for_landmark(unlisted))
  }

  for i in 1..places.size {
    ((stretch, from), (next_stretch, to)) = (places[i - 1], places[i])
    if is_clear(Segment { from, to }) { continue }
    if not is_clear(Segment { from: route[stretch], to: route[stretch + 1] }) {
      return :refused(:blocked_after(stretch))
    }

    // Each of the player's own points begins a new stretch.
    named = landmarks.find(if next_stretch == stretch { to } else { from }) else panic("it bends")
    return :refused(:blocked_by_bending(stretch, named))
  }

  :entered(places.map(place => place.1))
}

test "a course is entered or refused as the model says, among blocks and barriers" (seed: u32) {
  set_time_limit(120s)
  var rng = random.new(seed)
  world = model.random_world_or_grid(edit rng, one_in: 2)
  walk = world.random_walk(edit rng) else return
  (fences, free) = (world.fences(), world.free_points())
  for _ in 0..20 {
    var route =
      List.filled(if rng.below(4) == 0 { 200 - walk.size - rng.below(4) } else { 0 }, walk[0])
    route.extend(walk)
    if rng.below(4) == 0 { route[rng.below(route.size)] = free[rng.below(free.size)] }
    landmarks = List.filled_by(rng.below(6), _ => free[rng.below(free.size)])
    town = town_round(route, world.streets, landmarks)
    expect verdict_on(Course { route, barriers: world.barriers }, town)
      == model_verdict(route, landmarks, stretch => world.allows(fences, stretch))
  }
}

test "landmarks about 100 cm from a route of any size are added as the model says" (seed: u32) {
  var rng = random.new(seed)
  whole_map = Street { name: "Field", west: 0, south: 0, east: 1_000_000, north: 1_000_000 }
  for width in [1, 10, 300, 10_000, 999_000] {
    route =
      List.filled_by(2 + rng.below(5), _ => at(500 + rng.below(width), 500 + rng.below(width)))
    landmarks = List.filled_by(rng.below(13), _ => {
      (i, part, angle) = (rng.below(route.size - 1), rng.below(5), rng.float() * 7.0)
      (from, to) = (route[i], route[i + 1])
      (x, y) = (100.0 * angle.cos(), 100.0 * angle.sin())
      at(
        from.x + (to.x - from.x) * part / 4 + x.round().to_int_clamped(-100, 100),
        from.y + (to.y - from.y) * part / 4 + y.round().to_int_clamped(-100, 100),
      )
    })

    // Without the ones that are too far, the rest show their order.
    for listed in [landmarks, landmarks.filter(at => model.stretch_near(at, route) is not none)] {
      town = town_round(route, [whole_map], listed)
      expect verdict_on(Course { route, barriers: [] }, town)
        == model_verdict(route, listed, _ => true)
    }
  }
}
