import ./samples { across_low_road, at, high_route, ladder, ladder_with_sights }

fn fault_of(route: Route, barriers: Barriers = []) -> Fault? {
  Course { route, barriers }.fault(ladder_with_sights())
}

test "a course may use all of the town's barriers, and no more" {
  expect fault_of(high_route(), List.filled(3, across_low_road(5000))) is none
  expect fault_of(high_route(), List.filled(4, across_low_road(5000))) == :too_many_barriers
}

fn fault_with_limit(limit: BarrierLength?, barriers: Barriers) -> Fault? {
  Course { route: high_route(), barriers }.fault(Town { ..ladder(), longest_barrier_cm: limit })
}

test "a barrier may be exactly as long as the limit, at any angle and off the street" {
  (middle, end) = (at(50_000, 50_000), at(each(48_500, 51_500), each(48_000, 52_000)))
  barriers: Barriers = [across_low_road(5000), Segment { from: middle, to: end }]
  expect fault_with_limit(2500, barriers) is none
  expect fault_with_limit(2499, barriers) == :barrier_too_long(1, 2499)
  expect fault_with_limit(999, barriers) == :barrier_too_long(0, 999)
}

test "a barrier that's five nanometers too long is refused, unless the town has no limit" {
  barrier = Segment { from: at(0, 50_000), to: at(1_000_000, 50_001) }
  expect fault_with_limit(1_000_000, [barrier]) == :barrier_too_long(0, 1_000_000)
  expect fault_with_limit(each(1_000_001, 1_500_000), [barrier]) is none
  expect fault_with_limit(none, [barrier]) is none
}

test "a route goes from the start to the finish, by every landmark" {
  expect fault_of(copy high_route()[1..]) == :wrong_start
  expect fault_of(copy high_route()[..3]) == :wrong_finish
  expect fault_of([at(500, 500), at(20_500, 5500), at(20_500, 500)]) == :misses_landmark(1)
}

test "a route can't go through a block or its own barrier" {
  through_block = Course { route: [at(500, 500), at(10_500, 5500), at(20_500, 500)], barriers: [] }
  expect through_block.fault(ladder()) == :blocked_after(0)
  last_lane = Segment { from: at(20_000, 3000), to: at(21_000, 3000) }
  expect fault_of(high_route(), [last_lane]) == :blocked_after(2)
}

test "legs end at the first visit to each landmark, in the route's order" {
  (start, well, mill, finish) = (at(500, 500), at(500, 5500), at(20_500, 5500), at(20_500, 500))
  course = Course { route: [start, well, mill, well, start, finish], barriers: [] }
  expect course.legs(ladder_with_sights())
    == [[start, well], [well, mill], [mill, well, start, finish]]
  expect course.legs(ladder()) == [course.route]
}
