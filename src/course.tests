import ./samples { across_low_road, at, high_route, ladder, ladder_with_sights }

fn fault_of(route: Route, barriers: Barriers = []) -> Fault? {
  Course { route, barriers }.fault(ladder_with_sights())
}

test "a course may use all of the town's barriers, and no more" {
  expect fault_of(high_route(), List.filled(3, across_low_road(5000))) is none
  expect fault_of(high_route(), List.filled(4, across_low_road(5000))) == :too_many_barriers
}

test "a route goes from the start to the finish, by every landmark" {
  expect fault_of(copy high_route()[1..]) == :wrong_start
  expect fault_of(copy high_route()[..3]) == :wrong_finish
  expect fault_of([at(500, 500), at(20_500, 5500), at(20_500, 500)]) == :misses_landmark(1)
}

test "a route can't go through a block or its own barrier" {
  through_block = Course { route: [at(500, 500), at(10_500, 5500), at(20_500, 500)], barriers: [] }
  expect through_block.fault(ladder()) == :blocked_after(0)
  last_lane = Segment { from: at(20_000, 3000), to: at(21_000, 3000) }
  expect fault_of(high_route(), [last_lane]) == :blocked_after(2)
}

test "legs end at the first visit to each landmark, in the route's order" {
  (start, well, mill, finish) = (at(500, 500), at(500, 5500), at(20_500, 5500), at(20_500, 500))
  course = Course { route: [start, well, mill, well, start, finish], barriers: [] }
  expect course.legs(ladder_with_sights())
    == [[start, well], [well, mill], [mill, well, start, finish]]
  expect course.legs(ladder()) == [course.route]
}
