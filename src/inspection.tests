// The search never gives these lines, so nothing else would notice if a flaw were overlooked.
import ./samples { at, high_route, ladder }
import ./tape { Tape }

const start = at(500, 500)
const well = at(500, 5500)
const mill = at(20_500, 5500)
const finish = at(20_500, 500)

fn flaw_on(line: [Point], legs: [List<Point>]) -> Flaw? {
  flaw_in(Tape.along(line).sections, legs, Ground(ladder().streets, []))
}

test "a line has to go from the start to the finish, by each stop in order" {
  legs: List<List<Point>> = [[start, well], [well, mill], [mill, finish]]
  expect flaw_on([start, well, mill, finish], legs) is none
  expect flaw_on([], legs) == :misses_a_stop
  expect flaw_on([start, well, mill], legs) == :misses_a_stop
  expect flaw_on([start, finish], legs) == :misses_a_stop
  expect flaw_on([start, finish, mill, well, start, finish], legs) is not none
  expect flaw_on([well, mill, finish], legs) == :broken
  expect flaw_on([start, well, mill, finish, start], legs) == :runs_past_the_finish
}

test "a line can't jump a barrier between two sections" {
  ground = Ground(ladder().streets, [Segment { from: at(5000, 0), to: at(5000, 1000) }])
  sections =
    Tape.along([start, at(4970, 500)]).sections + Tape.along([at(5030, 500), finish]).sections
  expect flaw_in(sections, [high_route()], ground) == :broken
}

test "a line can't be longer than the player's own route" {
  taut_by_high_road = [start, at(970, 5030), at(20_030, 5030), finish]
  expect flaw_on(taut_by_high_road, [[start, finish]]) == :not_shortest
}

test "a line can't have slack, though it's only a hundredth of a millimeter" {
  expect flaw_on([start, finish], [high_route()]) is none
  expect flaw_on([start, at(10_500, 503), finish], [high_route()]) == :not_shortest
}

test "a line isn't beaten by rounding, or by a way that's blocked" {
  // Each of the route's stretches is rounded down by itself.
  route = List.filled_by(100, i => at(500 + i, 500 + i))
  expect length.of_line(route) < length.of_line([route[0], route[99]])
  expect flaw_on([route[0], route[99]], [route]) is none
  expect flaw_on([start, at(970, 5030), mill], [[start, mill]]) is none
}
