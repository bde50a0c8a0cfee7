// A town's limits on barriers.
import server/scenarios
import ../course { Course }
import ../geometry { Segment }
import ../main {
  enter, pass_a_night, post_town, refusal, refusal_in_full, send, sign_up, totals, with_server,
}
import ../samples { at, example_course, example_town, far_route, one_barrier_course, the_u }
import ../town { BarrierLength, Town }

with scenarios

fn example_with_limit(cm: BarrierLength) -> Town {
  Town { ..example_town(), longest_barrier_cm: cm }
}

test "a course is refused at its first barrier that's too long, and told the limit" {
  with_server(() => {
    (ann, course) = (sign_up("ann"), example_course())
    towns = [1800, 1799, 1199].map(cm => post_town(example_with_limit(cm)))
    enter(ann, towns[0], course)
    expect refusal_in_full(send(ann, towns[1], course))
      == "422 barrier_too_long barriers[1]: the town allows barriers of up to 1799 cm"
    expect refusal(send(ann, towns[2], course)) == "422 barrier_too_long barriers[0]"
  })
}

test "a barrier's length is checked after their number, and before the route" {
  with_server(() => {
    (ann, town, course) = (sign_up("ann"), example_with_limit(1199), example_course())
    expect refusal(send(ann, post_town(Town { ..town, max_barriers: 1 }), course))
      == "422 too_many_barriers barriers"
    expect refusal(send(ann, post_town(town), Course { ..course, route: copy course.route[1..] }))
      == "422 barrier_too_long barriers[0]"
  })
}

test "a limit of 0 only allows a barrier that's a point" {
  with_server(() => {
    (ann, town) = (sign_up("ann"), post_town(example_with_limit(0)))
    courses = [at(100, 100), at(101, 100)].map(to => {
      Course { ..example_course(), barriers: [Segment { from: at(100, 100), to }] }
    })

    enter(ann, town, courses[0])
    expect refusal(send(ann, town, courses[1])) == "422 barrier_too_long barriers[0]"
  })
}

test "a barrier that's a hair too long is refused, and the earlier course is measured" {
  with_server(() => {
    (town, ann, bo) = (post_town(example_town()), sign_up("ann"), sign_up("bo"))
    course = example_course()
    enter(ann, town, course)
    with_one_more = [at(1500, 2000), at(2500, 1)].map(to => {
      Course { ..course, barriers: course.barriers + [Segment { from: at(0, 0), to }] }
    })

    enter(bo, town, with_one_more[0])
    expect refusal(send(bo, town, with_one_more[1])) == "422 barrier_too_long barriers[2]"
    pass_a_night()
    for player in [ann, bo] { expect totals(player, town) == [some(139_184)] }
    expect bo.get("{town}/courses").int_at("items.0.course.barriers.2.to.x") == 1500
  })
}

test "it takes five barriers to close five streets" {
  with_server(() => {
    (town, ann) = (post_town(the_u()), sign_up("ann"))
    expect refusal(send(ann, town, one_barrier_course())) == "422 barrier_too_long barriers[0]"
    barriers = [10_000, 20_000, 30_000, 40_000, 50_000].map(y => {
      Segment { from: at(10_000, y), to: at(10_000, y + 1000) }
    })

    enter(ann, town, Course { route: far_route(), barriers })
    pass_a_night()
    expect totals(ann, town) == [some(138_123)]
    expect ann.get("{town}/courses").json_at("items.0.measurement.qualifies") == "true"
  })
}

test "the barrier that's blamed is the first that's listed, and not the first on the map" {
  with_server(() => {
    barriers = [15_000, 5000].map(x => Segment { from: at(x, 10_000), to: at(x, 13_000) })
    reply = send(sign_up("ann"), post_town(the_u()), Course { route: far_route(), barriers })
    expect refusal(reply) == "422 barrier_too_long barriers[0]"
  })
}
