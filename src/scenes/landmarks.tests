// Adding the landmarks that a route goes past, and refusing a route that misses one or is blocked.
import json
import server/scenarios { kill, start }
import ../course { Course, Route }
import ../geometry { Point, Segment }
import ../main {
  advice_of, enter, pass_a_night, post_town, refusal, refusal_in_full, send, sign_up, totals,
  with_server,
}
import ../samples {
  at, bare, far_route, one_barrier_course, plaza, the_u, town_round, with_landmarks_at,
}
import ../town { Street }

with scenarios

fn post_the_u(landmarks: [Point]) -> Text { post_town(with_landmarks_at(the_u(), landmarks)) }

// The far route, with one more point on West Rd.
fn far_route_by(point: Point) -> Route { far_route()[..1] + [point] + far_route()[1..] }

test "a landmark that the route runs through is added, saved, drawn and measured" {
  with_server(() => {
    landmark = at(500, 35_000)
    (town, ann) = (post_the_u([landmark]), sign_up("ann"))
    expect enter(ann, town, bare(far_route())).route == far_route_by(landmark)
    kill()
    start([])
    expect ann.get("{town}/courses").json_at("items.0.course")
      == json.encode(bare(far_route_by(landmark)))
    expect ann.get("{town}/courses/2027-03-01/map.svg").body
      .contains(`"500,-500 500,-35000 500,-60500 20500,-60500 20500,-500"`)
    pass_a_night()
    expect totals(ann, town) == [some(87_156)] and advice_of(ann, town, 0).closed_cm == 138_126
  })
}

test "a landmark may be 100 cm from the route, and not 101" {
  with_server(() => {
    (near, far, ann) =
      (post_the_u([at(600, 35_000)]), post_the_u([at(601, 35_000)]), sign_up("ann"))
    expect enter(ann, near, bare(far_route())).route == far_route_by(at(600, 35_000))
    expect refusal(send(ann, far, bare(far_route()))) == "422 missed_landmark route"
    pass_a_night()
    expect totals(ann, near) == [some(87_153)] and totals(ann, far).is_empty()
  })
}

test "a landmark may be 100 cm from a slanted stretch, or past its end" {
  with_server(() => {
    (ann, from, to) = (sign_up("ann"), at(1000, 1000), at(7000, 9000))
    for landmark in [at(4081, 4941), at(7063, 9084)] {
      town = post_town(plaza([from, to], [landmark]))
      expect refusal(send(ann, town, bare([from, to]))) == "422 missed_landmark route"
    }

    for (landmark, cm) in [(at(4080, 4940), 10_001), (at(7060, 9080), 10_200)] {
      town = post_town(plaza([from, to], [landmark]))
      expect enter(ann, town, bare([from, to])).route == [from, landmark, to]
      pass_a_night()
      expect totals(ann, town) == [some(cm)]
    }
  })
}

test "landmarks are added in the route's order, and then in the town's" {
  with_server(() => {
    (east, high, low, tied) =
      (at(20_500, 35_000), at(450, 45_000), at(550, 15_000), at(450, 15_000))
    (four, two) = (post_the_u([east, high, low, high]), post_the_u([low, tied]))
    (ann, far) = (sign_up("ann"), far_route())
    expect enter(ann, four, bare(far)).route == [far[0], low, high, far[1], far[2], east, far[3]]
    expect enter(ann, two, bare(far)).route == [far[0], low, tied, far[1], far[2], far[3]]
    pass_a_night()
    expect totals(ann, four) == [some(107_198)] and totals(ann, two) == [some(47_288)]
  })
}

test "a landmark goes on the first stretch that's near enough, unless it's listed" {
  with_server(() => {
    (out, turn, back, landmark) = (at(1000, 1000), at(9000, 1000), at(1000, 1100), at(5000, 1060))
    (town, ann, bo) =
      (post_town(plaza([out, back], [landmark, turn])), sign_up("ann"), sign_up("bo"))
    expect enter(ann, town, bare([out, turn, back])).route == [out, landmark, turn, back]
    expect enter(bo, town, bare([out, turn, landmark, back])).route == [out, turn, landmark, back]
    pass_a_night()
    expect totals(ann, town) == [some(16_001)] and totals(bo, town) == [some(16_000)]
  })
}

test "a landmark isn't added as a 201st point, and the earlier course stays" {
  with_server(() => {
    landmark = at(500, 35_000)
    (town, ann, repeats) = (post_the_u([landmark]), sign_up("ann"), List.filled(195, at(500, 500)))
    entered = enter(ann, town, bare(repeats + far_route())).route
    expect entered.size == 200 and entered == repeats + far_route_by(landmark)

    expect refusal_in_full(send(ann, town, bare([at(500, 500)] + repeats + far_route())))
      == "422 missed_landmark route: adding the town's landmarks[0], and any others that it doesn't list, would make more than 200 points"
    pass_a_night()
    expect ann.get("{town}/courses").json_at("items.0.course") == json.encode(bare(entered))
    expect totals(ann, town) == [some(87_156)]
  })
}

fn blocked_by_bending_to(landmark: Size) -> Text {
  "422 blocked route[0]: bending to the town's landmarks[{landmark}] blocks the way to the next point, so list that landmark, with points that lead the route to and from it"
}

test "a stretch that bends into a curb is refused with its landmark, and can be led there" {
  with_server(() => {
    (ann, west, east) = (sign_up("ann"), at(500, 500), at(19_500, 1500))
    streets: List<Street> = [
      Street { name: "Low", west: 0, south: 0, east: 11_000, north: 1000 },
      Street { name: "Step", west: 9000, south: 0, east: 11_000, north: 2000 },
      Street { name: "High", west: 9000, south: 1000, east: 20_000, north: 2000 },
    ]

    landmarks = [at(18_000, 1420), at(15_000, 1200)]
    town = post_town(town_round([west, east], streets, landmarks))
    backward = post_town(town_round([east, west], streets, landmarks))
    expect refusal_in_full(send(ann, town, bare([west, east]))) == blocked_by_bending_to(1)
    expect refusal_in_full(send(ann, backward, bare([east, west]))) == blocked_by_bending_to(1)

    enter(ann, town, bare([west, at(10_000, 1000), landmarks[1], east]))
    pass_a_night()
    expect totals(ann, town) == [some(19_027)]
  })
}

test "a landmark that's added across a barrier is named, and can be listed on the way back" {
  with_server(() => {
    route: Route = [at(1000, 1000), at(9000, 1000), at(9000, 1080), at(1000, 1080)]
    landmark = at(5000, 1080)
    (town, ann) = (post_town(plaza(route, [landmark])), sign_up("ann"))
    course = Course { route, barriers: [Segment { from: at(4000, 1040), to: at(6000, 1040) }] }
    expect refusal_in_full(send(ann, town, course)) == blocked_by_bending_to(0)

    listed = Course { ..course, route: route[..3] + [landmark] + route[3..] }
    enter(ann, town, listed)
    pass_a_night()
    expect totals(ann, town) == [some(8000)]
  })
}

test "the first landmark at a spot is named, unless the stretch is blocked as it was sent" {
  with_server(() => {
    (town, ann) = (post_the_u([at(500, 15_000), at(600, 35_000), at(600, 35_000)]), sign_up("ann"))
    beside = Segment { from: at(600, 35_000), to: at(900, 35_000) }
    across = Segment { from: at(0, 25_000), to: at(1000, 25_000) }
    expect refusal_in_full(send(ann, town, Course { route: far_route(), barriers: [beside] }))
      == blocked_by_bending_to(1)
    expect refusal_in_full(send(ann, town, Course { route: far_route(), barriers: [across] }))
      == "422 blocked route[0]: the way to the next point is within 30 cm of a curb or a barrier"
  })
}

test "a route that misses a landmark is told how near it has to come" {
  with_server(() => {
    expect refusal_in_full(send(sign_up("ann"), post_the_u([at(601, 35_000)]), bare(far_route())))
      == "422 missed_landmark route: it has to come within 100 cm of the town's landmarks[0]"
  })
}

test "refusals keep their order, and count the points as they were sent" {
  with_server(() => {
    (near, far, ann) =
      (post_the_u([at(500, 35_000)]), post_the_u([at(601, 35_000)]), sign_up("ann"))
    across_east_rd = Segment { from: at(20_000, 25_000), to: at(21_000, 25_000) }
    blocked = Course { route: far_route(), barriers: [across_east_rd] }
    expect refusal(send(ann, near, blocked)) == "422 blocked route[2]"
    expect refusal(send(ann, far, blocked)) == "422 missed_landmark route"

    town = each(near, far)
    expect refusal(send(ann, town, Course { ..blocked, barriers: List.filled(7, across_east_rd) }))
      == "422 too_many_barriers barriers"
    expect refusal(send(ann, town, Course { ..blocked, barriers: one_barrier_course().barriers }))
      == "422 barrier_too_long barriers[0]"
    expect refusal(send(ann, town, bare([at(500, 501)] + far_route()))) == "422 wrong_start route"
    expect refusal(send(ann, town, bare(far_route() + [at(20_500, 501)])))
      == "422 wrong_finish route"
  })
}
