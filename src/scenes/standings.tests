// How courses are ranked.
import json
import server/scenarios { TestClient, anonymous, wait }
import ../course { Course, Route }
import ../geometry { Coordinate, Segment }
import ../main { enter, pass_a_night, post_town, sign_up, standings_of, totals, with_server }
import ../samples { at, course_closing, ladder, plaza }
import ../town { Town }

with scenarios

test "each player's best qualifying course of the week is ranked" {
  with_server(() => {
    (town, other_town) = (post_town(ladder()), post_town(ladder()))
    (ann, bo, cy, di) = (sign_up("ann"), sign_up("bo"), sign_up("cy"), sign_up("di"))
    enter(ann, town, course_closing([5000, 15_000]))
    enter(bo, town, course_closing([5000, 6000]))
    enter(cy, town, course_closing([5000]))
    enter(di, town, course_closing([]))
    enter(di, other_town, course_closing([5000]))
    expect standings_of(town).is_empty()
    pass_a_night()
    expect standings_of(town) == ["1 cy +2323", "2 bo +2323", "3 ann +3168"]

    // Ann catches up with Cy, who was there first, and Bo and Cy do worse.
    enter(ann, town, course_closing([5000]))
    enter(bo, town, course_closing([]))
    enter(cy, town, course_closing([5000, 15_000]))
    pass_a_night()
    expect standings_of(town) == ["1 cy +2323", "2 ann +2323", "3 bo +2323"]
    expect standings_of(other_town) == ["1 di +2323"]
    expect anonymous().get("/towns/nowhere/standings").status() == 404
  })
}

test "players who list the same barriers in other orders are measured alike, and ranked by entry" {
  with_server(() => {
    // The lines round either side of these barriers are exactly as long as each other.
    route: Route = [at(1000, 1000), at(1500, 2200), at(2700, 2700)]
    a = Segment { from: at(1470, 1030), to: at(2670, 2630) }
    b = Segment { from: at(1530, 2170), to: at(2070, 1830) }
    (first, second) = each(([a, b], [b, a]), ([b, a], [a, b]))
    swapped = [b, a].map(barrier => Segment { from: barrier.to, to: barrier.from })
    town = post_town(Town { ..plaza(route, []), target_cm: 2600 })
    entries: List<(TestClient, Course)> = [
      (sign_up("ann"), Course { route, barriers: first }),
      (sign_up("bo"), Course { route, barriers: second }),
      (sign_up("cy"), Course { route, barriers: swapped }),
    ]

    for (player, course) in entries {
      enter(player, town, course)
      wait(1s)
    }

    pass_a_night()
    expect standings_of(town) == ["1 ann +0", "2 bo +0", "3 cy +0"]
    measured = entries[0].0.get("{town}/courses").json_at("items.0.measurement")
    for (player, course) in entries {
      expect player.get("{town}/courses").json_at("items.0.measurement") == measured
      expect player.get("{town}/courses").json_at("items.0.course") == json.encode(course)
    }
  })
}

test "a standing has the night, length, barriers and turns of its own course" {
  with_server(() => {
    (town, ann) = (post_town(ladder()), sign_up("ann"))
    nights: List<List<Coordinate>> = [[5000, 15_000, 16_000], [5000, 6000], []]
    for closed in nights {
      enter(ann, town, course_closing(closed))
      pass_a_night()
    }

    expect anonymous().get("{town}/standings").json_at("items")
      == `[{"rank":1,"player":"ann","night":"2027-03-02","total_cm":27323,"over_cm":2323,"barriers":2,"turns":3}]`
  })
}

test "of two courses with the same length and number of barriers, the one with fewer turns wins" {
  with_server(() => {
    (west, east) = (at(1000, 1000), at(9000, 1000))
    town = post_town(Town { ..plaza([west, east], []), target_cm: 8000 })
    (ann, bo) = (sign_up("ann"), sign_up("bo"))
    in_the_way = Segment { from: at(5000, 0), to: at(5000, 980) }
    enter(ann, town, Course { route: [west, at(5000, 1100), east], barriers: [in_the_way] })
    wait(1m)
    just_clear = Segment { from: at(5000, 0), to: at(5000, 970) }
    enter(bo, town, Course { route: [west, east], barriers: [just_clear] })
    pass_a_night()

    expect totals(ann, town) == [some(8000)] and totals(bo, town) == [some(8000)]
    expect standings_of(town) == ["1 bo +0", "2 ann +0"]
    standings = anonymous().get("{town}/standings")
    expect (standings.int_at("items.0.turns"), standings.int_at("items.1.turns")) == (0, 2)
  })
}
