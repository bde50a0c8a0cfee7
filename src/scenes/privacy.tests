// Nobody else can see or change a player's course.
import json
import server/access_test { Customer }
import server/request_search
import server/scenarios { TestClient, anonymous }
import server/two_worlds
import ../geometry { Coordinate }
import ../main { enter, listed_town, log_in, pass_a_night, post_town, send, sign_up, with_server }
import ../samples { course_closing, ladder }

with scenarios

test "two players in one town each see their own course, map and measurement" {
  with_server(() => {
    town = post_town(ladder())
    players: List<(TestClient, Coordinate)> = [(sign_up("ann"), 5000), (sign_up("bo"), 15_000)]
    for (player, x) in players { enter(player, town, course_closing([x])) }
    pass_a_night()
    for (player, x) in players {
      (mine, map) = (player.get("{town}/courses"), player.get("{town}/courses/2027-03-01/map.svg"))
      expect mine.int_at("items.size") == 1
        and mine.json_at("items.0.course") == json.encode(course_closing([x]))
      expect mine.int_at("items.0.measurement.line.sections.0.to.x")
        == if x == 5000 { 970 } else { 10_030 }
      for (_, drawn) in players {
        expect map.body.contains("{drawn},0 {drawn},-1000") == (drawn == x)
      }
    }
  })
}

test "nobody else can tell that Ann has entered a course" {
  two_worlds.run(with_server, worlds => {
    (town, ann, bo) = (post_town(ladder()), sign_up("ann"), sign_up("bo"))
    _ = worlds.secretly(
      owner: ann,
      outsiders: [bo, anonymous()],
      () => send(ann, town, course_closing([5000])),
    )
  })
}

test "nobody else can tell that Ann's course was measured, if it fell short" {
  set_time_limit(5m)
  two_worlds.run(with_server, worlds => {
    (town, ann, bo) = (post_town(ladder()), sign_up("ann"), sign_up("bo"))
    enter(bo, town, course_closing([5000]))
    _ = worlds.secretly(
      owner: ann,
      outsiders: [bo, log_in("measurer"), anonymous()],
      () => send(ann, town, course_closing([])),
    )
    pass_a_night()
  })
}

test "nobody else can tell which of two courses with the same score is Ann's" {
  set_time_limit(5m)
  two_worlds.run(with_server, worlds => {
    (town, ann, bo) = (post_town(ladder()), sign_up("ann"), sign_up("bo"))
    _ = worlds.secretly_either(
      owner: ann,
      outsiders: [bo, log_in("measurer"), anonymous()],
      () => send(ann, town, course_closing([5000])),
      () => send(ann, town, course_closing([15_000])),
    )
    pass_a_night()
  })
}

// The players share one town, as real ones do, so a route that mixed them up would have the chance.
fn with_a_town(scenario: fn()) {
  with_server(() => {
    _ = post_town(ladder())
    scenario()
  })
}

// Creates one player. The next two tests find each route by themselves.
//
// A course has no text, so a leak is recognized by its numbers. Each name's barrier is elsewhere.
fn set_up_customer(name: Str) -> Customer {
  (player, spare) = (sign_up(name), log_in(name))
  town = listed_town(player, 0)
  night = send(player, town, course_closing([1000 * name.size])).text_at("night")
  _ = player.get("{town}/courses/{night}/map.svg")
  Customer {
    people: [player],
    staff: [log_in("measurer")],
    staff_only: ["POST /towns"],
    leavers: [(spare, spare.new_request("POST", "/logout", ""))],
  }
}

test "each route keeps players apart" {
  set_time_limit(5m)
  access_test.run(with_a_town, set_up_customer, [
    // Towns and their standings are public.
    :shared("GET /towns"),
    :shared("GET /towns/:town_id"),
    :shared("GET /towns/:town_id/standings"),
    :shared("GET /towns/:town_id/map.svg"),
    :outlives_removal("GET /towns/:town_id"),
    :outlives_removal("GET /towns/:town_id/map.svg"),
    :outlives_removal("GET /towns/:town_id/standings"),
    :shared_input("/towns/:town_id/*", "town_id"),
  ])
}

test "no sequence of requests breaks a rule" (seed: request_search.Seed) {
  request_search.run(with_a_town, seed, set_up_customer)
}
