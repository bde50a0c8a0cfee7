// Entering a course, and replacing it before midnight.
import json
import server/scenarios { day, move_clock, stored_rows }
import ../course { Course }
import ../geometry { Coordinate, Segment }
import ../main { enter, log_in, post_town, refusal, refusal_in_full, send, sign_up, with_server }
import ../samples { at, bare, course_closing, ladder, ladder_with_sights, the_u }

with scenarios

test "a later course replaces tonight's, and only its player sees it" {
  with_server(() => {
    (town, ann) = (post_town(ladder()), sign_up("ann"))
    enter(ann, town, course_closing([]))
    entered = send(ann, town, course_closing([5000]))
    expect entered.text_at("night") == "2027-03-01"
    expect entered.text_at("due_at") == "2027-03-02T00:00:00.000Z"

    mine = ann.get("{town}/courses")
    expect mine.int_at("items.size") == 1
      and mine.json_at("items.0.course") == json.encode(course_closing([5000]))
    for other in [sign_up("bo"), log_in("measurer")] {
      expect other.get("{town}/courses").int_at("items.size") == 0
    }
  })
}

test "a course that's sent again and again is stored once" {
  with_server(() => {
    (town, ann) = (post_town(ladder()), sign_up("ann"))
    enter(ann, town, course_closing([]))
    rows = stored_rows().size
    for i in 0..20 {
      retrying = ann.with_header("idempotency-key", "attempt-number-{i}")
      enter(retrying, town, course_closing([]))
    }

    expect stored_rows().size == rows
  })
}

type Step = enter(Coordinate) | enter_nothing | look | log_in_and_out | post_a_town
type Steps = List<Step> where it.size <= 8

test "once a player has entered, nothing that they do that day takes more rows" (steps: Steps) {
  set_time_limit(5m)
  with_server(() => {
    (town, player) = (post_town(ladder()), sign_up("ann"))
    enter(player, town, course_closing([]))
    rows = stored_rows().size
    for i, step in steps {
      key = "attempt-number-{i}"
      ann = player.with_header("idempotency-key", key)
      _ = match step {
        :enter(x) => send(ann, town, course_closing([x]))
        :enter_nothing => ann.put("{town}/course", "")
        :look => ann.get("{town}/courses")
        :log_in_and_out => log_in("ann").with_header("idempotency-key", key).post("/logout", "")
        :post_a_town => ann.post("/towns", json.encode(ladder()))
      }
    }

    expect stored_rows().size == rows
  })
}

test "a course with a fault is refused, and tonight's stands" {
  with_server(() => {
    (town, ann) = (post_town(ladder_with_sights()), sign_up("ann"))
    enter(ann, town, course_closing([]))
    (a, b, c, d) = (at(500, 500), at(500, 5500), at(20_500, 5500), at(20_500, 500))
    faults: List<(Course, Text)> = [
      (bare([b, c, d]), "422 wrong_start route: it has to begin at the start"),
      (bare([a, b, c]), "422 wrong_finish route: it has to end at the finish"),
      (
        bare([a, d]),
        "422 missed_landmark route: it has to come within 100 cm of the town's landmarks[0]",
      ),
      (
        bare([a, b, d, c, d]),
        "422 blocked route[1]: the way to the next point is within 30 cm of a curb or a barrier",
      ),
      (
        course_closing([2000, 3000, 4000, 5000]),
        "422 too_many_barriers barriers: the town doesn't allow so many",
      ),
    ]

    for (course, expected) in faults { expect refusal_in_full(send(ann, town, course)) == expected }
    expect send(ann, "/towns/nowhere", course_closing([])).status() == 404
    expect ann.get("{town}/courses").json_at("items.0.course") == json.encode(course_closing([]))
  })
}

test "a town takes courses until its seventh midnight" {
  with_server(() => {
    (town, ann) = (post_town(ladder()), sign_up("ann"))
    move_clock(day * 6 + 14h + 59m)
    expect send(ann, town, course_closing([])).text_at("night") == "2027-03-07"
    move_clock(1m)
    late = send(ann, town, course_closing([]))
    expect late.status() == 409 and late.text_at("error") == "closed"
  })
}

// A `Course` can't hold too few or too many of these, so this writes its JSON.
fn course_json(points: Size, barriers: Size) -> Text {
  json.object()
    .put("route", List.filled(points, at(500, 500)))
    .put("barriers", List.filled(barriers, Segment { from: at(0, 0), to: at(0, 0) }))
    .finish()
}

test "a route of 1 point or 201 is a bad request, and so are 41 barriers" {
  with_server(() => {
    (town, ann) = (post_town(the_u()), sign_up("ann"))
    courses: List<(Text, Text)> = [
      (course_json(points: 1, barriers: 0), "400 bad_request route"),
      (course_json(points: 201, barriers: 0), "400 bad_request route"),
      (course_json(points: 2, barriers: 41), "400 bad_request barriers"),
      (course_json(points: 2, barriers: 40), "422 too_many_barriers barriers"),
    ]

    for (body, expected) in courses { expect refusal(ann.put("{town}/course", body)) == expected }
  })
}
