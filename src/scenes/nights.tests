// Each night's one measurement, and the advice that comes with it.
import json
import tasks
import server/scenarios { day, kill, move_clock, start, wait }
import ../advice { Advice }
import ../course { Course }
import ../main {
  advice_of, enter, measurement_of, pass_a_night, post_town, send, sign_up, standings_of, totals,
  with_server,
}
import ../samples { bare, course_closing, far_route, ladder, the_u }
import ../town { Street, Town }

with scenarios

test "the day's last course is measured at midnight, and not before" {
  with_server(() => {
    (town, ann) = (post_town(ladder()), sign_up("ann"))
    enter(ann, town, course_closing([]))
    enter(ann, town, course_closing([5000]))
    move_clock(14h + 59m)
    wait(50s)
    expect totals(ann, town) == [none]
    wait(15s)
    expect totals(ann, town) == [some(27_323)]

    mine = ann.get("{town}/courses")
    expect mine.int_at("items.0.measurement.line.sections.3.cm") == 9542
    expect mine.int_at("items.0.measurement.route_cm") == 28_168
    expect mine.text_at("items.0.measurement.shortcuts.0.streets.1") == "Mid Lane"

    enter(ann, town, course_closing([5000, 15_000]))
    wait(1m)
    expect totals(ann, town) == [some(27_323), none]
    pass_a_night()
    pass_a_night()
    expect totals(ann, town) == [some(27_323), some(28_168)]
  })
}

test "a course is measured though the server was down until after the week" {
  with_server(() => {
    (town, ann) = (post_town(ladder()), sign_up("ann"))
    enter(ann, town, course_closing([]))
    kill()
    move_clock(day * 9)
    start([])
    wait(5s)
    expect totals(ann, town) == [some(20_000)]
  })
}

test "setting the clock back doesn't give a second measurement" {
  with_server(() => {
    (town, ann) = (post_town(ladder()), sign_up("ann"))
    enter(ann, town, course_closing([]))
    pass_a_night()
    move_clock(-24h)
    again = send(ann, town, course_closing([5000]))
    expect again.status() == 409 and again.text_at("error") == "sealed"
  })
}

test "courses that race each other and midnight get one true measurement a night" {
  set_time_limit(5m)
  with_server(() => {
    (town, ann) = (post_town(ladder()), sign_up("ann"))
    courses = [course_closing([]), course_closing([5000]), course_closing([5000, 15_000])]
    simulate(only: [], () => {
      _ = tasks.map_index(4, i => {
        if i == 3 { move_clock(day) } else { _ = enter(ann, town, courses[i]) }
      })
    })

    pass_a_night()
    (mine, measured) = (ann.get("{town}/courses"), totals(ann, town))
    expect 1 <= measured.size <= 2
    for i, total in measured {
      saved = mine.json_at("items.{i}.course")
      which = courses.find_where(it => json.encode(it) == saved) else panic("nobody sent that")
      expect total == some([20_000, 27_323, 28_168][which])
    }
  })
}

test "whatever fails, a course that was accepted is measured" {
  set_time_limit(5m)
  with_server(() => {
    (town, ann) = (post_town(ladder()), sign_up("ann"))
    reply = simulate(() => {
      sent = send(ann, town, course_closing([5000]))
      pass_a_night()
      sent
    })

    wait(2m)
    if reply.end is :status(200) { expect totals(ann, town) == [some(27_323)] }

    // A request whose reply was lost may not have been saved, or may have arrived after midnight.
    pass_a_night()
    measured = totals(ann, town)
    expect measured == [some(27_323)] or (measured.is_empty() and reply.end is not :status(200))
    if not measured.is_empty() { expect advice_of(ann, town, 0).closed_cm == 28_168 }
  })
}

test "a player closes all five cross streets after one night, and qualifies on the next" {
  with_server(() => {
    (town, ann) = (post_town(the_u()), sign_up("ann"))
    entered = send(ann, town, bare(far_route()))
    expect not entered.contains("advice") and not ann.get("{town}/courses").contains("advice")
    pass_a_night()
    mine = ann.get("{town}/courses")
    expect totals(ann, town) == [some(38_143)]
    expect mine.int_at("items.0.measurement.shortcuts.size") == 1
    expect mine.json_at("items.0.measurement.qualifies") == "false"
      and standings_of(town).is_empty()
    expect mine.json_at("items.0.measurement.advice.openings.0")
      == `{"from":{"x":10500,"y":10000},"to":{"x":10500,"y":11000},"streets":["Cross 1"],"saves_cm":99981}`

    Advice { openings, closed_cm, fits, shortcuts_left } = advice_of(ann, town, 0)
    expect openings.size == 5 and closed_cm == 138_123 and fits and shortcuts_left.is_empty()
    closed = Course { route: far_route(), barriers: openings.map(opening => opening.barrier()) }
    enter(ann, town, closed)
    pass_a_night()
    expect totals(ann, town) == [some(38_143), some(138_123)]
      and standings_of(town) == ["1 ann +123"]
    expect ann.get("{town}/courses").json_at("items.1.measurement.advice")
      == `{"openings":[],"closed_cm":138123,"fits":true,"shortcuts_left":[]}`
  })
}

test "of two streets in the same place, a shortcut and an opening name the first that's listed" {
  with_server(() => {
    streets = the_u().streets
    twin = Street { ..streets[2], name: "Twin" }
    orders: List<(Town, Text)> = [
      (Town { ..the_u(), streets: streets + [twin] }, "Cross 1"),
      (Town { ..the_u(), streets: [twin] + streets }, "Twin"),
    ]

    ann = sign_up("ann")
    for (with_twin, name) in orders {
      town = post_town(with_twin)
      enter(ann, town, bare(far_route()))
      pass_a_night()
      measured = measurement_of(ann, town, 0)
      expect measured.line.total_cm == 38_143
      expect measured.shortcuts.map(it => it.streets) == [["West Rd", name, "East Rd"]]
      expect advice_of(ann, town, 0).openings[0].streets == [name]
    }
  })
}
