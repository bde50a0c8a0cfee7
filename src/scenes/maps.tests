// What the maps of towns and courses show.
import server/scenarios { anonymous }
import ../course { Course, Route }
import ../geometry { Segment }
import ../main {
  advice_of, enter, measurement_of, pass_a_night, post_town, sign_up, totals, with_server,
}
import ../picture { shows_barrier, view_box }
import ../samples { at, bare, course_closing, far_route, ladder, plaza, the_u }
import ../town { Town }

with scenarios

test "anyone gets a town's map, and only its player gets a course's" {
  with_server(() => {
    (town, ann) = (post_town(Town { ..ladder(), name: "<Ladder & Co>" }), sign_up("ann"))
    map = anonymous().get("{town}/map.svg")
    expect map.header("content-type").starts_with("image/svg+xml")
    expect map.body.contains("&lt;Ladder &amp; Co&gt;") and map.body.contains("Mid Lane")

    enter(ann, town, course_closing([5000]))
    path = "{town}/courses/2027-03-01/map.svg"
    expect ann.get(path).body.contains("Not measured yet")
    pass_a_night()
    expect ann.get(path).body.contains("27,323 cm, which is 2,323 cm over")
    expect ann.get(path).body.contains("500,-500 970,-5030 10030,-5030 10970,-970 20500,-500")
    expect sign_up("bo").get(path).status() == 404 and anonymous().get(path).status() == 401
  })
}

test "a course's map draws its openings, and its caption counts them if there are any" {
  with_server(() => {
    (town, ann) = (post_town(the_u()), sign_up("ann"))
    var course = bare(far_route())
    nights: List<(Size, Text)> = [
      (5, "99,857 cm short. With 5 openings closed: 138,123 cm"),
      (1, "19,876 cm short. With 1 opening closed: 138,123 cm"),
      (0, "123 cm over"),
    ]

    for night, (count, ending) in nights {
      enter(ann, town, course)
      pass_a_night()
      map = ann.get("{town}/courses/2027-03-0{night + 1}/map.svg").body
      expect map.contains("which is {ending}</text>")
      expect map.count(`stroke="#00b8c4"`) == count
      expect map.count(`stroke="#d11f1f"`) == course.barriers.size

      gates = advice_of(ann, town, night).openings.map(opening => opening.barrier())
      for Segment { from, to } in gates {
        expect map.contains("x1=\"{from.x}\" y1=\"-{from.y}\" x2=\"{to.x}\" y2=\"-{to.y}\"")
      }

      course = Course { ..course, barriers: course.barriers + gates.first_items(4) }
    }
  })
}

test "barriers that are points close a street, and show on the map before and after midnight" {
  with_server(() => {
    town = post_town(Town { ..the_u(), max_barriers: 40, longest_barrier_cm: 0 })
    points = List.filled_by(19, i => at(10_500, 10_050 + 50 * i))
    (ann, barriers) = (sign_up("ann"), points.map(point => Segment { from: point, to: point }))
    enter(ann, town, Course { route: far_route(), barriers })
    for total in [none, some(58_131)] {
      map = ann.get("{town}/courses/2027-03-01/map.svg").body
      expect totals(ann, town) == [total] and barriers.all(barrier => shows_barrier(map, barrier))
      pass_a_night()
    }
  })
}

test "a barrier of 1 cm shows as plainly as a point" {
  with_server(() => {
    (town, ann) = (post_town(Town { ..the_u(), longest_barrier_cm: 2500 }), sign_up("ann"))
    barrier = Segment { from: at(10_500, 10_500), to: at(each(10_500, 10_501), 10_500) }
    enter(ann, town, Course { route: far_route(), barriers: [barrier] })
    expect shows_barrier(ann.get("{town}/courses/2027-03-01/map.svg").body, barrier)
  })
}

test "a loop is measured out and back, and has one label for its start and finish" {
  with_server(() => {
    route: Route = [at(1000, 1000), at(5000, 4000), at(1000, 1000)]
    (town, ann) =
      (post_town(Town { ..plaza(route, [route[1]]), target_cm: 10_000 }), sign_up("ann"))
    enter(ann, town, bare(route))
    pass_a_night()
    measured = measurement_of(ann, town, 0)
    expect measured.line.total_cm == 10_000
      and measured.line.sections.map(it => it.cm) == [5000, 5000]
    expect measured.turns == 1 and measured.qualifies and measured.over_cm == 0
    for map in [anonymous().get("{town}/map.svg"), ann.get("{town}/courses/2027-03-01/map.svg")] {
      expect map.body.count(">Start and finish<") == 1
      expect not map.body.contains(">Start<") and not map.body.contains(">Finish<")
    }
  })
}

test "a barrier that's far outside the town changes neither the length nor the map's size" {
  with_server(() => {
    (town, ann) = (post_town(the_u()), sign_up("ann"))
    barrier = Segment { from: at(900_000, 900_000), to: at(900_000, 901_000) }
    enter(ann, town, Course { route: far_route(), barriers: [barrier] })
    pass_a_night()
    expect totals(ann, town) == [some(38_143)]
    expect view_box(ann.get("{town}/courses/2027-03-01/map.svg").body)
      == view_box(anonymous().get("{town}/map.svg").body)
    expect ann.get("{town}/courses/2020-01-01/map.svg").status() == 404
  })
}
