// Checks three things in the largest towns:
// - A route with many laps costs little more to measure than one with none.
// - The built server adds twelve landmarks to the longest route that has room for them.
// - It accepts the largest towns and courses, and they outlast a kill.
// The server only measures at midnight, so this calls its measuring code directly.
import exec
import json { Json }
import math { tau }
import random
import settings
import tasks
import web
import /src/course { Course }
import /src/geometry { Point, Segment }
import /src/measurement
import /src/town { Landmark, Street, Town }
import ./large_town { crossing, grid, spacing }

data Login is Json { name: Text, password: Text }
data LoggedIn is Json { token: Text }
data Posted is Json { id: Text }
data Entered is Json { course: Course }
data Entries is Json { items: List<Entered> }

// A staircase from corner to corner and back, again and again, so that nearly every point is a
// bend.
fn largest_route() -> List<Point> {
  var route = List<Point>()
  for i in 0..200 {
    (lap, step) = (i / 56, i % 56)
    (a, b) = ((step + 1) / 2, step / 2)
    route.push(if lap % 2 == 0 { crossing(a, b) } else { crossing(28 - a, 28 - b) })
  }

  route
}

// Its streets and landmarks have the longest names. Wide streets put all of its corners in sight of
// each other.
fn largest_town(width: Int) -> Town {
  route = largest_route()
  landmarks = List.filled_by(12, i => Landmark { name: "🏁".repeat(80), at: route[i + 1] })
  town = grid(List.filled(60, width), 1_000_000, route, landmarks)
  streets = town.streets.map(street => Street { ..street, name: "🏃".repeat(80) })
  Town { ..town, streets, target_cm: 4_219_500 }
}

fn largest_course() -> Course {
  barriers = List.filled_by(40, i => {
    from = crossing(i % 20, i % 20 + 3 + i / 20 * 4)
    Segment { from, to: Point { x: from.x + 90, y: from.y + 40 } }
  })

  Course { route: largest_route(), barriers }
}

// A point on a circle round the middle of one crossing of the widest streets.
fn on_circle(turns: F64, radius: F64) -> Point {
  (x, y) = (511_000.0 + radius * (turns * tau).cos(), 511_000.0 + radius * (turns * tau).sin())
  Point { x: x.to_int_clamped(0, 1_000_000), y: y.to_int_clamped(0, 1_000_000) }
}

// Pulled taut, laps of a ring of barriers have thousands of points. Players share the night's work,
// so that mustn't cost much more than the same course without its laps.
fn check_laps_are_cheap(edit rng: random.Rng) {
  (radius, per_lap) = (F64(4000 + rng.below(3000)), 3 + rng.below(2))
  laps = List.filled_by(200, i => on_circle(F64(i) / F64(per_lap), 2.1 * radius + F64(i)))
  barriers = List.filled_by(40, i => {
    Segment { from: on_circle(F64(i) / 40.0, radius), to: on_circle((F64(i) + 0.5) / 40.0, radius) }
  })

  landmarks = List.filled_by(rng.below(13), i => Landmark { name: "Post", at: laps[13 * i + 13] })
  town = Town { ..largest_town(spacing - 1), start: laps[0], finish: laps[1], landmarks: [] }
  began = Clock.monotonic()
  _ = measurement.measure(town, Course { route: [town.start, town.finish], barriers })
  limits = tasks.Limits { cpu: :total((Clock.monotonic() - began) * 4) }
  lapped = tasks.isolated(limits: limits, () => {
    measurement.measure(
      Town { ..town, finish: laps[199], landmarks },
      Course { route: laps, barriers },
    )
  })

  if lapped.shortcuts.is_empty() { panic("the laps weren't skipped") }
}

// Twelve landmarks beside the route bring it to the most points that it may have.
fn check_landmarks_are_added(api: web.Client) {
  route = copy largest_route()[..188]
  var landmarks = List<Landmark>(), expected = copy route
  for i in reverse 0..12 {
    (from, to) = (route[i], route[i + 1])
    at = Point { x: (from.x + to.x) / 2 + 100, y: (from.y + to.y) / 2 + 100 }
    landmarks.push(Landmark { name: "Post", at })
    expected.insert(i + 1, at)
  }

  town = Town { ..largest_town(1500), finish: route[187], landmarks }
  id = api.post_json<Posted>("/towns", json.encode(town)).id
  began = Clock.monotonic()
  _ = api.request("/towns/{id}/course", web.Request {
    method: "PUT",
    body: :json(json.encode(Course { ..largest_course(), route })),
  })

  Console.print("12 landmarks added in {Clock.monotonic() - began}")
  course = Course { ..largest_course(), route: expected }
  if api.get_json<Entries>("/towns/{id}/courses").items != [Entered { course }] {
    panic("the landmarks weren't added")
  }

  if measurement.measure(town, course).shortcuts.is_empty() { panic("the laps weren't skipped") }
}

// Starts the server, and waits until it says that it's ready.
fn start() -> exec.Child {
  program = settings.program("PROGRAM") else panic("PROGRAM isn't set")
  options = exec.Start {
    output: :pipe,
    error: :inherit,
    overrides: exec.any_environment(),
    settings: [
      exec.EnvVar { name: "MEASURER_NAME", value: "measurer" },
      exec.EnvVar { name: "MEASURER_PASSWORD", value: "a long password" },
    ],
  }

  :started(server) = exec.start(program, options) else panic("the server didn't start")
  if Exec.stream(server, :output)?.next() is none { panic("the server didn't start") }
  server
}

fn main() {
  var rng = random.new(1)
  for _ in 0..3 { check_laps_are_cheap(edit rng) }

  url = settings.url("URL") else panic("URL isn't set")
  var api = web.Client { site: web.site(url), timeout: 2m }, server = start()
  login = Login { name: "measurer", password: "a long password" }
  api.auth =
    web.bearer_from_secret(api.post_json<LoggedIn>("/login", json.encode(login)).token, url)

  check_landmarks_are_added(api)
  for width in [1500, 16_000, spacing - 1] {
    (town, course, began) = (largest_town(width), largest_course(), Clock.monotonic())
    id = api.post_json<Posted>("/towns", json.encode(town)).id
    _ = api.request("/towns/{id}/course", web.Request {
      method: "PUT",
      body: :json(json.encode(course)),
    })

    sent = Clock.monotonic()

    _ = exec.stop(server, :kill, 0s)
    server = start()
    if api.get_json<Entries>("/towns/{id}/courses").items != [Entered { course }] {
      panic("the course is lost")
    }

    restarted = Clock.monotonic()
    measured = measurement.measure(town, course)
    if measured.shortcuts.is_empty() { panic("the laps weren't skipped") }
    Console.print(
      "{width} cm wide: sent in {sent - began}, measured in {Clock.monotonic() - restarted}"
    )
  }

  if exec.stop(server, :term, 10s) is not :exited(0) { panic("the server didn't stop cleanly") }
}
