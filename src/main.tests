// The steps that the tests in scenes/ share. Those run the real server on a simulated network, disk
// and clock, and each begins on Monday 2027-03-01, just after 09:00 UTC.
import json
import tasks
import server/scenarios {
  DiskFault, Reply, TestClient, anonymous, as_user, becomes_true, day, kill, move_clock,
  set_disk_fault, start, stored_rows, wait,
}
import ./advice { Advice }
import ./course { Course }
import ./samples { course_closing, ladder }
import ./town { Town }

pub fn with_server(scenario: fn()) {
  scenarios.run(
    main,
    settings: ["MEASURER_NAME=measurer", "MEASURER_PASSWORD=measurer password"],
    scenario,
  )
}

// Runs the server on the files that an earlier version saved in a scene, a day and an hour after
// that scene began.
pub fn with_old_data(files: [(Str, [u8])], disk: DiskFault = :ok, scenario: fn()) {
  scenarios.run(main, autostart: false, () => {
    for (name, contents) in files { scenarios.write_file("data/{name}", contents) }
    move_clock(day + 1h)
    set_disk_fault(disk)
    start([])
    expect becomes_true(1m, () => anonymous().get("/healthz").end is :status(200))
    scenario()
  })
}

pub fn sign_up(name: Str) -> TestClient {
  as_user(name).with_login(anonymous().post("/join", "name={name}&password={name}+password", :form))
}

pub fn log_in(name: Str) -> TestClient {
  as_user(name)
    .with_login(anonymous().post("/login", "name={name}&password={name}+password", :form))
}

// Returns the town's path.
pub fn post_town(town: Town) -> Text {
  "/towns/{log_in("measurer").post("/towns", json.encode(town)).text_at("id")}"
}

// The path of one of the towns, of which the newest is 0.
pub fn listed_town(reader: TestClient, index: Size) -> Text {
  "/towns/{reader.get("/towns").text_at("items.{index}.id")}"
}

// Sends a course, whatever comes of it.
pub fn send(player: TestClient, town: Str, course: Course) -> Reply {
  player.put("{town}/course", json.encode(course))
}

// Sends a course that has to be accepted, and returns it as the reply has it.
pub fn enter(player: TestClient, town: Str, course: Course) -> ignorable Course {
  reply = send(player, town, course)
  expect reply.status() == 200
  json.decode<Course>(reply.json_at("course"))
}

// A refusal's status, code and field, as in "422 blocked route[2]".
pub fn refusal(reply: Reply) -> Text {
  "{reply.status()} {reply.text_at("error")} {reply.text_at("field")}"
}

// The same, and then the rest of its message, which has to begin with that field.
pub fn refusal_in_full(reply: Reply) -> Text {
  (field, message) = (reply.text_at("field"), reply.text_at("message"))
  expect message.starts_with(field)
  "{refusal(reply)}{message.trim_prefix(field)}"
}

// Goes on to the same time tomorrow, and lets the night's work finish.
pub fn pass_a_night() {
  move_clock(day)
  wait(5s)
}

// The length of each of the player's courses, or none for one that hasn't been measured.
pub fn totals(player: TestClient, town: Str) -> List<Int?> {
  mine = player.get("{town}/courses")
  List.filled_by(mine.int_at("items.size"), i => {
    if mine.json_at("items.{i}.measurement") == "null" { return none }
    some(mine.int_at("items.{i}.measurement.line.total_cm"))
  })
}

pub fn advice_of(player: TestClient, town: Str, night: Size) -> Advice {
  json.decode<Advice>(player.get("{town}/courses").json_at("items.{night}.measurement.advice"))
}

// Every page of the standings, with a line such as "1 ann +123" for each player.
pub fn standings_of(town: Str) -> List<Text> {
  var lines = List<Text>(), from = ""
  loop {
    page = anonymous().get("{town}/standings?limit=2&from={from}")
    for i in 0..page.int_at("items.size") {
      (rank, over_cm) = (page.int_at("items.{i}.rank"), page.int_at("items.{i}.over_cm"))
      lines.push("{rank} {page.text_at("items.{i}.player")} +{over_cm}")
    }

    if page.json_at("next") == "null" { return lines }
    from = page.text_at("next")
  }
}

test "a player who leaves takes their rows with them, and nobody else's" with scenarios {
  with_server(() => {
    (town, ann, bo) = (post_town(ladder()), sign_up("ann"), sign_up("bo"))
    for player in [ann, bo] { enter(player, town, course_closing([5000])) }
    pass_a_night()
    enter(ann, town, course_closing([5000]))
    expect ann.call("DELETE", "/me", `{"password":"ann password"}`).status() == 204
    pass_a_night()
    expect standings_of(town) == ["1 bo +2323"] and stored_rows("unsealed").is_empty()
    for name in ["entries", "measurements", "standings"] { expect stored_rows(name).size == 1 }
  })
}

test "a player who leaves as their course is measured leaves nothing behind" with scenarios {
  set_time_limit(5m)
  with_server(() => {
    (town, ann, bo) = (post_town(ladder()), sign_up("ann"), sign_up("bo"))
    enter(ann, town, course_closing([5000]))
    simulate(only: [], () => {
      _ = tasks.map_index(4, i => match i {
        0 => pass_a_night()
        1 => {
          expect ann.call("DELETE", "/me", `{"password":"ann password"}`).status() == 204
        }
        2 => { _ = send(ann, town, course_closing([15_000])) }  // She may have left.
        else => { _ = enter(bo, town, course_closing([5000])) }
      })
    })

    pass_a_night()
    expect standings_of(town) == ["1 bo +2323"] and stored_rows("unsealed").is_empty()
    for name in ["entries", "measurements", "standings"] { expect stored_rows(name).size == 1 }
  })
}

test "an old session needs the password to delete the account" with scenarios {
  with_server(() => {
    ann = sign_up("ann")
    wait(day)
    expect ann.delete("/me").status() == 403
    expect ann.call("DELETE", "/me", `{"password":"ann password"}`).status() == 204
  })
}

fn can_post_a_town(member: TestClient) -> Bool {
  member.post("/towns", json.encode(ladder())).status() == 201
}

test "the only measurer can't leave, and a player can" with scenarios {
  with_server(() => {
    (measurer, ann) = (log_in("measurer"), sign_up("ann"))
    refused = measurer.delete("/me")
    expect refused.status() == 409 and refused.text_at("error") == "last_measurer"
    expect refused.text_at("message").contains("nobody could post a town")
    expect can_post_a_town(measurer)
    expect ann.delete("/me").status() == 204
  })
}

test "the last measurer keeps their account, sessions, courses and standings" with scenarios {
  with_server(() => {
    (town, laptop, phone) = (post_town(ladder()), log_in("measurer"), log_in("measurer"))
    enter(laptop, town, course_closing([5000]))
    pass_a_night()
    enter(laptop, town, course_closing([]))
    expect laptop.call("DELETE", "/me", `{"password":"measurer password"}`).status() == 409
    if each(false, true) {
      kill()
      start([])
    }

    pass_a_night()
    for session in [laptop, phone, log_in("measurer")] {
      expect totals(session, town) == [some(27_323), some(20_000)]
    }

    expect standings_of(town) == ["1 measurer +2323"]
  })
}

fn restart_with_measurer(name: Str) {
  kill()
  start(["MEASURER_NAME={name}", "MEASURER_PASSWORD={name} password"])
}

test "a measurer's old session needs the password, whether or not they're the last" with scenarios {
  with_server(() => {
    is_last = each(false, true)
    if not is_last { restart_with_measurer("heir") }
    measurer = log_in("measurer")
    wait(11m)
    expect measurer.delete("/me").status() == 403
    expect measurer.call("DELETE", "/me", `{"password":"a wrong guess"}`).status() == 403
    expect measurer.call("DELETE", "/me", `{"password":"measurer password"}`).status()
      == if is_last { 409 } else { 204 }
  })
}

test "a measurer hands over to a new name, and takes their rows with them" with scenarios {
  with_server(() => {
    (town, measurer, ann) = (post_town(ladder()), log_in("measurer"), sign_up("ann"))
    for player in [measurer, ann] { enter(player, town, course_closing([5000])) }
    restart_with_measurer("ann")
    expect measurer.delete("/me").status() == 409
    restart_with_measurer("heir")
    expect measurer.delete("/me").status() == 204
    pass_a_night()
    expect standings_of(town) == ["1 ann +2323"] and stored_rows("entries").size == 1

    // The old name doesn't bring the role back, whoever has it.
    restart_with_measurer("measurer")
    expect not can_post_a_town(measurer) and not can_post_a_town(sign_up("measurer"))
    expect log_in("heir").delete("/me").status() == 409
  })
}

test "of two measurers who leave at the same moment, one stays" with scenarios {
  set_time_limit(5m)
  with_server(() => {
    restart_with_measurer("heir")
    measurers = [log_in("measurer"), log_in("heir")]
    replies = simulate(only: [], () => tasks.map_index(2, i => measurers[i].delete("/me")))
    expect replies.map(reply => reply.status()).sorted() == [204, 409]
    for i, reply in replies {
      if reply.status() == 409 { expect reply.text_at("error") == "last_measurer" }
      expect can_post_a_town(measurers[i]) == (reply.status() == 409)
    }
  })
}

test "whatever fails as both measurers leave, the game still has one" with scenarios {
  set_time_limit(5m)
  with_server(() => {
    restart_with_measurer("heir")
    measurers = [log_in("measurer"), log_in("heir")]
    _ = simulate(() => tasks.map_index(2, i => measurers[i].delete("/me")))
    wait(2m)
    expect measurers.any(measurer => can_post_a_town(measurer))
  })
}
