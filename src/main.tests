// The steps that the tests in scenes/ share. Those run the real server on a simulated network, disk
// and clock, and each begins on Monday 2027-03-01, just after 09:00 UTC.
import json
import server/scenarios {
  DiskFault, Reply, TestClient, anonymous, as_user, becomes_true, day, move_clock, set_disk_fault,
  start, wait,
}
import ./advice { Advice }
import ./course { Course }
import ./measurement { Measurement }
import ./town { Town }

pub fn with_server(scenario: fn()) {
  scenarios.run(
    main,
    settings: ["MEASURER_NAME=measurer", "MEASURER_PASSWORD=measurer password"],
    scenario,
  )
}

// Runs the server on the files that an earlier version saved in a scene, a day and an hour after
// that scene began.
pub fn with_old_data(files: [(Str, [u8])], disk: DiskFault = :ok, scenario: fn()) {
  scenarios.run(main, autostart: false, () => {
    for (name, contents) in files { scenarios.write_file("data/{name}", contents) }
    move_clock(day + 1h)
    set_disk_fault(disk)
    start([])
    expect becomes_true(1m, () => anonymous().get("/healthz").end is :status(200))
    scenario()
  })
}

pub fn sign_up(name: Str) -> TestClient {
  as_user(name).with_login(anonymous().post("/join", "name={name}&password={name}+password", :form))
}

pub fn log_in(name: Str) -> TestClient {
  as_user(name)
    .with_login(anonymous().post("/login", "name={name}&password={name}+password", :form))
}

// Returns the town's path.
pub fn post_town(town: Town) -> Text {
  "/towns/{log_in("measurer").post("/towns", json.encode(town)).text_at("id")}"
}

// The path of one of the towns, of which the newest is 0.
pub fn listed_town(reader: TestClient, index: Size) -> Text {
  "/towns/{reader.get("/towns").text_at("items.{index}.id")}"
}

// Sends a course, whatever comes of it.
pub fn send(player: TestClient, town: Str, course: Course) -> Reply {
  player.put("{town}/course", json.encode(course))
}

// Sends a course that has to be accepted, and returns it as the reply has it.
pub fn enter(player: TestClient, town: Str, course: Course) -> ignorable Course {
  reply = send(player, town, course)
  expect reply.status() == 200
  json.decode<Course>(reply.json_at("course"))
}

// A refusal's status, code and field, as in "422 blocked route[2]".
pub fn refusal(reply: Reply) -> Text {
  "{reply.status()} {reply.text_at("error")} {reply.text_at("field")}"
}

// The same, and then the rest of its message, which has to begin with that field.
pub fn refusal_in_full(reply: Reply) -> Text {
  (field, message) = (reply.text_at("field"), reply.text_at("message"))
  expect message.starts_with(field)
  "{refusal(reply)}{message.trim_prefix(field)}"
}

// Goes on to the same time tomorrow, and lets the night's work finish.
pub fn pass_a_night() {
  move_clock(day)
  wait(5s)
}

// The length of each of the player's courses, or none for one that hasn't been measured.
pub fn totals(player: TestClient, town: Str) -> List<Int?> {
  mine = player.get("{town}/courses")
  List.filled_by(mine.int_at("items.size"), i => {
    if mine.json_at("items.{i}.measurement") == "null" { return none }
    some(mine.int_at("items.{i}.measurement.line.total_cm"))
  })
}

// The player's first night in the town is 0.
pub fn measurement_of(player: TestClient, town: Str, night: Size) -> Measurement {
  json.decode<Measurement>(player.get("{town}/courses").json_at("items.{night}.measurement"))
}

pub fn advice_of(player: TestClient, town: Str, night: Size) -> Advice {
  measurement_of(player, town, night).advice else panic("there's no advice")
}

// Every page of the standings, with a line such as "1 ann +123" for each player.
pub fn standings_of(town: Str) -> List<Text> {
  var lines = List<Text>(), from = ""
  loop {
    page = anonymous().get("{town}/standings?limit=2&from={from}")
    for i in 0..page.int_at("items.size") {
      (rank, over_cm) = (page.int_at("items.{i}.rank"), page.int_at("items.{i}.over_cm"))
      lines.push("{rank} {page.text_at("items.{i}.player")} +{over_cm}")
    }

    if page.json_at("next") == "null" { return lines }
    from = page.text_at("next")
  }
}
