// Posting and reading towns.
import json { Json }
import server/scenarios { anonymous, kill, start, stored_rows }
import ../geometry { Point }
import ../main { log_in, post_town, refusal, refusal_in_full, sign_up, with_server }
import ../samples { at, example_town_json, ladder, ladder_with_sights }
import ../town { Landmark, Street, Town }

with scenarios

test "a measurer posts a town for a week, and a player can't" {
  with_server(() => {
    town = json.encode(ladder())
    posted = log_in("measurer").post("/towns", town)
    expect posted.status() == 201 and posted.json_at("town") == town
    expect posted.text_at("closes_at") == "2027-03-08T00:00:00.000Z"
    expect sign_up("ann").post("/towns", town).status() == 403
    expect anonymous().post("/towns", town).status() == 401
  })
}

test "a street with no width, or off the map, is refused" {
  with_server(() => {
    for east in [0, 1_000_001] {
      town = json.encode(ladder()).replace(`"east":1000,`, "\"east\":{east},")
      expect log_in("measurer").post("/towns", town).status() == 400
    }
  })
}

// The example town, with any JSON at all as its limit.
fn example_json_with_limit(limit: Str) -> Text {
  example_town_json.replace(`"max_barriers"`, "\"longest_barrier_cm\": {limit}, \"max_barriers\"")
}

test "a town shows its limit on a barrier's length, which is 2,500 cm by default" {
  with_server(() => {
    measurer = log_in("measurer")
    towns: List<(Text, Int)> = [
      (example_town_json, 2500),
      (example_json_with_limit("null"), 2500),
      (example_json_with_limit("0"), 0),
      (example_json_with_limit("1500000"), 1_500_000),
    ]

    for (town, cm) in towns {
      posted = measurer.post("/towns", town)
      path = "/towns/{posted.text_at("id")}"
      expect posted.int_at("town.longest_barrier_cm") == cm
      expect anonymous().get(path).int_at("town.longest_barrier_cm") == cm
      map = anonymous().get("{path}/map.svg")
      expect map.body.contains("with up to 6 barriers of at most {cm.with_commas()} cm")
    }
  })
}

test "a limit that isn't a whole number from 0 to 1,500,000 is refused" {
  with_server(() => {
    measurer = log_in("measurer")
    for limit in ["-1", "1.5", "1500001", "99999999999999999999", `"2500"`, "true", "[]"] {
      reply = measurer.post("/towns", example_json_with_limit(limit))
      expect (reply.status(), reply.text_at("field")) == (400, "longest_barrier_cm")
    }

    expect stored_rows("weeks").is_empty()
  })
}

test "anyone can read a town after a crash, and the newest is listed first" {
  with_server(() => {
    path = post_town(ladder())
    _ = post_town(Town { ..ladder(), name: "Next week" })
    kill()
    start([])
    expect anonymous().get(path).json_at("town") == json.encode(ladder())
    expect anonymous().get("/towns/nowhere").status() == 404

    first = anonymous().get("/towns?limit=1")
    expect first.text_at("items.0.name") == "Next week"
    expect anonymous().get("/towns?from={first.text_at("next")}").text_at("items.0.name")
      == "Ladder"
  })
}

test "a town that can't be run is refused, with the place at fault" {
  with_server(() => {
    measurer = log_in("measurer")
    indoors = Town { ..ladder(), finish: at(5000, 3000) }
    expect refusal_in_full(measurer.post("/towns", json.encode(indoors)))
      == "422 off_street finish: it isn't on a street, 30 cm from the curb"

    two_roads = Town { ..ladder_with_sights(), streets: copy ladder().streets[..2] }
    expect refusal_in_full(measurer.post("/towns", json.encode(two_roads)))
      == "422 unreachable landmarks[0]: it can't be reached from the start"
  })
}

// A town as it might be sent, without a `Town`'s limits.
data AnyTown is Json {
  name: Text,
  streets: List<Street>,
  start: Point = at(500, 500),
  finish: Point = at(900, 500),
  landmarks: List<Landmark>,
  target_cm: Int = 1,
  max_barriers: Int = 6,
}

fn town_json(name: Str, landmarks: Size = 0, streets: Size = 1) -> Text {
  json.encode(AnyTown {
    name,
    streets: List.filled(streets, ladder().streets[0]),
    landmarks: List.filled(landmarks, Landmark { name: "Well", at: at(700, 500) }),
  })
}

test "a town may have a name of 80 characters, 12 landmarks and 60 streets, and no more" {
  with_server(() => {
    measurer = log_in("measurer")
    largest = town_json("é".repeat(80), landmarks: 12, streets: 60)
    expect measurer.post("/towns", largest).status() == 201
    too_large: List<(Text, Text)> = [
      (town_json(each("e", "é").repeat(81)), "400 bad_request name"),
      (town_json("Town", landmarks: 13), "400 bad_request landmarks"),
      (town_json("Town", streets: 61), "400 bad_request streets"),
    ]

    for (town, expected) in too_large { expect refusal(measurer.post("/towns", town)) == expected }
  })
}

test "a page of towns or of standings has from 1 to 200 items" {
  with_server(() => {
    for list in ["/towns", "{post_town(ladder())}/standings"] {
      statuses = [0, 1, 200, 201].map(limit => anonymous().get("{list}?limit={limit}").status())
      expect statuses == [400, 200, 200, 400]
    }
  })
}
