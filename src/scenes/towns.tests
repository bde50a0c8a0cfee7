// Posting and reading towns.
import json
import server/scenarios { anonymous, kill, start, stored_rows }
import ../main { log_in, post_town, refusal, sign_up, with_server }
import ../samples { at, example_town_json, ladder, ladder_with_sights }
import ../town { Town }

with scenarios

test "a measurer posts a town for a week, and a player can't" {
  with_server(() => {
    town = json.encode(ladder())
    posted = log_in("measurer").post("/towns", town)
    expect posted.status() == 201 and posted.json_at("town") == town
    expect posted.text_at("closes_at") == "2027-03-08T00:00:00.000Z"
    expect sign_up("ann").post("/towns", town).status() == 403
    expect anonymous().post("/towns", town).status() == 401
  })
}

test "a street with no width, or off the map, is refused" {
  with_server(() => {
    for east in [0, 1_000_001] {
      town = json.encode(ladder()).replace(`"east":1000,`, "\"east\":{east},")
      expect log_in("measurer").post("/towns", town).status() == 400
    }
  })
}

// The example town, with any JSON at all as its limit.
fn example_json_with_limit(limit: Str) -> Text {
  example_town_json.replace(`"max_barriers"`, "\"longest_barrier_cm\": {limit}, \"max_barriers\"")
}

test "a town shows its limit on a barrier's length, which is 2,500 cm by default" {
  with_server(() => {
    measurer = log_in("measurer")
    towns: List<(Text, Int)> = [
      (example_town_json, 2500),
      (example_json_with_limit("null"), 2500),
      (example_json_with_limit("0"), 0),
      (example_json_with_limit("1500000"), 1_500_000),
    ]

    for (town, cm) in towns {
      posted = measurer.post("/towns", town)
      path = "/towns/{posted.text_at("id")}"
      expect posted.int_at("town.longest_barrier_cm") == cm
      expect anonymous().get(path).int_at("town.longest_barrier_cm") == cm
      map = anonymous().get("{path}/map.svg")
      expect map.body.contains("with up to 6 barriers of at most {cm.with_commas()} cm")
    }
  })
}

test "a limit that isn't a whole number from 0 to 1,500,000 is refused" {
  with_server(() => {
    measurer = log_in("measurer")
    for limit in ["-1", "1.5", "1500001", "99999999999999999999", `"2500"`, "true", "[]"] {
      reply = measurer.post("/towns", example_json_with_limit(limit))
      expect (reply.status(), reply.text_at("field")) == (400, "longest_barrier_cm")
    }

    expect stored_rows("weeks").is_empty()
  })
}

test "anyone can read a town after a crash, and the newest is listed first" {
  with_server(() => {
    path = post_town(ladder())
    _ = post_town(Town { ..ladder(), name: "Next week" })
    kill()
    start([])
    expect anonymous().get(path).json_at("town") == json.encode(ladder())
    expect anonymous().get("/towns/nowhere").status() == 404

    first = anonymous().get("/towns?limit=1")
    expect first.text_at("items.0.name") == "Next week"
    expect anonymous().get("/towns?from={first.text_at("next")}").text_at("items.0.name")
      == "Ladder"
  })
}

test "a town that can't be run is refused, with the place at fault" {
  with_server(() => {
    measurer = log_in("measurer")
    indoors = Town { ..ladder(), finish: at(5000, 3000) }
    expect refusal(measurer.post("/towns", json.encode(indoors))) == "422 off_street finish"

    two_roads = Town { ..ladder_with_sights(), streets: copy ladder().streets[..2] }
    expect refusal(measurer.post("/towns", json.encode(two_roads)))
      == "422 unreachable landmarks[0]"
  })
}
