// These tests run the real server on a simulated network, disk and clock. Each begins on Monday
// 2027-03-01, just after 09:00 UTC.
import json
import server/access_test { Customer }
import server/request_search
import server/scenarios { TestClient, anonymous, as_user, day, kill, start, wait }
import ./samples { at, ladder, ladder_with_sights }
import ./town { Town }

fn with_server(scenario: fn()) {
  scenarios.run(
    main,
    settings: ["MEASURER_NAME=measurer", "MEASURER_PASSWORD=measurer password"],
    scenario,
  )
}

fn sign_up(name: Str) -> TestClient {
  as_user(name).with_login(anonymous().post("/join", "name={name}&password={name}+password", :form))
}

fn log_in(name: Str) -> TestClient {
  as_user(name)
    .with_login(anonymous().post("/login", "name={name}&password={name}+password", :form))
}

test "a measurer posts a town for a week, and a player can't" with scenarios {
  with_server(() => {
    town = json.encode(ladder())
    posted = log_in("measurer").post("/towns", town)
    expect posted.status() == 201 and posted.json_at("town") == town
    expect posted.text_at("closes_at") == "2027-03-08T00:00:00.000Z"
    expect sign_up("ann").post("/towns", town).status() == 403
    expect anonymous().post("/towns", town).status() == 401
  })
}

test "a street with no width, or off the map, is refused" with scenarios {
  with_server(() => {
    for east in [0, 1_000_001] {
      town = json.encode(ladder()).replace(`"east":1000,`, "\"east\":{east},")
      expect log_in("measurer").post("/towns", town).status() == 400
    }
  })
}

// Returns the town's path.
fn post_town(town: Town) -> Text {
  "/towns/{log_in("measurer").post("/towns", json.encode(town)).text_at("id")}"
}

test "anyone can read a town after a crash, and the newest is listed first" with scenarios {
  with_server(() => {
    path = post_town(ladder())
    _ = post_town(Town { ..ladder(), name: "Next week" })
    kill()
    start([])
    expect anonymous().get(path).json_at("town") == json.encode(ladder())
    expect anonymous().get("/towns/nowhere").status() == 404

    first = anonymous().get("/towns?limit=1")
    expect first.text_at("items.0.name") == "Next week"
    expect anonymous().get("/towns?from={first.text_at("next")}").text_at("items.0.name")
      == "Ladder"
  })
}

test "a town that can't be run is refused, with the place at fault" with scenarios {
  with_server(() => {
    measurer = log_in("measurer")
    indoors = measurer.post("/towns", json.encode(Town { ..ladder(), finish: at(5000, 3000) }))
    expect indoors.status() == 422 and indoors.text_at("error") == "off_street"
    expect indoors.text_at("field") == "finish"

    two_roads = Town { ..ladder_with_sights(), streets: copy ladder().streets[..2] }
    cut_off = measurer.post("/towns", json.encode(two_roads))
    expect cut_off.status() == 422 and cut_off.text_at("error") == "unreachable"
    expect cut_off.text_at("field") == "landmarks[0]"
  })
}

// Creates one player. The next two tests find each route by themselves.
fn set_up_customer(name: Str) -> Customer {
  (player, measurer) = (sign_up(name), log_in("measurer"))
  _ = measurer.post("/towns", json.encode(ladder()))
  Customer { people: [player], staff: [measurer], staff_only: ["POST /towns"] }
}

test "each route keeps players apart" with scenarios {
  set_time_limit(5m)
  access_test.run(with_server, set_up_customer, [
    // Towns are public.
    :shared("GET /towns"),
    :shared("GET /towns/:town_id"),
  ])
}

test "no sequence of requests breaks a rule" (seed: request_search.Seed) with scenarios {
  request_search.run(with_server, seed, set_up_customer)
}

test "an old session needs the password to delete the account" with scenarios {
  with_server(() => {
    ann = sign_up("ann")
    wait(day)
    expect ann.delete("/me").status() == 403
    expect ann.call("DELETE", "/me", `{"password":"ann password"}`).status() == 204
  })
}
