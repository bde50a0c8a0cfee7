// Deleting an account, as a player or as a measurer.
import json
import tasks
import server/scenarios { TestClient, day, kill, start, stored_rows, wait }
import ../main {
  enter, log_in, pass_a_night, post_town, send, sign_up, standings_of, totals, with_server,
}
import ../samples { course_closing, ladder }

with scenarios

test "a player who leaves takes their rows with them, and nobody else's" {
  with_server(() => {
    (town, ann, bo) = (post_town(ladder()), sign_up("ann"), sign_up("bo"))
    for player in [ann, bo] { enter(player, town, course_closing([5000])) }
    pass_a_night()
    enter(ann, town, course_closing([5000]))
    expect ann.call("DELETE", "/me", `{"password":"ann password"}`).status() == 204
    pass_a_night()
    expect standings_of(town) == ["1 bo +2323"] and stored_rows("unsealed").is_empty()
    for name in ["entries", "measurements", "standings"] { expect stored_rows(name).size == 1 }
  })
}

test "a player who leaves as their course is measured leaves nothing behind" {
  set_time_limit(5m)
  with_server(() => {
    (town, ann, bo) = (post_town(ladder()), sign_up("ann"), sign_up("bo"))
    enter(ann, town, course_closing([5000]))
    simulate(only: [], () => {
      _ = tasks.map_index(4, i => match i {
        0 => pass_a_night()
        1 => {
          expect ann.call("DELETE", "/me", `{"password":"ann password"}`).status() == 204
        }
        2 => { _ = send(ann, town, course_closing([15_000])) }  // She may have left.
        else => { _ = enter(bo, town, course_closing([5000])) }
      })
    })

    pass_a_night()
    expect standings_of(town) == ["1 bo +2323"] and stored_rows("unsealed").is_empty()
    for name in ["entries", "measurements", "standings"] { expect stored_rows(name).size == 1 }
  })
}

test "an old session needs the password to delete the account" {
  with_server(() => {
    ann = sign_up("ann")
    wait(day)
    expect ann.delete("/me").status() == 403
    expect ann.call("DELETE", "/me", `{"password":"ann password"}`).status() == 204
  })
}

fn can_post_a_town(member: TestClient) -> Bool {
  member.post("/towns", json.encode(ladder())).status() == 201
}

test "the only measurer can't leave, and a player can" {
  with_server(() => {
    (measurer, ann) = (log_in("measurer"), sign_up("ann"))
    refused = measurer.delete("/me")
    expect refused.status() == 409 and refused.text_at("error") == "last_measurer"
    expect refused.text_at("message").contains("nobody could post a town")
    expect can_post_a_town(measurer)
    expect ann.delete("/me").status() == 204
  })
}

test "the last measurer keeps their account, sessions, courses and standings" {
  with_server(() => {
    (town, laptop, phone) = (post_town(ladder()), log_in("measurer"), log_in("measurer"))
    enter(laptop, town, course_closing([5000]))
    pass_a_night()
    enter(laptop, town, course_closing([]))
    expect laptop.call("DELETE", "/me", `{"password":"measurer password"}`).status() == 409
    if each(false, true) {
      kill()
      start([])
    }

    pass_a_night()
    for session in [laptop, phone, log_in("measurer")] {
      expect totals(session, town) == [some(27_323), some(20_000)]
    }

    expect standings_of(town) == ["1 measurer +2323"]
  })
}

fn restart_with_measurer(name: Str) {
  kill()
  start(["MEASURER_NAME={name}", "MEASURER_PASSWORD={name} password"])
}

test "a measurer's old session needs the password, whether or not they're the last" {
  with_server(() => {
    is_last = each(false, true)
    if not is_last { restart_with_measurer("heir") }
    measurer = log_in("measurer")
    wait(11m)
    expect measurer.delete("/me").status() == 403
    expect measurer.call("DELETE", "/me", `{"password":"a wrong guess"}`).status() == 403
    expect measurer.call("DELETE", "/me", `{"password":"measurer password"}`).status()
      == if is_last { 409 } else { 204 }
  })
}

test "a measurer hands over to a new name, and takes their rows with them" {
  with_server(() => {
    (town, measurer, ann) = (post_town(ladder()), log_in("measurer"), sign_up("ann"))
    for player in [measurer, ann] { enter(player, town, course_closing([5000])) }
    restart_with_measurer("ann")
    expect measurer.delete("/me").status() == 409
    restart_with_measurer("heir")
    expect measurer.delete("/me").status() == 204
    pass_a_night()
    expect standings_of(town) == ["1 ann +2323"] and stored_rows("entries").size == 1

    // The old name doesn't bring the role back, whoever has it.
    restart_with_measurer("measurer")
    expect not can_post_a_town(measurer) and not can_post_a_town(sign_up("measurer"))
    expect log_in("heir").delete("/me").status() == 409
  })
}

test "of two measurers who leave at the same moment, one stays" {
  set_time_limit(5m)
  with_server(() => {
    restart_with_measurer("heir")
    measurers = [log_in("measurer"), log_in("heir")]
    replies = simulate(only: [], () => tasks.map_index(2, i => measurers[i].delete("/me")))
    expect replies.map(reply => reply.status()).sorted() == [204, 409]
    for i, reply in replies {
      if reply.status() == 409 { expect reply.text_at("error") == "last_measurer" }
      expect can_post_a_town(measurers[i]) == (reply.status() == 409)
    }
  })
}

test "whatever fails as both measurers leave, the game still has one" {
  set_time_limit(5m)
  with_server(() => {
    restart_with_measurer("heir")
    measurers = [log_in("measurer"), log_in("heir")]
    _ = simulate(() => tasks.map_index(2, i => measurers[i].delete("/me")))
    wait(2m)
    expect measurers.any(measurer => can_post_a_town(measurer))
  })
}
