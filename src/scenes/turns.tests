// Towns take turns at being measured.
import random
import server/scenarios { becomes_true, day, move_clock, set_disk_fault, stored_rows, wait }
import ../course { Route }
import ../main { enter, post_town, sign_up, totals, with_server }
import ../samples { at, bare, course_closing, high_route, ladder, plaza }

with scenarios

// Measuring takes no time in a scene, but its result has to be saved. So this slows the disk,
// passes midnight, and returns once every course is sealed.
fn begin_a_slow_night() {
  set_disk_fault(:slow(1s))
  move_clock(day)
  expect becomes_true(1m, () => stored_rows("unsealed").is_empty())
}

// How many of the town's courses have no measurement.
fn waiting_in(town: Str) -> Int {
  id = town.trim_prefix("/towns/")
  stored_rows("entries").count(row => row.key.contains(id))
    - stored_rows("measurements").count(row => row.key.contains(id))
}

test "a crowd in one town doesn't hold up a course in another" {
  with_server(() => {
    route: Route = [at(1000, 1000), at(9000, 1000)]
    (crowded, quiet) = (post_town(ladder()), post_town(plaza(route, [])))
    crowd = List.filled_by(each(12, 24), i => sign_up("player{i}"))
    for player in crowd { enter(player, crowded, course_closing([])) }
    ann = sign_up("ann")
    enter(ann, quiet, bare(route))

    begin_a_slow_night()
    at_first = waiting_in(crowded)
    expect becomes_true(1m, () => waiting_in(quiet) == 0)
    expect waiting_in(crowded) >= max(at_first - 3, 6)
    wait(1m)
    expect totals(ann, quiet) == [some(8000)]
    for player in crowd { expect totals(player, crowded) == [some(20_000)] }
  })
}

// Watches a slow night's work to its end. While a town is waiting, no other gets further ahead of
// it than by one turn and the two courses that had already begun.
pub fn expect_to_take_turns(towns: [Text]) {
  var seen: List<List<Int>> = [towns.map(town => waiting_in(town))]
  expect becomes_true(2m, () => {
    now = towns.map(town => waiting_in(town))
    for earlier in seen {
      gains = List.filled_by(towns.size, i => earlier[i] - now[i])
      for i, gain in gains {
        if now[i] > 0 { expect gains.all(other => other <= gain + 3) }
      }
    }

    seen.push_unique(now)
    now.sum() == 0
  })
}

test "towns take turns, however many accounts have entered each" (seed: u32) {
  set_time_limit(5m)
  var rng = random.new(seed)
  crowds = List.filled_by(2 + rng.below(2), _ => [1, 2, 5, 16][rng.below(4)])
  with_server(() => {
    towns = crowds.map(_ => post_town(ladder()))
    players = List.filled_by(crowds.max() else 0, i => sign_up("player{i}"))
    for i, town in towns {
      for player in players.last_items(crowds[i]) { enter(player, town, bare(high_route())) }
    }

    begin_a_slow_night()
    expect_to_take_turns(towns)
  })
}

test "a town that's alone has two courses measured at a time" {
  with_server(() => {
    town = post_town(ladder())
    for i in 0..20 { enter(sign_up("player{i}"), town, bare(high_route())) }
    begin_a_slow_night()

    // One at a time, each would have to wait a second for the disk.
    half_as_long = 1s * waiting_in(town) / 2
    expect becomes_true(half_as_long + 1s, () => waiting_in(town) == 0)
  })
}
