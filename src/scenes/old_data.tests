// Playing on with the data that earlier versions saved.
import json
import server/scenarios { anonymous, kill, set_disk_fault, start, stored_rows }
import ../main {
  advice_of, enter, listed_town, log_in, pass_a_night, sign_up, standings_of, totals, with_old_data,
}
import ../samples { one_barrier_course, the_u }
import ./turns { expect_to_take_turns }

with scenarios

// The program wrote this in a scene, before towns had `longest_barrier_cm`. The log's padding has
// been cut off. Ann and Bo each entered the one-barrier course in the U, which had other names
// then. Hers was measured on the first night, and his is waiting for the second.
const data_before_length_limit: [(Str, [u8])] = embed "../../test/before_length_limit/"

test "a town that was saved with no limit on a barrier's length is played without one" {
  with_old_data(data_before_length_limit, () => {
    town = listed_town(anonymous(), 0)
    as_saved = json.encode(the_u()).replace("The U", "Six Crossings").replace("Cross ", "Cross St ")
    expect anonymous().get(town).json_at("town") == as_saved
    expect anonymous().get(town).json_at("town.longest_barrier_cm") == "null"
    expect anonymous().get("{town}/map.svg").body.contains("up to 6 barriers of any length")

    (ann, bo, cy) = (log_in("ann"), log_in("bo"), sign_up("cy"))
    expect totals(ann, town) == [some(138_123)] and totals(bo, town) == [none]
    expect standings_of(town) == ["1 ann +123"]
    enter(cy, town, one_barrier_course())

    pass_a_night()
    expect standings_of(town) == ["1 ann +123", "2 bo +123", "3 cy +123"]
    for i, player in [ann, bo, cy] {
      expect totals(player, town) == [some(138_123)]
      expect anonymous().get("{town}/standings").int_at("items.{i}.barriers") == 1
    }
  })
}

// The program wrote this in a scene, before there was advice, and its padding has been cut off too.
// Ann and Bo each entered README.md's course. Hers was measured, and his is waiting.
const data_before_advice: [(Str, [u8])] = embed "../../test/before_advice/data/"

// What that program then showed Ann.
const courses_before_advice: Str = embed "../../test/before_advice/courses.json"
const map_before_advice: Str = embed "../../test/before_advice/map.svg"

// That program drew the barriers under the landmarks.
fn with_barriers_last(map: Str) -> Text {
  barriers = map.split('<').filter(tag => tag.contains("#d11f1f")).map(tag => "<{tag}").join("")
  map.replace(barriers, "").replace("</svg>", "{barriers}</svg>")
}

test "an old measurement shows no advice, and a course that was waiting gets it" {
  with_old_data(data_before_advice, () => {
    town = listed_town(anonymous(), 0)
    (ann, bo) = (log_in("ann"), log_in("bo"))
    expect totals(bo, town) == [none]
    pass_a_night()
    kill()
    start([])

    expect ann.get("{town}/courses").json_at("items.0.measurement.advice") == "null"
    expect ann.get("{town}/courses").body.replace(`,"advice":null`, "") == courses_before_advice
    expect ann.get("{town}/courses/2027-03-01/map.svg").body
      == with_barriers_last(map_before_advice)

    advice = advice_of(bo, town, 0)
    expect totals(bo, town) == [some(139_184)] and advice.closed_cm == 143_729 and advice.fits
    expect advice.openings.map(it => (it.streets, it.saves_cm)) == [(["Chapel Hill"], 4545)]
  })
}

// The program wrote this in a scene, before towns took turns, and its padding has been cut off. It
// was killed after midnight, with a crowd's courses in the ladder and Ann's in the plaza sealed.
const data_before_turns: [(Str, [u8])] = embed "../../test/before_turns/"

test "courses that were sealed before towns took turns take them, and are each measured once" {
  with_old_data(data_before_turns, disk: :slow(1s), () => {
    towns = [0, 1].map(i => listed_town(anonymous(), i))
    expect_to_take_turns(towns)

    set_disk_fault(:ok)
    pass_a_night()
    expect totals(log_in("ann"), towns[0]) == [some(8000)]
    for i in 0..16 {
      expect totals(log_in("player{i}"), towns[1]) == [some(20_000)]
    }

    expect stored_rows("kit_jobs").is_empty()
  })
}
