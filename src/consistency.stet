// How the tables agree with each other. A new server starts out so, and `State.rules` proves that
// every route and job keeps it so. This is all proof, so it opens no row as the server runs.
import server/private_rows { Private }
import ./measurement { Measurement }
import ./ranking { Score }
import ./state { Entry, EntryKey, State }

spec fn entry_at(state: State, key: EntryKey) -> Entry? {
  (try state.entries.row(key)).read(private_rows.read_as(key.0))
}

spec fn measurement_at(state: State, key: EntryKey) -> Measurement? {
  (try state.measurements.row(key)).read(private_rows.read_as(key.0))
}

// A measurement is of the course and the town that it's saved under, and that course is sealed.
spec fn measurement_is_true(state: State, key: EntryKey) -> Bool {
  state.measurements.row(key) is none
    or (measurement_at(state, key) is some(measured)
      and entry_at(state, key) is some(entry)
      and state.unsealed.row(key) is none
      and state.weeks.row(key.1) is some(week)
      and measured.is_of(week.town, entry.course))
}

spec fn is_score_of(score: Score, entry: Entry, measured: Measurement) -> Bool {
  score.total_cm == measured.line.total_cm
    and score.barriers == entry.course.barriers.size
    and score.turns == measured.turns
    and score.submitted_at == entry.submitted_at
}

// A standing is the score of the course that its player entered on its night, which qualified.
spec fn standing_is_earned(state: State, player: Text, town_id: Text) -> Bool {
  score = state.standings.row((player, town_id)) else return true
  key: EntryKey = (player, town_id, score.night)
  entry_at(state, key) is some(entry)
    and measurement_at(state, key) is some(measured)
    and measured.qualifies
    and is_score_of(score, entry, measured)
}

// If the course qualified, its player has a standing that's at least as good.
spec fn is_ranked(state: State, key: EntryKey) -> Bool {
  entry = entry_at(state, key) else return true
  measured = measurement_at(state, key) else return true
  not measured.qualifies
    or (state.standings.row((key.0, key.1)) is some(best)
      and (best.total_cm, best.barriers, best.turns, best.submitted_at)
        <= (measured.line.total_cm, entry.course.barriers.size, measured.turns, entry.submitted_at))
}

pub spec fn is_consistent(state: State) -> Bool {
  (every key: EntryKey { measurement_is_true(state, key) and is_ranked(state, key) })
    and every player: Text, town_id: Text { standing_is_earned(state, player, town_id) }
}

pub proof fn new_state_is_consistent() { claim is_consistent(State {}) }

// One measurement has been added, and its player's standing is the better of it and the last one.
pub proof fn kept_by_recording(before: State, after: State, key: EntryKey, score: Score) {
  spec id = (key.0, key.1)

  require is_consistent(before) and before.measurements.row(key) is none
  require identical(after, State {
    ..before,
    measurements: after.measurements,
    standings: after.standings,
  })

  require after.measurements.differs_only_at(before.measurements, key)
    and measurement_is_true(after, key)
  require entry_at(after, key) is some(entry)
    and measurement_at(after, key) is some(measured)
    and is_score_of(score, entry, measured)
    and score.night == key.2
    and if measured.qualifies
        and (before.standings.row(id) is not some(held) or score.order() < held.order()) {
          after.standings.row(id) == some(score)
            and after.standings.differs_only_at(before.standings, id)
        } else {
          identical(after.standings, before.standings)
        }

  claim is_consistent(after)
}
