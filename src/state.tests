// These tests break each rule in `State.rules` on purpose. The routes never do, so nothing else
// would notice if a rule were weakened or removed.
import ./samples { high_route, ladder }

fn week() -> Week { Week { town: ladder(), closes_at: Moment.epoch() + 168h } }

// Returns whether the rules let `user_id` make this edit, starting from a State with one town.
fn is_allowed(user_id: Str, make_edit: fn(edit State)) -> Bool {
  var before = State {}
  before.weeks.insert("ladder", week())
  role = if user_id == "measurer" { measurer_role } else { 0 }
  var after = copy before, tx = saved_state.fake_tx(user_id, Moment.epoch(), role)
  make_edit(edit after)
  saved_state.run_rules(before, after, edit tx)
  tx.broken_rule is none
}

test "a town never changes" {
  expect not is_allowed("measurer", state => state.weeks.remove("ladder"))
  expect not is_allowed("measurer", state => {
    _ = state.weeks.update("ladder", posted => { posted.town.target_cm = 1 })
  })
}

test "only a measurer posts a town" {
  expect is_allowed("measurer", state => state.weeks.insert("next", week()))
  expect not is_allowed("ann", state => state.weeks.insert("next", week()))
}

// Ann's entry for a night, of which the first is 0.
fn key(night: Int, town_id: Str = "ladder") -> EntryKey {
  ("ann", town_id, Date.from_day_number(night))
}

fn enter(edit state: State, entry_key: EntryKey, owner: Str = "ann") {
  entry = Entry {
    course: Course { route: high_route(), barriers: [] },
    submitted_at: Moment.epoch(),
  }

  state.entries.put(entry_key, Private(owner, entry))
}

test "a player can change only their own courses" {
  expect is_allowed("ann", state => enter(edit state, key(0)))
  expect not is_allowed("bo", state => enter(edit state, key(0)))
  expect not is_allowed("ann", state => enter(edit state, key(0), owner: "bo"))
}

test "a course is entered for tonight, in a town that's open" {
  expect not is_allowed("ann", state => enter(edit state, key(each(-1, 1))))
  expect not is_allowed("ann", state => enter(edit state, key(0, "nowhere")))
}
