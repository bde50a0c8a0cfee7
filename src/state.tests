// These tests break each rule in `State.rules` on purpose. The routes never do, so nothing else
// would notice if a rule were weakened or removed.
import sim
import tasks
import ./measurement { measure }
import ./samples { across_low_road, high_route, ladder }

fn week() -> Week { Week { town: ladder(), closes_at: Moment.epoch() + 168h } }

fn with_one_town() -> State {
  var state = State {}
  state.weeks.insert("ladder", week())
  state
}

fn is_allowed(user_id: Str, make_edit: fn(edit State)) -> Bool {
  is_allowed_from(with_one_town(), user_id, make_edit)
}

fn add_measurer(edit tx: Tx) {
  member = members.add_account(edit tx, "measurer", members.no_password(), database)
  members.set_role(edit tx, member.id, measurer_role, members.allowed_by_app(), database)
}

// Returns whether the rules let `user_id` make this edit. The town's first day begins at the epoch.
fn is_allowed_from(
  before: State,
  user_id: Str,
  make_edit: fn(edit State),
  now: Moment = Moment.epoch(),
) -> Bool {
  role = if user_id == "measurer" { measurer_role } else { 0 }
  var after = copy before, tx = saved_state.fake_tx(user_id, now, role)
  add_measurer(edit tx)
  make_edit(edit after)
  saved_state.run_rules(before, after, edit tx)
  tx.broken_rule is none
}

test "a town never changes" {
  expect not is_allowed("measurer", state => state.weeks.remove("ladder"))
  expect not is_allowed("measurer", state => {
    _ = state.weeks.update("ladder", posted => { posted.town.target_cm = 1 })
  })
}

test "only a measurer posts a town" {
  expect is_allowed("measurer", state => state.weeks.insert("next", week()))
  expect not is_allowed("ann", state => state.weeks.insert("next", week()))
}

test "the last measurer can't leave" {
  (role, another_remains) = (each(0, measurer_role), each(false, true))
  var tx = saved_state.fake_tx("gone", Moment.epoch(), role)
  _ = members.add_account(edit tx, "ann", members.no_password(), database)
  if another_remains { add_measurer(edit tx) }
  saved_state.run_rules(State {}, State {}, edit tx)
  expect (tx.broken_rule is none) == (role == 0 or another_remains)
}

test "a measurer is found, however many players joined first" {
  var tx = saved_state.fake_tx("", Moment.epoch())
  for i in 0..each(0, 99, 100, 250) {
    _ = members.add_account(edit tx, "player{i}", members.no_password(), database)
  }

  expect not has_measurer(tx.members)
  add_measurer(edit tx)
  expect has_measurer(tx.members)
}

// Ann's entry for a night, of which the first is 0.
fn key(night: Int, town_id: Str = "ladder") -> EntryKey {
  ("ann", town_id, Date.from_day_number(night))
}

fn enter(edit state: State, entry_key: EntryKey, owner: Str = "ann") {
  entry = Entry {
    course: Course { route: high_route(), barriers: [] },
    submitted_at: Moment.epoch(),
  }

  state.entries.put(entry_key, Private(owner, entry))
  state.unsealed.put(entry_key, calendar.midnight(entry_key.2))
}

test "a player can change only their own courses" {
  expect is_allowed("ann", state => enter(edit state, key(0)))
  expect not is_allowed("bo", state => enter(edit state, key(0)))
  expect not is_allowed("ann", state => enter(edit state, key(0), owner: "bo"))
}

test "a course is entered for tonight, in a town that's open" {
  expect not is_allowed("ann", state => enter(edit state, key(each(-1, 1))))
  expect not is_allowed("ann", state => enter(edit state, key(0, "nowhere")))
}

// Ann has entered a course for the first night.
fn with_entry(is_sealed: Bool) -> State {
  var state = with_one_town()
  enter(edit state, key(0))
  if is_sealed { state.unsealed.remove(key(0)) }
  state
}

test "a sealed course can't be replaced" {
  is_sealed = each(false, true)
  entry = Entry {
    course: Course { route: high_route(), barriers: [] },
    submitted_at: Moment.epoch() + 1s,
  }

  replaced = is_allowed_from(with_entry(is_sealed), "ann", state => {
    state.entries.put(key(0), Private("ann", entry))
  })

  expect replaced == not is_sealed
}

test "a course that's entered is due at its night's end" {
  expect not is_allowed("ann", state => {
    enter(edit state, key(0))
    state.unsealed.remove(key(0))
  })
}

test "a course is never put off, or unsealed" {
  (waiting, sealed) = (with_entry(false), with_entry(true))
  expect not is_allowed_from(
    waiting,
    "ann",
    state => state.unsealed.put(key(0), Moment.epoch() + 48h),
  )
  expect not is_allowed_from(
    sealed,
    "ann",
    state => state.unsealed.put(key(0), Moment.epoch() + 24h),
  )
}

test "a course isn't sealed before its night's end" {
  late_by = each(-1ms, 0ms, 48h)
  now = Moment.epoch() + 24h + late_by
  is_sealed = is_allowed_from(with_entry(false), "", state => state.unsealed.remove(key(0)), now)
  expect is_sealed == (late_by >= 0ms)
}

fn put_measurement(edit state: State, cm: Int) {
  course = Course { route: high_route(), barriers: [] }
  measured = Measurement { ..measure(ladder(), course), route_cm: cm }
  state.measurements.put(key(0), Private("ann", measured))
}

test "a course is measured once, after it's sealed" {
  var sealed = with_entry(true)
  expect is_allowed_from(sealed, "ann", state => put_measurement(edit state, 1))
  expect not is_allowed_from(with_entry(false), "ann", state => put_measurement(edit state, 1))
  put_measurement(edit sealed, 1)
  expect not is_allowed_from(sealed, "ann", state => put_measurement(edit state, 2))
  expect not is_allowed_from(sealed, "ann", state => state.measurements.remove(key(0)))
}

test "a course that's shorter than the target is never ranked" {
  total_cm = each(24_999, 25_000)
  score = Score { night: key(0).2, total_cm, barriers: 0, turns: 0, submitted_at: Moment.epoch() }
  is_ranked = is_allowed("ann", state => state.standings.put(("ann", "ladder"), score))
  expect is_ranked == (total_cm == 25_000)
}

// Returns whether a measurement of this town and course is saved under Ann's entry.
fn is_recorded(is_sealed: Bool, town: Town, course: Course, entered: Course) -> Bool {
  tasks.isolated(() => {
    var state = with_entry(is_sealed)
    state.record(
      key(0),
      Entry { course: entered, submitted_at: Moment.epoch() },
      Survey(town, course),
    )
    state.measurements.has(key(0))
  }) catch _ {
    false
  }
}

test "a measurement is only saved under its own town and course, once that's sealed" {
  sim.allow_panics(3)  // Each refusal is one.
  own = Course { route: high_route(), barriers: [] }
  other = Course { ..own, barriers: [across_low_road(5000)] }
  expect is_recorded(true, ladder(), own, own)
  expect not is_recorded(false, ladder(), own, own)
  expect not is_recorded(true, Town { ..ladder(), target_cm: 1 }, own, own)
  expect not is_recorded(true, ladder(), other, each(own, other))
}
