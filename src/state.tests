// These tests break each rule in `State.rules` on purpose. The routes never do, so nothing else
// would notice if a rule were weakened or removed.
import ./samples { ladder }

fn week() -> Week { Week { town: ladder(), closes_at: Moment.epoch() + 168h } }

// Returns whether the rules let `user_id` make this edit, starting from a State with one town.
fn is_allowed(user_id: Str, make_edit: fn(edit State)) -> Bool {
  var before = State {}
  before.weeks.insert("ladder", week())
  role = if user_id == "measurer" { measurer_role } else { 0 }
  var after = copy before, tx = saved_state.fake_tx(user_id, Moment.epoch(), role)
  make_edit(edit after)
  saved_state.run_rules(before, after, edit tx)
  tx.broken_rule is none
}

test "a town never changes" {
  expect not is_allowed("measurer", state => state.weeks.remove("ladder"))
  expect not is_allowed("measurer", state => {
    _ = state.weeks.update("ladder", posted => { posted.town.target_cm = 1 })
  })
}

test "only a measurer posts a town" {
  expect is_allowed("measurer", state => state.weeks.insert("next", week()))
  expect not is_allowed("ann", state => state.weeks.insert("next", week()))
}
