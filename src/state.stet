// The stored data, and the rules that it follows.
import server/saved_state { Tx }
import server/store
import ./town { Town }

pub const measurer_role = 1

pub data Week { town: Town, closes_at: Moment }

pub type State { pub weeks: store.Table<Text, Week> = store.Table() }
pub State is store.Tables

pub const database = saved_state.Database<State>.new()

// Deletes a removed member's rows. The library calls it as that member.
pub fn State.remove_member(edit self, edit _tx: Tx, _member_id: Str) {
  State { weeks: _ } = self  // A new table won't compile until it's listed here.
}

pub State is saved_state.Stored {
  keeps_members = true

  // This runs after every change, whichever route or job made it. If a rule is broken, nothing is
  // saved.
  fn rules(before: State, after: State, edit tx: Tx) {
    State { weeks } = after  // A new table won't compile until it's listed here.

    towns_are_fixed = weeks.all_old_rows(before.weeks, _ => false)
    tx.guard_rule("a town never changes", towns_are_fixed)

    by_measurer = weeks.all_changes(before.weeks, (_, _, _) => tx.role >= measurer_role)
    tx.guard_rule("only a measurer posts a town", by_measurer)
  }
}
