// The stored data, and the rules that it follows.
import time { Date }
import server/private_rows { Private }
import server/saved_state { Tx }
import server/store
import ./calendar
import ./course { Course }
import ./town { Town }

pub const measurer_role = 1

pub data Week { town: Town, closes_at: Moment }

// A player, a town and a night. So there's only room for one course a night.
pub type EntryKey = (Text, Text, Date)

pub data Entry { course: Course, submitted_at: Moment }

pub type State {
  pub weeks: store.Table<Text, Week> = store.Table(),
  pub entries: store.Table<EntryKey, Private<Entry>> = store.Table(),
}

pub State is store.Tables

pub fn State.is_open(self, town_id: Str, now: Moment) -> Bool {
  @weeks.get(town_id) is some(week) and now < week.closes_at
}

pub const database = saved_state.Database<State>.new()

// Deletes a removed member's rows. The library calls it as that member.
pub fn State.remove_member(edit self, edit tx: Tx, _member_id: Str) {
  State { weeks: _, entries: _ } = self  // A new table won't compile until it's listed here.
  _ = @entries.remove_range(:under(tx.user_id))
}

pub State is saved_state.Stored {
  keeps_members = true

  // This runs after every change, whichever route or job made it. If a rule is broken, nothing is
  // saved.
  fn rules(before: State, after: State, edit tx: Tx) {
    State { weeks, entries } = after  // A new table won't compile until it's listed here.

    towns_are_fixed = weeks.all_old_rows(before.weeks, _ => false)
    tx.guard_rule("a town never changes", towns_are_fixed)

    by_measurer = weeks.all_changes(before.weeks, (_, _, _) => tx.role >= measurer_role)
    tx.guard_rule("only a measurer posts a town", by_measurer)

    own_entries = entries.all_changes(before.entries, ((player, _, _), _, entry) => {
      player == tx.user_id and (entry is not some(saved) or saved.owner == player)
    })

    tx.guard_rule("a player can change only their own courses", own_entries)

    in_time = entries.all_changes(before.entries, ((_, town_id, night), _, entry) => {
      entry is none or (night == calendar.tonight(tx.now) and before.is_open(town_id, tx.now))
    })

    tx.guard_rule("a course is entered for tonight, in a town that's open", in_time)
  }
}
