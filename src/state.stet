// The stored data, and the rules that it follows.
import time { Date }
import server/private_rows { Private }
import server/saved_state { Tx }
import server/store
import ./calendar
import ./course { Course }
import ./measurement { Measurement }
import ./town { Town }

pub const measurer_role = 1

pub data Week { town: Town, closes_at: Moment }

// A player, a town and a night. So there's only room for one course a night.
pub type EntryKey = (Text, Text, Date)

pub data Entry { course: Course, submitted_at: Moment }

pub data UnsealedIndexes { midnight: store.Due }

pub UnsealedIndexes is store.Indexes<EntryKey, Moment> {
  fn add_keys(edit self, _key: EntryKey, due_at: Moment) { @midnight.add(due_at) }
}

pub type State {
  pub weeks: store.Table<Text, Week> = store.Table(),
  pub entries: store.Table<EntryKey, Private<Entry>> = store.Table(),

  // The entries that their players may still replace, each with the midnight when that ends.
  pub unsealed: store.Table<EntryKey, Moment, store.InMemory, UnsealedIndexes> = store.Table(),
  pub measurements: store.Table<EntryKey, Private<Measurement>> = store.Table(),
}

pub State is store.Tables

pub fn State.is_open(self, town_id: Str, now: Moment) -> Bool {
  @weeks.get(town_id) is some(week) and now < week.closes_at
}

pub fn State.is_sealed(self, key: EntryKey) -> Bool { @entries.has(key) and not @unsealed.has(key) }

// Saves the measurement of an entry of the player whom the change is for.
pub fn State.record(edit self, tx: Tx, town_id: Str, night: Date, measured: Measurement) {
  key: EntryKey = (tx.user_id, town_id, night)
  if not @entries.has(key) { return }  // The player left while it was being measured.
  @measurements.insert(key, Private(tx.user_id, measured))
}

pub const database = saved_state.Database<State>.new()

// Deletes a removed member's rows. The library calls it as that member.
pub fn State.remove_member(edit self, edit tx: Tx, _member_id: Str) {
  // A new table won't compile until it's listed here.
  State { weeks: _, entries: _, unsealed: _, measurements: _ } = self
  _ = @entries.remove_range(:under(tx.user_id))
  _ = @unsealed.remove_range(:under(tx.user_id))
  _ = @measurements.remove_range(:under(tx.user_id))
}

pub State is saved_state.Stored {
  keeps_members = true
  keeps_jobs = true

  // This runs after every change, whichever route or job made it. If a rule is broken, nothing is
  // saved.
  fn rules(before: State, after: State, edit tx: Tx) {
    // A new table won't compile until it's listed here.
    State { weeks, entries, unsealed: _, measurements } = after

    towns_are_fixed = weeks.all_old_rows(before.weeks, _ => false)
    tx.guard_rule("a town never changes", towns_are_fixed)

    by_measurer = weeks.all_changes(before.weeks, (_, _, _) => tx.role >= measurer_role)
    tx.guard_rule("only a measurer posts a town", by_measurer)

    own_entries = entries.all_changes(before.entries, ((player, _, _), _, entry) => {
      player == tx.user_id and (entry is not some(saved) or saved.owner == player)
    })

    tx.guard_rule("a player can change only their own courses", own_entries)

    in_time = entries.all_changes(before.entries, ((_, town_id, night), _, entry) => {
      entry is none or (night == calendar.tonight(tx.now) and before.is_open(town_id, tx.now))
    })

    tx.guard_rule("a course is entered for tonight, in a town that's open", in_time)

    stays_sealed = entries.all_changes(before.entries, (key, _, entry) => {
      entry is none or not before.is_sealed(key)
    })

    tx.guard_rule("a sealed course can't be replaced", stays_sealed)

    measured_once = measurements.all_changes(before.measurements, (key, earlier, measured) => {
      if measured is none {
        not entries.has(key)
      } else {
        earlier is none and before.is_sealed(key)
      }
    })

    tx.guard_rule("a course is measured once, after it's sealed", measured_once)
  }
}
