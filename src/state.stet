// The stored data, and the rules that it follows.
import time { Date }
import server/members { Members }
import server/private_rows { Private }
import server/saved_state { Tx }
import server/store
import ./calendar
import ./consistency { is_consistent }
import ./course { Course }
import ./measurement { Measurement, Survey }
import ./ranking { Score }
import ./town { Town }

pub const measurer_role = 1

// This may read every account, so it's only for when a measurer leaves. Anyone may join, so it
// doesn't copy them all at once.
pub fn has_measurer(everyone: Members) -> Bool {
  var cursor: Text = ""
  loop {
    page = everyone.list(after: cursor, limit: 100)
    if page.items.any(member => member.role >= measurer_role) { return true }
    cursor = page.next else return false
  }
}

pub data Week { town: Town, closes_at: Moment }

// A player, a town and a night. So there's only room for one course a night.
pub type EntryKey = (Text, Text, Date)

pub data Entry { course: Course, submitted_at: Moment }

pub data UnsealedIndexes { midnight: store.Due }

pub UnsealedIndexes is store.Indexes<EntryKey, Moment> {
  fn add_keys(edit self, _key: EntryKey, due_at: Moment) { @midnight.add(due_at) }
}

// A town, and then the parts of `Score.order`.
pub type Place = (Text, Int, Int, Int, Moment)

pub fn place_in(town_id: Str, score: Score) -> Place {
  (total_cm, barriers, turns, submitted_at) = score.order()
  (town_id, total_cm, barriers, turns, submitted_at)
}

pub data StandingIndexes { place: store.Index<Place> }

pub StandingIndexes is store.Indexes<(Text, Text), Score> {
  fn add_keys(edit self, key: (Text, Text), score: Score) { @place.add(place_in(key.1, score)) }
}

pub type State {
  pub weeks: store.Table<Text, Week> = store.Table(),
  pub entries: store.Table<EntryKey, Private<Entry>> = store.Table(),

  // The entries that their players may still replace, each with the midnight when that ends.
  pub unsealed: store.Table<EntryKey, Moment, store.InMemory, UnsealedIndexes> = store.Table(),
  pub measurements: store.Table<EntryKey, Private<Measurement>> = store.Table(),

  // The best qualifying course, by player and town.
  pub standings: store.Table<(Text, Text), Score, store.InMemory, StandingIndexes> = store.Table(),
}

pub State is store.Tables

pub fn State.is_open(self, town_id: Str, now: Moment) -> Bool {
  @weeks.get(town_id) is some(week) and now < week.closes_at
}

pub fn State.is_sealed(self, key: EntryKey) -> Bool { @entries.has(key) and not @unsealed.has(key) }

// Saves an entry's measurement, and ranks it if it's the player's best in that town.
pub fn State.record(edit self, key: EntryKey, entry: Entry, survey: Survey) {
  // What's ranked is the length that was measured.
  claim every id: (Text, Text) {
    @standings.row(id) == (old @standings).row(id)
      or (id == (key.0, key.1)
        and @standings.row(id)?.total_cm == some(survey.measured.line.total_cm))
  }

  claim if (old @entries).has(key) {
    @measurements.row(key) == some(Private(key.0, survey.measured))
  }

  claim if is_consistent(old self) { is_consistent(self) }

  if not @entries.has(key) { return }  // The player left while it was being measured.
  (player, town_id, night) = key
  week = @weeks.get(town_id) else panic("a town is never removed")
  is_same_entry = @is_sealed(key) and @entries.get(key) == some(Private(player, entry))
  if not is_same_entry or survey.course != entry.course or survey.town != week.town {
    panic("this isn't the course or the town that was measured")
  }

  measured = survey.measured
  @measurements.insert(key, Private(player, measured))
  score = Score {
    night,
    total_cm: measured.line.total_cm,
    barriers: entry.course.barriers.size,
    turns: measured.turns,
    submitted_at: entry.submitted_at,
  }

  if score.improves_on(@standings.get((player, town_id)), week.town.target_cm) {
    @standings.put((player, town_id), score)
  }

  prove if is_consistent(old self) { is_consistent(self) } by {
    consistency.kept_by_recording(old self, self, key, score)
  }
}

pub const database = saved_state.Database<State>.new()

// Deletes a removed member's rows. The library calls it as that member.
pub fn State.remove_member(edit self, edit tx: Tx, _member_id: Str) {
  // A new table won't compile until it's listed here.
  State { weeks: _, entries: _, unsealed: _, measurements: _, standings: _ } = self
  _ = @entries.remove_range(:under(tx.user_id))
  _ = @unsealed.remove_range(:under(tx.user_id))
  _ = @measurements.remove_range(:under(tx.user_id))
  _ = @standings.remove_range(:under(tx.user_id))
}

pub State is saved_state.Stored {
  keeps_members = true
  keeps_jobs = true

  // This runs after every change, whichever route or job made it. If a rule is broken, nothing is
  // saved.
  fn rules(before: State, after: State, edit tx: Tx) {
    // A new table won't compile until it's listed here.
    State { weeks, entries, unsealed, measurements, standings } = after

    towns_are_fixed = weeks.all_old_rows(before.weeks, _ => false)
    kept_towns_are_fixed = tx.keeps_rule("a town never changes", towns_are_fixed)
    proved require kept_towns_are_fixed

    by_measurer = weeks.all_changes(before.weeks, (_, _, _) => tx.role >= measurer_role)
    tx.guard_rule("only a measurer posts a town", by_measurer)

    gave_up_role = tx.role >= measurer_role and tx.members.get(tx.user_id)?.role != some(tx.role)
    tx.guard_rule("the last measurer can't leave", not gave_up_role or has_measurer(tx.members))

    own_entries = entries.all_changes(before.entries, ((player, _, _), _, entry) => {
      player == tx.user_id and (entry is not some(saved) or saved.owner == player)
    })

    kept_own_entries = tx.keeps_rule("a player can change only their own courses", own_entries)
    proved require kept_own_entries

    in_time = entries.all_changes(before.entries, ((_, town_id, night), _, entry) => {
      entry is none or (night == calendar.tonight(tx.now) and before.is_open(town_id, tx.now))
    })

    kept_in_time = tx.keeps_rule("a course is entered for tonight, in a town that's open", in_time)
    proved require kept_in_time

    stays_sealed = entries.all_changes(before.entries, (key, _, entry) => {
      entry is none or not before.is_sealed(key)
    })

    kept_stays_sealed = tx.keeps_rule("a sealed course can't be replaced", stays_sealed)
    proved require kept_stays_sealed

    // If one weren't waiting, nothing would ever seal it or measure it.
    is_due = entries.all_changes(before.entries, (key, _, entry) => {
      entry is none or unsealed.get(key) == some(calendar.midnight(key.2))
    })

    kept_is_due = tx.keeps_rule("a course that's entered is due at its night's end", is_due)
    proved require kept_is_due

    never_unsealed = unsealed.all_changes(before.unsealed, (key, _, due_at) => {
      due_at is none or (due_at == some(calendar.midnight(key.2)) and not before.is_sealed(key))
    })

    kept_never_unsealed = tx.keeps_rule("a course is never put off, or unsealed", never_unsealed)
    proved require kept_never_unsealed

    // A course that was sealed early could be measured, removed and entered again the same day.
    never_early = unsealed.all_changes(before.unsealed, (key, _, due_at) => {
      due_at is not none or not entries.has(key) or tx.now >= calendar.midnight(key.2)
    })

    tx.guard_rule("a course isn't sealed before its night's end", never_early)

    measured_once = measurements.all_changes(before.measurements, (key, earlier, measured) => {
      if measured is none {
        not entries.has(key)
      } else {
        earlier is none and before.is_sealed(key)
      }
    })

    kept_measured_once =
      tx.keeps_rule("a course is measured once, after it's sealed", measured_once)
    proved require kept_measured_once

    far_enough = standings.all_changes(before.standings, ((_, town_id), _, score) => {
      score is not some(ranked)
        or (weeks.get(town_id) is some(week) and ranked.total_cm >= week.town.target_cm)
    })

    kept_far_enough =
      tx.keeps_rule("a course that's shorter than the target is never ranked", far_enough)
    proved require kept_far_enough

    // Only tests skip their proofs, to break the rules above on purpose.
    if not tx.skips_proof {
      proved require if is_consistent(before) { is_consistent(after) }
    }
  }
}
