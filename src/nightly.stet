// The night's work. At midnight each entry is sealed, and then a job measures it. Measuring can
// take seconds, so it isn't done inside a change, where it would hold up every player.
import cores
import error
import json { Json }
import system
import tasks
import time { Date }
import server/http
import server/jobs
import server/saved_state { Operator, Tx }
import ./access
import ./measurement { Survey }
import ./state { database, Entry, EntryKey, State }

data Sealed { player: Text, town_id: Text, night: Date }
Sealed is Json { is_saved = true }

fn Sealed.key(self) -> EntryKey { (@player, @town_id, @night) }

// The courses that are waiting to be measured. A job's owner is its town, since owners take turns,
// and anyone can make more accounts.
data ToMeasure {}

ToMeasure is jobs.Queue {
  // This is stored with each job. If it were changed, courses that were waiting would be stranded.
  name = "measurements by town"
  max_backlog_from_jobs = system.no_limit
  Value = Sealed
}

// A player is owed their measurement, so a job is never given up.
const job_options = jobs.Options {
  give_up: :not_ever,
  max_concurrent: 2,
  max_concurrent_per_owner: 2,  // so that a town that's alone has both
  try_timeout: 10m,
  limits: tasks.Limits { cpu: :total(5m) },
}

// This has to run out before the job's own limit, which would stop the measurement too.
const advice_limits = tasks.Limits { cpu: :total(4m) }

pub fn add_jobs(edit router: http.Router<Text>) {
  router.background(seal_when_due)
  database.background(edit router, measure_in_turns)
  router.background(move_old_jobs)
}

fn seal_when_due() {
  jobs.when_due(database, state => state.unsealed.times(it => it.midnight), seal)
}

fn seal(edit state: State, edit tx: Tx, key: EntryKey) {
  (player, town_id, night) = key
  state.unsealed.remove(key)
  put_in_line(edit tx, Sealed { player, town_id, night })
}

fn put_in_line(edit tx: Tx, sealed: Sealed) { ToMeasure {}.add(edit tx, sealed.town_id, sealed) }

fn measure_in_turns(operator: Operator) {
  ToMeasure {}.run(
    database,
    :exact,
    job => measure(operator, job.value),
    (state, tx, sealed, found) => save(edit state, edit tx, operator, sealed, found),
    job_options,
  )
}

data Outcome { entry: Entry, survey: Survey }

// Returns none if the player has left.
fn measure(operator: Operator, sealed: Sealed) -> Outcome? {
  entry = access.entry_to_measure(operator, try database.state().entries.get(sealed.key()))
  week = database.state().weeks.get(sealed.town_id) else panic("a town is never removed")
  survey = compute(() => Survey(week.town, entry.course))
  Outcome { entry, survey: try_advising(survey, advice_limits, it => it.advised()) }
}

fn interrupted() -> error.Error { error.unavailable("the measuring was interrupted") }

fn compute(work: pure fn() -> Survey) -> Survey { cores.compute(work) else fail interrupted() }

// Returns the survey as it was if `advise` panics or goes over a limit, since advice mustn't cost a
// player their measurement. An interruption still fails the job, which is tried again.
fn try_advising(survey: Survey, limits: tasks.Limits, advise: pure fn(Survey) -> Survey) -> Survey {
  tasks.isolated(
    limits: limits,
    () => compute(() => advise(survey)),
  ) catch tasks.StopReport(report) {
    if report.reason is :canceled | :shutdown { fail interrupted() }
    Log.line("a measurement is saved without advice: {report}")
    survey
  }
}

fn save(edit state: State, edit tx: Tx, operator: Operator, sealed: Sealed, found: Outcome?) {
  Outcome { entry, survey } = found else return
  tx.act_for(operator, sealed.player)
  state.record((tx.user_id, sealed.town_id, sealed.night), entry, survey)
}

// The queue that was used before towns took turns, whose owners are players. Nothing adds to it
// now, but data from that version may still have courses waiting in it.
data OldQueue {}

OldQueue is jobs.Queue {
  name = "measurements"  // Those jobs are stored under this name, so it can never change.
  Value = Sealed
}

// Moves each job of the old queue to its town's line. That's done in the saving step, since only it
// runs in the change that removes the old job. So a crash can't lose a course or queue it twice.
fn move_old_jobs() {
  OldQueue {}.run(
    database,
    :exact,
    call: _ => (),  // There's nothing to work out before the move.
    save: (_, tx, sealed, _) => put_in_line(edit tx, sealed),
    options: jobs.Options { give_up: :not_ever },
  )
}
