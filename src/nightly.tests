import sim
import ./course { Course }
import ./measurement { Measurement }
import ./samples { far_route, the_u }

fn survey() -> Survey { Survey(the_u(), Course { route: far_route(), barriers: [] }) }

test "advice changes nothing else in a measurement" {
  advised = try_advising(advice_limits, () => survey().advised()) else panic("it was stopped")
  expect advised.measured.advice is not none
  expect Measurement { ..advised.measured, advice: none } == survey().measured
}

test "advice that panics doesn't stop the night's job" {
  sim.allow_panics(1)
  expect try_advising(advice_limits, () => panic("a bug in the advice")) is none
}

fn advise_forever() -> Survey {
  var advised = survey()
  while advised.measured.line.total_cm > 0 { advised = advised.advised() }
  advised
}

test "advice that never ends doesn't stop the night's job" {
  sim.allow_panics(2)  // The computation is stopped, and so is the task that waits for it.
  expect try_advising(tasks.Limits { cpu: :total(100ms) }, () => advise_forever()) is none
}

test "advice runs out of time well before its job does" {
  :total(for_advice) = advice_limits.cpu else panic("it has no limit")
  :total(for_job) = job_options.limits.cpu else panic("it has no limit")
  expect for_advice + 1m <= for_job
}

test "advice that's interrupted isn't given up" {
  expect tasks.limit_waits(
    0s,
    () => try_advising(advice_limits, () => survey().advised()),
  ) fails error.Error { status: 503, .. }
}
