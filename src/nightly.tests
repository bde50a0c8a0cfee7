import sim
import ./course { Course }
import ./measurement { Measurement }
import ./samples { far_route, the_u }

fn survey() -> Survey { Survey(the_u(), Course { route: far_route(), barriers: [] }) }

test "advice changes nothing else in a measurement" {
  advised = try_advising(survey(), advice_limits, it => it.advised())
  expect advised.measured.advice is not none
  expect Measurement { ..advised.measured, advice: none } == survey().measured
}

test "advice that panics leaves the measurement as it was" {
  sim.allow_panics(1)
  expect try_advising(survey(), advice_limits, _ => panic("a bug in the advice")) == survey()
}

fn advise_forever(first: Survey) -> Survey {
  var advised = copy first
  while advised.measured.line.total_cm > 0 { advised = advised.advised() }
  advised
}

test "advice that never ends leaves the measurement as it was" {
  sim.allow_panics(2)  // The computation is stopped, and so is the task that waits for it.
  expect try_advising(survey(), tasks.Limits { cpu: :total(100ms) }, advise_forever) == survey()
}

test "advice runs out of time well before its job does" {
  :total(for_advice) = advice_limits.cpu else panic("it has no limit")
  :total(for_job) = job_options.limits.cpu else panic("it has no limit")
  expect for_advice + 1m <= for_job
}

test "advice that's interrupted isn't given up" {
  expect tasks.limit_waits(
    0s,
    () => try_advising(survey(), advice_limits, it => it.advised()),
  ) fails error.Error { status: 503, .. }
}
