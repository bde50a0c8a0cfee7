fn score(total_cm: Int, barriers: Int = 2, turns: Int = 5, minute: Int = 0) -> Score {
  submitted_at = Moment.epoch() + 1m * minute
  Score { night: time.date(submitted_at), total_cm, barriers, turns, submitted_at }
}

test "a centimeter short never qualifies, and exactly far enough does" {
  expect not score(4999).improves_on(each(none, some(score(900_000))), 5000)
  expect score(5000).improves_on(each(none, some(score(5001))), 5000)
}

test "closeness comes before barriers, barriers before turns, and turns before time" {
  ranked = [
    score(5000, barriers: 9, turns: 9, minute: 9),
    score(5001, barriers: 1, turns: 9, minute: 9),
    score(5001, barriers: 2, turns: 1, minute: 9),
    score(5001, barriers: 2, turns: 2, minute: 1),
    score(5001, barriers: 2, turns: 2, minute: 2),
  ]

  (i, j) = (each(0..5), each(0..5))
  expect ranked[i].improves_on(ranked[j], 5000) == (i < j)
}
