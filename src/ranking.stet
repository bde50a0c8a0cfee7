// Which courses qualify, and which of two is better.
import time { Date }
import ./town { Target }

// What's public about a measured course. It doesn't give away the route or the barriers' places.
pub data Score { night: Date, total_cm: Int, barriers: Int, turns: Int, submitted_at: Moment }

pub fn qualifies(total_cm: Int, target_cm: Target) -> Bool { total_cm >= target_cm }

// Among courses that qualify, the lowest comes first: the closest, then the simplest, then the
// earliest.
pub fn Score.order(self) -> (Int, Int, Int, Moment) {
  (@total_cm, @barriers, @turns, @submitted_at)
}

// Whether a new score takes the place of the one that a player holds, if they hold any.
pub fn Score.improves_on(self, held: Score?, target_cm: Target) -> Bool {
  // A player's first qualifying course is ranked, and they never lose their place to a longer one.
  claim if held is none { result == (@total_cm >= target_cm) }
  claim if held is some(best) and result { target_cm <= @total_cm <= best.total_cm }
  claim if held is some(best) and target_cm <= @total_cm < best.total_cm { result }

  qualifies(@total_cm, target_cm) and (held is not some(best) or @order() < best.order())
}
