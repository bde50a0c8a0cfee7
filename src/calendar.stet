// A night is named by its date in UTC, and its courses are measured at the midnight that ends it.
import time { Date }

const nights_in_a_week = 7

pub fn tonight(now: Moment) -> Date { time.date(now) }

pub fn midnight(night: Date) -> Moment { night.start_of_day() + 24h }

// A town closes at the seventh midnight after it's posted.
pub fn closing_time(posted_at: Moment) -> Moment {
  midnight(tonight(posted_at)) + 24h * (nights_in_a_week - 1)
}

test "a week has seven midnights, however late in the day it begins" {
  posted_at = time.parse(each("2027-02-25T00:00:00Z", "2027-02-25T23:59:59.999Z"))
  expect posted_at.map(at => closing_time(at)) == time.parse("2027-03-04T00:00:00Z")
}
