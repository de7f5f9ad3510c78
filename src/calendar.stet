// The dates that commands run on, and how long an offer lasts.
import time { Date }

const korea_offset = 9h  // Korea has no summer time.
const offer_days = 7

// A date that a command can run on.
pub type Today = Date where 2000 <= it.year <= 2999, "must be in the years 2000 to 2999"

// Returns none if no command can run on that date, as when a terminal's clock has been reset.
pub fn today_in_korea(now: Moment) -> Today? { Today.of(time.date(now + korea_offset)) }

// The last day of an offer that's made today.
pub fn last_day_from(today: Today) -> Date {
  claim result.day_number() == today.day_number() + 7

  today.plus_days(offer_days) else panic("dates go on until the year 9999")
}
