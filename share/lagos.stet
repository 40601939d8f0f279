// The team's days are Lagos's, which is an hour ahead of UTC all year.
import time

pub const zone = "Africa/Lagos"

const utc_offset = 1h

pub fn date(at: Moment) -> time.Date { time.date(at + utc_offset) }

// Some whole days, from one midnight up to another, which isn't included.
pub data Days { start: Moment, end: Moment }

pub fn Days.has(self, at: Moment) -> Bool { @start <= at < @end }

// The last `day_count` days, of which today is one. Saved times can be later than that, if midnight
// passes during a query or the clock has been set back.
pub fn last_days(day_count: Int, now: Moment) -> Days {
  end = date(now).start_of_day() - utc_offset + 24h
  Days { start: end - 24h * day_count, end }
}

expect last_days(1, Moment.epoch() + 23h).start == Moment.epoch() + 23h

expect last_days(2, Moment.epoch() + 46h)
  == Days { start: Moment.epoch() - 1h, end: Moment.epoch() + 47h }
