// The team's days are Lagos's, which is an hour ahead of UTC all year.
import time

pub const zone = "Africa/Lagos"

const utc_offset = 1h

pub fn date(at: Moment) -> time.Date { time.date(at + utc_offset) }

// The midnight that begins the last `day_count` days, of which today is one.
pub fn start_of_last(day_count: Int, now: Moment) -> Moment {
  date(now).start_of_day() - utc_offset - 24h * (day_count - 1)
}

expect start_of_last(1, Moment.epoch() + 23h) == Moment.epoch() + 23h
expect start_of_last(2, Moment.epoch() + 46h) == Moment.epoch() - 1h
