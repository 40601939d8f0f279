// The team's days are Lagos's, which is an hour ahead of UTC all year.
import time

pub const zone = "Africa/Lagos"

const utc_offset = 1h

// For claims. The number of the day in Lagos, where 1 January 1970 is 0. It's worked out apart from
// the code below.
pub spec fn day_number(at: Moment) -> Int {
  (at.micros() + 3_600_000_000).floor_div(86_400_000_000)
}

// From 1970 to about the year 9000. A Date can't hold every Moment.
pub spec fn is_in_calendar(at: Moment) -> Bool { 0 <= day_number(at) <= 2_500_000 }

pub fn date(at: Moment) -> time.Date {
  claim if -719_528 <= day_number(at) <= 2_932_896 { result.day_number() == day_number(at) }

  time.date(at + utc_offset)
}

// The hour and the minute, as in "09:05".
pub fn clock(at: Moment) -> Text {
  shown = time.time_of_day(at + utc_offset)
  "{shown.hour.zero_pad(2)}:{shown.minute.zero_pad(2)}"
}

pub fn moment_at(day: time.Date, of_day: time.TimeOfDay) -> Moment { day.at(of_day) - utc_offset }

// Some whole days, from one midnight up to another, which isn't included.
pub data Days { start: Moment, end: Moment }

pub fn Days.has(self, at: Moment) -> Bool { @start <= at < @end }

pub fn whole_day(day: time.Date) -> Days {
  claim every at: Moment { result.has(at) == (day_number(at) == day.day_number()) }

  start = day.start_of_day() - utc_offset
  Days { start, end: start + 24h }
}

// The last `day_count` days, of which today is one. Saved times can be later than that, if midnight
// passes during a query or the clock has been set back.
pub fn last_days(day_count: Int, now: Moment) -> Days {
  claim if is_in_calendar(now) and 1 <= day_count <= 366 {
    every at: Moment {
      result.has(at) == (day_number(now) - day_count < day_number(at) <= day_number(now))
    }
  }

  end = whole_day(date(now)).end
  Days { start: end - 24h * day_count, end }
}

expect last_days(1, Moment.epoch() + 23h).start == Moment.epoch() + 23h

expect last_days(2, Moment.epoch() + 46h)
  == Days { start: Moment.epoch() - 1h, end: Moment.epoch() + 47h }
