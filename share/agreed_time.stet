// When the customer has agreed to take a parcel.
import time
import ./lagos
import ./timing { Timing }

const furthest_ahead = 30 * 24h
const time_for_traffic = 2h

// One that has neither a start nor an end stands for no agreed time. The end isn't part of it.
pub data AgreedTime { start: Moment? = none, end: Moment? = none }

pub fn AgreedTime.is_set(self) -> Bool { @start is not none or @end is not none }

pub fn AgreedTime.is_too_soon_to_send(self, now: Moment) -> Bool {
  @start is some(start) and start - now > time_for_traffic
}

pub fn AgreedTime.has_ended(self, now: Moment) -> Bool { @end is some(end) and now >= end }

// Judges a trip that ended then. It's none if no time was agreed.
pub fn AgreedTime.timing(self, ended_at: Moment) -> Timing? {
  if not @is_set() { return none }
  if @start is some(start) and ended_at < start { return :early }
  if @has_ended(ended_at) { :late } else { :on_time }
}

// Returns why a job can't be given this time now, or none if it can.
pub fn AgreedTime.refusal(self, now: Moment) -> Text? {
  if not is_whole_minute(@start) or not is_whole_minute(@end) {
    return "Give the agreed time to the minute, with no seconds."
  }

  if @start is some(start) and @end is some(end) and end <= start {
    return "The agreed end has to be after the start."
  }

  last = try (if @end is none { @start } else { @end })
  name = if @end is none { "start" } else { "end" }
  if last <= now { return "The agreed {name} has to be in the future." }
  if last - now > furthest_ahead { return "The agreed {name} can be at most 30 days ahead." }
  none
}

fn is_whole_minute(at: Moment?) -> Bool { at is not some(it) or it.micros() % 60_000_000 == 0 }

// The server's refusals quote this too, so it doesn't go by the reader's language or time zone.
pub fn AgreedTime.in_words(self) -> Text {
  match (@start, @end) {
    (none, none) => "none"
    (some(start), none) => "from {day_and_clock(start)}"
    (none, some(end)) => "before {day_and_clock(end)}"
    (some(start), some(end)) if lagos.date(start) == lagos.date(end) =>
      "{day_and_clock(start)} to {lagos.clock(end)}"
    (some(start), some(end)) => {
      // A start can be any time in the past, so a mistyped year has to show.
      has_year = lagos.date(start).year != lagos.date(end).year
      "{day_and_clock(start, has_year: has_year)} to {day_and_clock(end, has_year: has_year)}"
    }
  }
}

const weekdays: [Str] = [
  "Monday", "Tuesday", "Wednesday", "Thursday", "Friday", "Saturday", "Sunday",
]

fn day_and_clock(at: Moment, has_year: Bool = false) -> Text {
  date = lagos.date(at)
  (weekday, month) = (weekdays[date.weekday() - 1], time.month_names[date.month - 1][..3])
  year = if has_year { ", {date.year}" } else { "" }
  "{weekday}, {month} {date.day}{year}, {lagos.clock(at)}"
}
