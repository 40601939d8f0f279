// A day of March 2027 and a time in Lagos. The 1st is the Monday on which a scene starts.
pub fn march(day: Int, hour: Int, minute: Int = 0) -> Moment {
  Moment.from_seconds(1_803_855_600) + 24h * (day - 1) + 1h * hour + 1m * minute
}

pub fn between(start: Moment, end: Moment) -> AgreedTime { AgreedTime { start, end } }

fn refusal_at_ten(agreed: AgreedTime) -> Text { agreed.refusal(march(1, 10)) else "" }

test "a time that can't be agreed is refused with what's wrong" {
  expect refusal_at_ten(between(march(1, 14), march(1, each(13, 14))))
    == "The agreed end has to be after the start."
  expect refusal_at_ten(between(march(1, 8), march(1, 10)))
    == "The agreed end has to be in the future."
  expect refusal_at_ten(AgreedTime { start: march(1, each(9, 10)) })
    == "The agreed start has to be in the future."
  expect refusal_at_ten(AgreedTime { start: march(31, 10, minute: 1) })
    == "The agreed start can be at most 30 days ahead."
  expect refusal_at_ten(between(march(2, 9), march(31, 10, minute: 1)))
    == "The agreed end can be at most 30 days ahead."
  expect refusal_at_ten(between(march(2, 9) + 1s, march(2, 10))).contains("to the minute")
  expect refusal_at_ten(between(march(2, 9), march(2, 10) + 1ms)).contains("to the minute")
}

test "a time may have begun already, and may be exactly 30 days ahead" {
  expect refusal_at_ten(
    each(
      AgreedTime {},
      between(march(1, 9), march(1, 10, minute: 1)),
      AgreedTime { start: march(31, 10) },
      AgreedTime { end: march(31, 10) },
    )
  ) == ""
}

test "a trip is early before the start, and late from the end on" {
  ends = [march(1, 14) - 1ms, march(1, 14), march(1, 16) - 1ms, march(1, 16)]
  (agreed, labels) = each(
    (between(march(1, 14), march(1, 16)), "Early, On time, On time, Late"),
    (AgreedTime { start: march(1, 14) }, "Early, On time, On time, On time"),
    (AgreedTime { end: march(1, 16) }, "On time, On time, On time, Late"),
    (AgreedTime {}, ""),
  )

  expect ends.filter_map(at => agreed.timing(at)).map(it => Text(it.label)).join(", ") == labels
}

test "a time is put in words by Lagos's days and clock" {
  expect between(march(2, 14), march(2, 16)).in_words() == "Tuesday, Mar 2, 14:00 to 16:00"
  expect AgreedTime { start: march(7, 0, minute: 5) }.in_words() == "from Sunday, Mar 7, 00:05"
  expect AgreedTime { end: march(1, 12) }.in_words() == "before Monday, Mar 1, 12:00"
  expect between(march(1, 23), march(2, 0)).in_words()
    == "Monday, Mar 1, 23:00 to Tuesday, Mar 2, 00:00"
  expect between(march(2 - 365, 14), march(2, 16)).in_words()
    == "Monday, Mar 2, 2026, 14:00 to Tuesday, Mar 2, 2027, 16:00"
}

test "any time that a caller sends can be judged and put in words" (
  agreed: AgreedTime,
  now: Moment,
) {
  _ = agreed.refusal(now)
  expect (agreed.in_words() == "none") != agreed.is_set()
}
