// The stretches of time that the figures can cover. Each ends with today.

pub table Period | label: Str | day_count: Int {
  today          | "Today"    | 1
  week           | "7 days"   | 7
  month          | "30 days"  | 30
  quarter        | "90 days"  | 90
}
