// Whether a trip kept to its job's agreed time.

pub table Timing | label: Str {
  early          | "Early"
  on_time        | "On time"
  late           | "Late"
}
