// What the trips after a fix have shown about it.

pub table Verdict | label: Str {
  worked          | "Worked"
  failed          | "Didn't work"
  untested        | "Not tested"
}
