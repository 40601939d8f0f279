// Where a job stands, which says who has to act next.

pub table Stage  | label: Str {
  needs_decision | "Needs a decision"
  needs_owner    | "Needs an owner"
  being_fixed    | "Being fixed"
  waiting        | "Waiting"
  time_missed    | "Time missed"
  ready          | "Ready to send"
  on_the_road    | "On the road"
  delivered      | "Delivered"
  canceled       | "Canceled"
}
