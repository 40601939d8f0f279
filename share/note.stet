// What people write on a job. A form shows the message after each `where`.

// A fix, a decision or why a job was canceled, none of which may be left blank.
pub type Explanation = Text
  where not it.is_blank() and it.char_count() <= 500, "Write a few words, up to 500 characters."

// What a rider adds to their report, if anything.
pub type Remark = Text where it.char_count() <= 500, "Keep the note to 500 characters."
