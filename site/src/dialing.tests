import ../../share/delivery { Phone }

type Digit = u8 where it <= 9

// What can be booked between a number's digits, or round them.
table Mark      | written: Str {
  no_mark       | ""
  space         | " "
  dash          | "-"
  open_bracket  | "("
  close_bracket | ")"
  plus          | "+"
}

fn as_text(digits: [Digit]) -> Text { digits.map(digit => "{digit}").join("") }

// Puts a mark before each digit and after the last, as far as they go, and checks what that dials.
fn expect_dials(digits: Str, marks: [Mark], expected: Str) {
  var typed = ""
  for at in 0..=digits.size {
    typed.add(marks.get(at)?.written else "")
    if at < digits.size { typed.add(digits[at..at + 1]) }
  }

  phone = Phone.of(typed) else return
  expect link_to(phone).map(link => "{link}") == "tel:{expected}"
}

test "ten digits after Nigeria's code are dialed with +234" (ten: [Digit; 10], marks: List<Mark>) {
  for code in ["234", "2340", "00234"].map(it => Text(it)) {
    expect_dials("{code}{as_text(ten)}", marks, "+234{as_text(ten)}")
  }
}

type Count = Int where 4 <= it <= 15

test "any other number is dialed by its digits, with a plus only if that's in front" (
  digits: [Digit; 15],
  count: Count,
  marks: List<Mark>,
) {
  for start in ["", "0", "44", "234", "2340", "00234", "0234"].map(it => Text(it)) {
    number = "{start}{as_text(digits[..count])}"
    is_nigerian = number.size >= 10 and number[..number.size - 10] is "234" | "2340" | "00234"
    if is_nigerian { continue }
    expect_dials(number, marks, if marks.first() == :plus { "+{number}" } else { number })
  }
}

test "a plus is in front if no digit comes before it, whatever else does" {
  expect link_to(each("(+44) 20 7946 0958", " - + +44 20 7946 0958")).map(link => "{link}")
    == "tel:+442079460958"
}

// This has a digit more than can be booked.
expect link_to("00234 0803 555 0142").map(link => "{link}") == "tel:+2348035550142"
