// What a phone link dials. A number can be booked in ways that Href.tel alone would dial wrongly,
// or not at all.
import ../../share/delivery { digits_of }

pub fn link_to(phone: Str) -> Href? { Href.tel(dialed(phone)) }

// Of a Nigerian number, after its code and any 0.
const national_size = 10

fn dialed(phone: Str) -> Text {
  digits = digits_of(phone)
  code_size = digits.size - national_size
  if code_size > 0 and digits[..code_size] is "234" | "2340" | "00234" | "002340" {
    return "+234{digits[code_size..]}"
  }

  has_plus = phone.bytes.first_where(byte => byte.is_digit() or byte == '+') == '+'
  if has_plus { "+{digits}" } else { digits }
}
