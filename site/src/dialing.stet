// What a phone link dials. A number can be booked in ways that Href.tel alone would dial wrongly,
// or not at all.
import ../../share/delivery { digits_of }
import ../../share/nigeria

pub fn link_to(phone: Str) -> Href? { Href.tel(dialed(phone)) }

fn dialed(phone: Str) -> Text {
  digits = digits_of(phone)
  code_size = digits.size - nigeria.national_size
  if code_size > 0 and nigeria.is_code(digits[..code_size]) {
    return "+{nigeria.country_code}{digits[code_size..]}"
  }

  has_plus = phone.bytes.first_where(byte => byte.is_digit() or byte == '+') == '+'
  if has_plus { "+{digits}" } else { digits }
}
