// The ways of writing Nigeria's code in front of a phone number. These functions take just digits.

pub const country_code = "234"

// With the 00 that's dialed in place of a plus.
const code_from_abroad = "00{country_code}"

// It begins a number that's dialed inside Nigeria, and people often keep it after the code.
const leading_zero = "0"

// Of a number, after its code and any 0.
pub const national_size = 10

// The digits that follow the code, a leading 0, or both.
pub fn national_part(digits: Str) -> Str {
  national = after_code(digits) else digits
  national.strip_prefix(leading_zero) else national
}

// Whether these digits are the code, with or without a 0 after it, and no more.
pub fn is_code(digits: Str) -> Bool {
  after_code(digits) is some(rest) and leading_zero.starts_with(rest)
}

// The same, but they may stop partway through it.
pub fn is_start_of_code(digits: Str) -> Bool {
  code_from_abroad.starts_with(digits) or country_code.starts_with(digits) or is_code(digits)
}

fn after_code(digits: Str) -> Str? {
  digits.strip_prefix(code_from_abroad) else try digits.strip_prefix(country_code)
}

expect national_part(each("803", "0803", "234803", "2340803", "00234803", "002340803")) == "803"
expect is_code(each("234", "2340", "00234", "002340"))
expect not is_code(each("", "0", "23", "0234", "23400", "2348"))
expect is_start_of_code(each("", "0", "002", "23", "234", "2340", "002340"))
expect not is_start_of_code(each("02", "08", "23400", "2348"))
