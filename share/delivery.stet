// What a rider needs to know to deliver a parcel. A form shows the message after each `where`.
import json { Json }

pub type Customer = Text
  where not it.is_blank() and it.char_count() <= 80, "Enter a name of up to 80 characters."

pub type Phone = Text where is_phone_number(it), "Enter a phone number, such as 0803 555 0142."

pub type TypedPhone = Text
  where is_phone_number(plain_phone(it)), "Enter a phone number, such as 0803 555 0142."

pub type Address = Text
  where not it.is_blank() and it.char_count() <= 200, "Enter an address of up to 200 characters."

pub type Area = Text
  where not it.is_blank() and it.char_count() <= 40, "Enter an area of up to 40 characters."

pub type Parcel = Text
  where not it.is_blank() and it.char_count() <= 120, "Describe it in up to 120 characters."

pub type Directions = Text where it.char_count() <= 500, "Keep the directions to 500 characters."

// The customer's private details. The people who may correct them may set every field.
pub data Delivery {
  customer: Customer,
  phone: Phone,
  address: Address,
  area: Area,
  parcel: Parcel,
  directions: Directions = "",
}

pub Delivery is Json

// A Delivery as a form sends it, with a phone number that may have been pasted.
pub data TypedDelivery {
  customer: Customer,
  phone: TypedPhone,
  address: Address,
  area: Area,
  parcel: Parcel,
  directions: Directions = "",
}

pub TypedDelivery is Json

pub fn TypedDelivery.plain(self) -> Delivery {
  TypedDelivery { customer, phone, address, area, parcel, directions } = self
  Delivery { customer, phone: plain_phone(phone), address, area, parcel, directions }
}

pub fn Delivery.typed(self) -> TypedDelivery {
  // A form that's saved as it was opened changes nothing.
  claim result.plain() == self

  Delivery { customer, phone, address, area, parcel, directions } = self
  TypedDelivery { customer, phone: Text(phone), address, area, parcel, directions }
}

// A number that's copied from a chat or a phone's contacts can carry characters that nobody sees.
pub fn plain_phone(text: Str) -> Text {
  claim if is_phone_number(text) { result == text }

  if is_phone_number(text) { return text }
  var plain = ""
  for character in text.chars {
    match character {
      '\u{a0}' | '\u{202f}' => plain.push(' ')
      '\u{2010}'..='\u{2015}' => plain.push('-')
      '\u{200b}'..='\u{200f}' | '\u{202a}'..='\u{202e}' | '\u{2066}'..='\u{2069}' => {}
      else => plain.push_char(character)
    }
  }

  plain
}

pub fn digits_of(phone: Str) -> Text { phone.bytes.filter(byte => byte.is_digit()).utf8_lossy() }

// No international number has more.
pub const max_phone_digits = 15

pub fn is_phone_number(text: Str) -> Bool {
  digit_count = text.bytes.count(byte => byte.is_digit())
  7 <= digit_count <= max_phone_digits
    and text.size <= 30
    and text.bytes.all(byte => byte is '0'..='9' | ' ' | '+' | '-' | '(' | ')')
}

expect is_phone_number(each("0803 555 0142", "+234 (803) 555-0142"))
expect not is_phone_number(each("", "0803", "ring 08035550142", "0803555014208035550142"))

test "the limit on a number's length applies to what's left of it" {
  longest = "0803 555 0142".pad_end(30)
  expect TypedPhone.of("\u{202a}{longest.replace(" ", "\u{202f}")}\u{202c}") is not none
  expect TypedPhone.of("{longest}\u{a0}") is none
}

test "a character next to those that a pasted number may carry is still refused" {
  for other in "\u{9f}\u{a1}\u{200a}\u{2016}\u{2029}\u{2030}\u{2065}\u{206a}".chars {
    expect TypedPhone.of("0803{other}5550142") is none
  }
}
