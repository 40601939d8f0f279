// What a rider needs to know to deliver a parcel. A form shows the message after each `where`.
import json { Json }

pub type Customer = Text
  where not it.is_blank() and it.char_count() <= 80, "Enter a name of up to 80 characters."

pub type Phone = Text where is_phone_number(it), "Enter a phone number, such as 0803 555 0142."

pub type Address = Text
  where not it.is_blank() and it.char_count() <= 200, "Enter an address of up to 200 characters."

pub type Area = Text
  where not it.is_blank() and it.char_count() <= 40, "Enter an area of up to 40 characters."

pub type Parcel = Text
  where not it.is_blank() and it.char_count() <= 120, "Describe it in up to 120 characters."

pub type Directions = Text where it.char_count() <= 500, "Keep the directions to 500 characters."

// The customer's private details. The people who may correct them may set every field.
pub data Delivery {
  customer: Customer,
  phone: Phone,
  address: Address,
  area: Area,
  parcel: Parcel,
  directions: Directions = "",
}

pub Delivery is Json

// An international number has at most 15 digits.
pub fn is_phone_number(text: Str) -> Bool {
  digit_count = text.bytes.count(byte => byte.is_digit())
  7 <= digit_count <= 15
    and text.size <= 30
    and text.bytes.all(byte => byte is '0'..='9' | ' ' | '+' | '-' | '(' | ')')
}

expect is_phone_number(each("0803 555 0142", "+234 (803) 555-0142"))
expect not is_phone_number(each("", "0803", "ring 08035550142", "0803555014208035550142"))
