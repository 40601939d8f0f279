// What someone has typed into the search, and which jobs that finds.
import text_search
import extra/data_table { Query }
import ../share/delivery { Delivery, is_phone_number, plain_phone }

// `phone` is the whole search, if that could be a phone number.
pub type SearchTerms { words: List<Word>, phone: Text? }

// A word may be part of a pasted number. But it's sought as it is too, since a name or an address
// keeps the characters that a number loses.
data Word { text: Text, as_phone: Text }

pub fn SearchTerms.new(search: Str) -> SearchTerms {
  words = Query { search }.search_words()
  SearchTerms {
    words: words.map(word => Word { text: word, as_phone: plain_phone(word) }),
    phone: if is_phone_number(plain_phone(search)) { Text(search) } else { none },
  }
}

pub fn SearchTerms.finds(self, number: Int, delivery: Delivery) -> Bool {
  if @words.is_empty() { return true }
  Delivery { customer, phone, address, area, parcel, .. } = delivery
  if @phone is some(sought) and matches_phone(phone, sought) { return true }
  phones = "{phone} {digits(phone)}"
  text = text_search.fold("{number} {customer} {address} {area} {parcel} {phones}")
  @words.all(word => text.contains(word.text) or phones.contains(word.as_phone))
}

// A number is found however its digits are grouped, and with or without Nigeria's code.
fn matches_phone(phone: Str, sought: Str) -> Bool {
  digits(phone).contains(digits(sought)) or national_digits(phone) == national_digits(sought)
}

fn digits(phone: Str) -> Text { phone.bytes.filter(byte => byte.is_digit()).utf8_lossy() }

fn national_digits(phone: Str) -> Text {
  all = digits(phone)
  national = all.strip_prefix("00234") else all.strip_prefix("234") else all[..]
  national.strip_prefix("0") else national
}
