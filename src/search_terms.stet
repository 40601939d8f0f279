// What someone has typed into the search, and which jobs that finds.
import text_search
import ../share/delivery { Delivery, digits_of, is_phone_number, plain_phone }

// If the whole search could be a phone number, `phone_digits` are sought anywhere in a job's.
pub type SearchTerms { words: Set<Word>, phone_digits: Text? }

// A word may be part of a pasted number. But it's sought as it is too, since a name or an address
// keeps the characters that a number loses.
data Word {
  text: Text,
  as_phone: Text,
  // Each start of a national number that it spells, alone or with the words beside it.
  phone_starts: List<Text> = [],
  // For "Job", the next word. The screens write that before a job's number, but it's a name too.
  label_of: Text? = none,
}

pub fn SearchTerms.new(typed: Str) -> SearchTerms {
  search = typed.replace(",", " ")
  folded = text_search.fold(search)
  var words = folded.words().list().map(text => Word { text, as_phone: plain_phone(text) })
  for first in 0..words.size { add_phone_starts(edit words[first..]) }
  for at in 1..words.size {
    if words[at - 1].text == "job" { words[at - 1].label_of = words[at].text }
  }

  SearchTerms {
    words: Set.of(words),
    phone_digits: if is_phone_number(plain_phone(search)) { digits_of(search) } else { none },
  }
}

const phone_characters = ascii_set("0123456789+-().")

// No phone number has more.
const max_digits = 15

// Reads the words as the groups of one number, for as far as they could be. Nothing says where a
// number ends and a house's or a job's begins, so each word gets just the shortest start that
// includes it.
fn add_phone_starts(edit words: [Word]) {
  var written = "", done = 0
  for at in 0..words.size {
    if not words[at].as_phone.bytes.all(byte => phone_characters.has(byte)) { return }
    written.add(digits_of(words[at].as_phone))

    // The code alone would match every number.
    if "002340".starts_with(written) or "2340".starts_with(written) { continue }
    start = national_part(written)
    if start.size > max_digits { return }
    for edit word in words[done..=at] {
      if not word.phone_starts.has(start) { word.phone_starts.push(start) }
    }

    done = at + 1
  }
}

pub fn SearchTerms.finds(self, number: Int, delivery: Delivery) -> Bool {
  if @words.is_empty() { return true }
  Delivery { customer, phone, address, area, parcel, .. } = delivery
  saved = digits_of(phone)
  if @phone_digits is some(sought) and saved.contains(sought) { return true }
  phones = "{phone} {saved}"
  text = text_search.fold("{number} {customer} {address} {area} {parcel} {phones}")
  @words.all(word => {
    text.contains(word.text)
      or phones.contains(word.as_phone)
      or word.phone_starts.any(start => national_part(saved).starts_with(start))
      or (word.label_of is some(next) and next == "{number}")
  })
}

// The digits that follow Nigeria's code, a leading 0, or both.
fn national_part(all: Str) -> Str {
  national = all.strip_prefix("00234") else all.strip_prefix("234") else all
  national.strip_prefix("0") else national
}
