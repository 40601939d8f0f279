// What someone has typed into the search, and which jobs that finds.
import text_search
import ../share/delivery { Delivery, digits_of, is_phone_number, max_phone_digits, plain_phone }
import ../share/nigeria

// If the whole search could be a phone number, `phone_digits` are sought anywhere in a job's.
pub type SearchTerms { words: Set<Word>, phone_digits: Text? }

// A word may be part of a pasted number. But it's sought as it is too, since a name or an address
// keeps the characters that a number loses.
data Word {
  text: Text,
  as_phone: Text,
  // Each start of a national number that it spells, alone or with the words beside it.
  phone_starts: List<Text> = [],
  // For "Job", the next word. The screens write that before a job's number, but it's a name too.
  label_of: Text? = none,
}

pub fn SearchTerms.new(typed: Str) -> SearchTerms {
  search = typed.replace(",", " ")
  folded = text_search.fold(search)
  var words = folded.words().list().map(text => Word { text, as_phone: plain_phone(text) })
  for first in 0..words.size { add_phone_starts(edit words[first..]) }
  for at in 1..words.size {
    if words[at - 1].text == "job" { words[at - 1].label_of = words[at].text }
  }

  SearchTerms {
    words: Set.of(words),
    phone_digits: if is_phone_number(plain_phone(search)) { digits_of(search) } else { none },
  }
}

const phone_characters = ascii_set("0123456789+-().")

// Reads the words as the groups of one number, for as far as they could be. Nothing says where a
// number ends and a house's or a job's begins, so each word gets just the shortest start that
// includes it.
fn add_phone_starts(edit words: [Word]) {
  var written = "", done = 0
  for at in 0..words.size {
    if not words[at].as_phone.bytes.all(byte => phone_characters.has(byte)) { return }
    written.add(digits_of(words[at].as_phone))

    // The code alone would match every number.
    if nigeria.is_start_of_code(written) { continue }
    start = nigeria.national_part(written)
    if start.size > max_phone_digits { return }
    for edit word in words[done..=at] {
      if not word.phone_starts.has(start) { word.phone_starts.push(start) }
    }

    done = at + 1
  }
}

pub fn SearchTerms.finds(self, number: Int, delivery: Delivery) -> Bool {
  if @words.is_empty() { return true }
  Delivery { customer, phone, address, area, parcel, .. } = delivery
  saved = digits_of(phone)
  if @is_part_of_phone(saved) { return true }
  phones = "{phone} {saved}"
  text = text_search.fold("{number} {customer} {address} {area} {parcel} {phones}")
  @words.all(word => {
    word.is_in_details(text)
      or word.is_pasted_from(phones)
      or word.spells_start_of(saved)
      or word.labels_job(number)
  })
}

// ## The ways to match, each with a search that needs it

// "555-0142" finds 0803 555 0142, though it's neither the start nor grouped the same way.
fn SearchTerms.is_part_of_phone(self, saved_digits: Str) -> Bool {
  @phone_digits is some(sought) and saved_digits.contains(sought)
}

// "yaba" finds Yaba.
fn Word.is_in_details(self, folded_details: Str) -> Bool { folded_details.contains(@text) }

// "Ngozi 555-0142" finds 0803-555-0142, even if its dash was pasted and only looks like one.
fn Word.is_pasted_from(self, phones: Str) -> Bool { phones.contains(@as_phone) }

// "Ngozi +234 803" finds 0803 555 0142.
fn Word.spells_start_of(self, saved_digits: Str) -> Bool {
  @phone_starts.any(start => nigeria.national_part(saved_digits).starts_with(start))
}

// "Job 1001" finds job 1001, whose details don't have the word.
fn Word.labels_job(self, number: Int) -> Bool { @label_of is some(next) and next == "{number}" }
