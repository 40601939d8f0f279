import extra/data_table { Query }
import ../share/delivery { Phone }
import ./crew { parcel_for }

fn is_found(search: Str, delivery: Delivery) -> Bool { SearchTerms(search).finds(1001, delivery) }

// ## Phone numbers

// The ten digits that follow the 0 of a Nigerian number.
type National = Int where 1_000_000_000 <= it <= 9_999_999_999
type Length = Int where 1 <= it <= 10

table Lead       | written: Str {
  zero           | "0"
  code           | "234"
  plus           | "+234"
  plus_and_zero  | "+2340"
  in_brackets    | "(+234)"
  bracketed_zero | "+234(0)"
  from_abroad    | "00234"
}

table Gap     | written: Str {
  no_gap      | ""
  space       | " "
  dash        | "-"
  dot         | "."
  spaced_dash | " - "
  comma       | ","
  pasted      | "\u{a0}"
}

// Each of these but the first is in the job that's sought.
table Neighbor | written: Str {
  nothing      | ""
  name         | "Ngozi"
  house        | "14"
  job_number   | "1001"
  street       | "14 herbert macaulay"
}

// Puts each gap after the next character, as far as they go.
fn grouped(number: Str, gaps: [Gap]) -> Text {
  var text = ""
  for at, character in number.chars.list() {
    text.add("{character}{gaps.get(at)?.written else ""}")
  }

  text
}

fn booked_with(lead: Lead, national: National) -> Delivery {
  ten = "{national}"
  phone = Phone.of("{lead.written}{ten[..3]} {ten[3..6]}-{ten[6..]}") else panic("not a number")
  Delivery { ..parcel_for("Ngozi"), phone }
}

test "a number's start is found however it's written, and whatever of the job is beside it" (
  national: National,
  length: Length,
  leads: (Lead, Lead),
  gaps: List<Gap>,
  neighbors: (Neighbor, Neighbor),
) {
  delivery = booked_with(leads.0, national)
  number = grouped("{leads.1.written}{"{national}"[..length]}", gaps)
  search = "{neighbors.0.written} {number} {neighbors.1.written}"
  expect is_found(search, delivery)
  expect not is_found("Tunde {search}", delivery) and not is_found("{search} Ikeja", delivery)
}

test "a number doesn't find a job that has another" (
  national: National,
  other: National,
  leads: (Lead, Lead),
  neighbor: Neighbor,
) {
  search = "{neighbor.written} {leads.1.written}{other}"
  expect is_found(search, booked_with(leads.0, national)) == (national == other)
}

test "a number beside a phone number still has to match, and Nigeria's code alone isn't one" {
  delivery = booked_with(:zero, 8_035_550_142)
  expect not is_found(each("77 +234 803 555", "+234 803 555 77", "+234 8035550142 7"), delivery)
  expect not is_found(each("234 Herbert Macaulay Way", "234 1001", "00234"), delivery)
}

// ## Commas, and the word "Job"

table Token    | written: Str {
  job          | "Job"
  shouted_job  | "JOB"
  own_number   | "1001"
  other_number | "1002"
  number_start | "100"
  name         | "Ngozi"
  area         | "Yaba"
}

table Separator   | written: Str {
  space           | " "
  comma           | ","
  comma_and_space | ", "
  spaced_commas   | " , ,"
}

type Tokens = List<(Token, Separator)> where it.size <= 6

test "every word has to match, apart from a \"Job\" that the job's own number follows" (
  tokens: Tokens,
  is_named_job: Bool,
) {
  search = tokens.map(((token, separator)) => "{token.written}{separator.written}").join("")
  is_matched = List.filled_by(tokens.size, at => match tokens[at].0 {
    :job | :shouted_job => is_named_job or tokens.get(at + 1)?.0 == :own_number
    :other_number => false
    else => true
  })

  delivery = parcel_for(if is_named_job { "Ngozi Job" } else { "Ngozi" })
  expect is_found(search, delivery) == is_matched.all(it => it)
}

// ## What has always been found

// The least that a search finds: every word as it's typed, or else one number that's all of it.
fn is_plainly_found(search: Str, delivery: Delivery) -> Bool {
  Delivery { customer, phone, address, area, parcel, .. } = delivery
  (saved, sought) = (only_digits(phone), only_digits(search))
  phones = "{phone} {saved}"
  text = text_search.fold("1001 {customer} {address} {area} {parcel} {phones}")
  words = Query { search }.search_words()
  words.all(word => text.contains(word) or phones.contains(plain_phone(word)))
    or (is_phone_number(plain_phone(search))
      and (saved.contains(sought) or without_code(saved) == without_code(sought)))
}

fn only_digits(text: Str) -> Text { text.bytes.filter(byte => byte is '0'..='9').utf8_lossy() }

fn without_code(number: Str) -> Text {
  for code in ["002340", "00234", "2340", "234", "0"].map(it => Text(it)) {
    if number.strip_prefix(code) is some(rest) { return rest }
  }

  number
}

type Pick = u8 where it < 60

const pieces: List<Text> = [
  " ", " ", " ", ",", ", ", "-", "+", "(", ")", ".", "\u{a0}", "\u{2011}", "\u{200b}", "\u{202a}",
  "0", "00", "234", "+234", "803", "555", "0142", "5550142", "8035550142", "44", "2079460958",
  "job", "Job", "1001", "Flat 2,", "Ọlá",
]

const booked_phones: List<Phone> = [
  "0803 555 0142",
  "+234 (0) 803-555-0142",
  "+44 20 7946 0958",
  "234 5550142",
]

test "a job that a search's plain words find is always found" (picks: List<Pick>) {
  for phone in booked_phones {
    delivery = Delivery { ..parcel_for("Job Ọlá"), phone, address: "Flat 2, 9 St. Jude's (rear)" }
    for end in 0..=picks.size {
      for start in max(0, end - 8)..=end {
        search = picks[start..end].map(pick => pieces[Int(pick) % pieces.size]).join("")
        if is_plainly_found(search, delivery) { expect is_found(search, delivery) }
      }
    }
  }
}

test "whatever character is between two words, the search finds what its plain words do" {
  set_time_limit(2m)
  delivery = parcel_for("Ngozi")
  for code in 0..0x10000 {
    character = Char.of(code) else continue
    for search in ["yaba{character}ngozi", "555{character}0142", "{character}"] {
      if is_plainly_found(search, delivery) { expect is_found(search, delivery) }
    }
  }
}
