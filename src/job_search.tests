import test_tabs { BrowserTab, css }
import server/scenarios { wait }
import ../share/delivery { Address, Area, Customer, Phone, TypedDelivery }
import ./account { signed_in }
import ./busy_week { busy_week }
import ./crew { parcel_for }
import ./dispatch
import ./jobs
import ./main { play }

with scenarios, test_tabs

fn customers(tab: BrowserTab) -> List<Text> { tab.texts(css(".row-link")) }

test "every job is listed, with the newest first" {
  play(() => {
    tab = busy_week().bisi.client.open_tab("/jobs")
    rows = tab.texts(css("tbody tr"))
    expect rows.size == 10 and rows[0].starts_with("Zainab Bello 1010 On the road")
    expect rows[8] == "Ngozi Eze 1002 Delivered Ikeja 5 Olaiya Close 2 Mar 1, 2027, 10:00 AM"
    tab.click("Femi Adeyemi")
    expect tab.is_visible("He no longer wants it.")
  })
}

test "a job is found by its number, name, place or phone" {
  play(() => {
    tab = busy_week().bisi.client.open_tab("/jobs")
    tab.type("Search", each("1004", "BASÍRA", "yaba market", "08035550104", "0803 555 0104"))
    wait(2s)
    expect customers(tab) == ["Iya Basira Stores"]
  })
}

test "a job is found by the number that a phone shows when its customer rings" {
  play(() => {
    tab = busy_week().bisi.client.open_tab("/jobs")
    tab.type("Search", each("+234 803 555 0104", "0803-555-0104", "555-0104"))
    wait(2s)
    expect customers(tab) == ["Iya Basira Stores"]
  })
}

fn book_by_form(tab: BrowserTab, phone: Str) {
  tab.type("Customer", "Ngozi")
  tab.type("Phone", phone)
  tab.type("Address", "14 Herbert Macaulay Way")
  tab.type("Area", "Yaba")
  tab.type("Parcel", "Soap")
  tab.click("Book job")
}

test "a pasted number is booked without its unseen characters, and is found" {
  play(() => {
    pasted = "\u{202a}+234\u{a0}803\u{2011}555\u{2011}0142\u{202c}"
    tab = signed_in("admin").open_tab("/book")
    book_by_form(tab, "\u{202a}0803\u{202c}")
    expect tab.is_visible("Enter a phone number, such as 0803 555 0142.")
    book_by_form(tab, pasted)
    expect tab.is_visible("Job 1001 is booked.")

    tab.visit("/jobs/1001")
    expect tab.attribute("+234 803-555-0142", "href") == "tel:+2348035550142"
    tab.visit("/jobs")
    tab.type("Search", each(pasted, "08035550142"))
    wait(2s)
    expect customers(tab) == ["Ngozi"]
  })
}

// Each character that a pasted number may carry, with what it counts as.
fn pasted_characters() -> List<(Text, Text)> {
  kinds = [
    ("\u{a0}\u{202f}", " "),
    ("\u{2010}\u{2011}\u{2012}\u{2013}\u{2014}\u{2015}", "-"),
    ("\u{200b}\u{200c}\u{200d}\u{200e}\u{200f}", ""),
    ("\u{202a}\u{202b}\u{202c}\u{202d}\u{202e}", ""),
    ("\u{2066}\u{2067}\u{2068}\u{2069}", ""),
  ]

  kinds.flat_map(((characters, plain)) => characters.chars.list().map(it => ("{it}", Text(plain))))
}

test "a number with any pasted character is booked, corrected and found as if it were typed" {
  set_time_limit(2m)
  play(() => {
    admin = signed_in("admin")
    tab = admin.open_tab("/")
    for index, (pasted, plain) in pasted_characters() {
      (number, last) = (1001 + index, "{7100 + index}")
      tab.visit("/book")
      book_by_form(tab, "|0803|555|{last}|".replace("|", pasted))
      expect admin.send(Server.jobs.one(number)).delivery.phone
        == "|0803|555|{last}|".replace("|", plain)

      // Pasting the same number again is no correction.
      tab.visit("/jobs/{number}")
      for _ in 0..2 {
        tab.click("Correct job {number}")
        tab.type("Phone", "0805|555|{last}".replace("|", pasted))
        tab.click("Save")
        expect tab.count(css("dialog")) == 0 and tab.count(css(".corrected")) == 1
      }

      expect admin.send(Server.jobs.one(number)).delivery.phone
        == "0805|555|{last}".replace("|", plain)
      for search in ["|+234|805|555|{last}|", "55|{last}", "ngozi 555|{last}"] {
        found = admin.send(Server.job_search.find(Query { search: search.replace("|", pasted) }))
        expect found.rows.map(row => row.number) == [number]
      }
    }
  })
}

test "a name is still found by the dashes and joiners that it was booked with" {
  play(() => {
    (admin, name) =
      (signed_in("admin"), each("Ade\u{2013}Bola", "Mehr\u{200c}naz", "Shop 12\u{2015}14"))
    _ = admin.send(Server.dispatch.book(parcel_for(name).typed()))
    expect admin.send(Server.job_search.find(Query { search: name })).total == 1
  })
}

fn ways_to_write(groups: [Str]) -> List<Phone> {
  ["0", "234", "+234", "+234 ", "(+234) ", "+234 (0) ", "00234 "].flat_map(prefix => {
    ["", " ", "-"].map(gap => Phone.of("{prefix}{groups.join(gap)}") else panic("not a number"))
  })
}

test "however a number was booked and is searched for, just its jobs are found" {
  play(() => {
    admin = signed_in("admin")
    numbers = [
      ["803", "555", "0104"],
      ["803", "555", "0105"],
      ["703", "555", "0104"],
      ["802", "340", "0234"],
    ].map(groups => ways_to_write(groups))
    booked = numbers.map(ways => {
      ways.map(
        phone => admin.send(Server.dispatch.book(Delivery { ..parcel_for("Ngozi"), phone }.typed()))
      )
    })

    for index, ways in numbers {
      for search in ways {
        found = admin.send(Server.job_search.find(Query { search, sort: "number" }))
        expect found.rows.map(row => row.number) == booked[index]
      }
    }
  })
}

// Books a job for each customer, phone, address and area, and opens *All jobs*.
fn list_of(jobs: [(Customer, Phone, Address, Area)]) -> BrowserTab {
  admin = signed_in("admin")
  for (customer, phone, address, area) in jobs {
    delivery = Delivery { ..parcel_for(customer), phone, address, area }
    _ = admin.send(Server.dispatch.book(delivery.typed()))
  }

  admin.open_tab("/jobs")
}

fn expect_found(tab: BrowserTab, searches: [Str], expected: List<Text>) {
  for search in searches {
    tab.type("Search", search)
    wait(2s)
    expect (search, customers(tab)) == (search, expected)
  }
}

const ngozi_and_femi: List<(Customer, Phone, Address, Area)> = [
  ("Ngozi", "0803 555 0142", "14 Herbert Macaulay Way", "Yaba"),
  ("Femi", "+234 803 555 0142", "3 Allen Avenue", "Ikeja"),
]

test "a phone number is found beside a name, and by its start" {
  play(() => {
    tab = list_of(ngozi_and_femi)
    expect_found(tab, ["Femi 0803 555 0142", "08035550142 Femi"], ["Femi"])
    expect_found(tab, ["Ngozi +2348035550142", "Ngozi 0803-555-0142"], ["Ngozi"])
    starts: [Str] = ["0803 555", "+234 803 555", "234803555", "00234 803 555", "555 0142"]
    expect_found(tab, starts, ["Femi", "Ngozi"])
    expect_found(tab, ["Femi 0803 555 0199", "Tunde 0803 555 0142", "0805 555"], [])
  })
}

test "a job is found by its address and its number as the screens write them" {
  play(() => {
    var jobs = ngozi_and_femi
    jobs.push(("Job Okafor", "0701 222 3344", "Flat 2, 9 Broad Street", "Marina"))
    tab = list_of(jobs)
    expect_found(tab, ["14 Herbert Macaulay Way, Yaba", "Way,Yaba"], ["Ngozi"])
    expect_found(tab, ["Job 1001", "job 1001 Yaba"], ["Ngozi"])
    expect_found(tab, ["Job", "Job Okafor", "Job 1003"], ["Job Okafor"])
    expect_found(tab, ["Flat 2, 9 Broad Street, Marina"], ["Job Okafor"])
    expect_found(tab, ["14 Herbert Macaulay Way, Ikeja", "Job Ngozi", "Job 1004"], [])
  })
}

test "what a job's page and its rider's card call it, and where they say it goes, find it" {
  play(() => {
    crew = busy_week()
    (desk, phone) =
      (crew.dayo.client.open_tab("/"), crew.musa.client.open_tab("/", browser: "phone"))
    for number in 1001..=1010 {
      desk.visit("/jobs/{number}")
      var shown = [desk.title()] + desk.texts(css(".details h2, .details dd"))[..3]
      if crew.job(number).standing.rider_id == crew.musa.id {
        shown += phone.texts(css(".carried h2, .carried .address"))
      }

      for search in shown + [shown.join(" "), shown.reversed().join(", ")] {
        found = crew.bisi.client.send(Server.job_search.find(Query { search }))
        expect found.rows.any(row => row.number == number)
      }
    }
  })
}

test "jobs can be filtered, sorted and paged" {
  play(() => {
    tab = busy_week().bisi.client.open_tab("/jobs?filter=stage:ready,stage:canceled&sort=customer")
    expect customers(tab) == ["Femi Adeyemi", "Grace Pharmacy", "Seun Ajayi"]
    tab.visit("/jobs?sort=-wasted_trips&page_size=2")
    expect customers(tab) == ["Iya Basira Stores", "Ngozi Eze"]
    tab.visit("/jobs?page=2&page_size=2")
    expect customers(tab) == ["Grace Pharmacy", "Kemi Balogun"]
  })
}

test "a search can have all of a job's longest details, but a far longer one is refused" {
  play(() => {
    admin = signed_in("admin")
    [customer, address, area, parcel] =
      [80, 200, 40, 120].map(limit => "📦".repeat(limit)) else never
    _ = admin.send(Server.dispatch.book(TypedDelivery {
      customer,
      phone: "0803 555 0142",
      address,
      area,
      parcel,
    }))

    search = "1001 {customer} {address} {area} {parcel} 0803 555 0142"
    filter = Stage.all.map(stage => "stage:{stage.name}").join(",")
    expect admin.send(Server.job_search.find(Query { search, filter, sort: "-wasted_trips" })).total
      == 1

    long = "x".repeat(2_001)
    for query in [Query { search: long }, Query { filter: long }, Query { sort: long }] {
      expect admin.send(Server.job_search.find(query)) fails e
        and e.message == "That search is too long."
    }
  })
}

test "an empty list says so" {
  play(() => {
    expect signed_in("admin").open_tab("/jobs").is_visible("No job has been booked yet.")
  })
}
