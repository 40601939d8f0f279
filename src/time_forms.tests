// The forms that take an agreed time. A scene starts on Monday, March 1, at 10:00 in Lagos.
import test_tabs { browser_only, css }
import server/scenarios { wait }
import ../share/agreed_time { AgreedTime, between, march }
import ./account { signed_in }
import ./crew { Crew, hire_crew, tab_in_tokyo, wait_until }
import ./main { play }

with scenarios, test_tabs

test "the booking form takes a time in Lagos, says what's wrong with one, and starts afresh" {
  play(() => {
    crew = hire_crew()
    tab = tab_in_tokyo(crew.dayo, "/book")
    for field in ["Customer", "Address", "Area", "Parcel"] { tab.type(field, "Something") }
    tab.type("Phone", "0803 555 0142")
    tab.type("Start", "2027-03-01T14:00")
    tab.type("End", "2027-03-01T14:00")
    tab.click("Book job")
    expect tab.has_text(css("form"), "The agreed end has to be after the start.")
    tab.type("End", "2027-03-01T16:00")
    tab.click("Book job")
    expect tab.is_visible("Job 1001 is booked.")
    expect crew.job(1001).agreed == between(march(1, 14), march(1, 16))
    expect tab.value("Start") == "" and tab.value("End") == ""
  })
}

test "a dispatcher sets, changes and removes a time on the job's page" {
  play(() => {
    crew = hire_crew()
    number = crew.book("Ngozi")
    tab = tab_in_tokyo(crew.dayo, "/jobs/{number}")
    tab.click("Set the time of job {number}")
    tab.type("Start", "2027-03-02T00:30")
    tab.click("Save")
    expect tab.texts(css(".agreed-time")) == ["from Tuesday, Mar 2, 00:30"]

    tab.click("Change the time of job {number}")
    expect tab.value("Start") == "2027-03-02T00:30"
    tab.type("End", "2027-03-02T11:00")
    tab.click("Save")
    expect crew.job(number).agreed == between(march(2, 0, minute: 30), march(2, 11))

    tab.click("Change the time of job {number}")
    tab.click("Remove the time")
    wait(1s)
    tab.click("Put the time back")
    expect tab.value("End") == "2027-03-02T11:00"
    wait(1s)
    tab.click("Remove the time")
    tab.click("Save")
    expect tab.count(css("dialog")) == 0 and not crew.job(number).agreed.is_set()
    expect tab.count(css(".retimed")) == 3
  })
}

test "a form that was open when someone else changed the time is refused, and then has theirs" {
  play(() => {
    crew = hire_crew()
    number = crew.book("Ngozi")
    tab = signed_in("admin").open_tab("/jobs/{number}")
    tab.click("Set the time of job {number}")
    crew.retime(number, crew.dayo, between(march(2, 9), march(2, 12)))
    wait(5s)
    tab.type("End", "2027-03-02T13:00")
    tab.click("Save")
    expect tab.has_text(css("dialog"), "It's now Tuesday, Mar 2, 09:00 to 12:00.")
    expect crew.job(number).agreed.end == march(2, 12) and tab.value("End") == "2027-03-02T12:00"

    tab.type("End", "2027-03-02T13:00")
    tab.click("Save")
    expect crew.job(number).agreed == between(march(2, 9), march(2, 13))
  })
}

test "a dispatcher gives a missed job a new time from the board" {
  play(() => {
    crew = hire_crew()
    number = crew.book("Ngozi", agreed: AgreedTime { end: march(1, 12) })
    wait_until(march(1, 12))
    tab = crew.dayo.client.open_tab("/board")
    tab.click("Change the time of job {number}")
    tab.type("End", "2027-03-01T17:00")
    tab.click("Save")
    expect tab.is_visible("Send job {number}") and not tab.is_visible("Time missed")
    expect tab.count(css("[role=alert]")) == 0
  })
}

// ## With a fix

const shop = "Shop closed on job 1001"
const payment = "Payment not ready on job 1001"

// Job 1001 has failed for two reasons, and the closed shop is Amaka's.
fn two_causes(agreed: AgreedTime = AgreedTime {}, is_one_owner: Bool = false) -> Crew {
  crew = hire_crew()
  number = crew.book("Ngozi", agreed: agreed)
  crew.waste_trip(number, [:shop_closed, :payment_not_ready])
  crew.give(number, :shop_closed, crew.amaka)
  crew.give(number, :payment_not_ready, if is_one_owner { crew.amaka } else { crew.bisi })
  crew
}

test "of two owners who each give a time with their fix, the second is refused and can leave it" {
  play(() => {
    crew = two_causes()
    screen = each("/fixes", "/jobs/1001")
    (amaka, bisi) = (crew.amaka.client.open_tab(screen), crew.bisi.client.open_tab(screen))
    has_begun = each(false, true)
    if has_begun { bisi.type("Start", "2027-03-02T15:00") }
    amaka.type("Fix for {shop}", "Open in the morning.")
    amaka.type("Start", "2027-03-02T09:00")
    amaka.type("End", "2027-03-02T12:00")
    amaka.click("Clear {shop}")
    wait(5s)

    bisi.type("Fix for {payment}", "He'll have cash.")
    if not has_begun { bisi.type("Start", "2027-03-02T15:00") }
    bisi.click("Clear {payment}")
    expect bisi.has_text(css(".fix-form"), "Someone else has changed the agreed time")
    expect crew.job(1001).standing.stage == :being_fixed
    expect (bisi.value("Start"), bisi.value("End")) == ("2027-03-02T09:00", "2027-03-02T12:00")

    wait(1s)
    bisi.click("Clear {payment}")
    expect crew.job(1001).standing.stage == :waiting
    expect crew.job(1001).agreed == between(march(2, 9), march(2, 12))
    bisi.visit("/jobs/1001")
    expect bisi.texts(css(".retimed h2")) == ["Agreed time set by Amaka"]
    expect bisi.is_visible("He'll have cash.")
    for worker in [copy crew.amaka, copy crew.bisi, copy crew.musa] {
      expect crew.retime(1001, worker, AgreedTime {}) fails e and e.kind is :forbidden
    }
  })
}

test "a fix that leaves the time alone keeps someone else's, whether or not the screen has it" {
  play(() => {
    crew = two_causes(agreed: AgreedTime { end: march(1, 17) })
    tab = crew.bisi.client.open_tab("/fixes")
    expect tab.value("End") == "2027-03-01T17:00"
    tab.type("Fix for {payment}", "He'll have cash.")
    is_behind = each(false, true)
    if is_behind {
      tab.set_network(:late_request(1s))
      tab.click("Clear {payment}")
    }

    crew.fix_with_time(1001, :shop_closed, crew.amaka, AgreedTime { end: march(2, 12) })
    wait(5s)
    if not is_behind {
      expect tab.value("End") == "2027-03-02T12:00"
      tab.click("Clear {payment}")
    }

    expect crew.job(1001).standing.stage == :ready
    expect crew.job(1001).agreed == AgreedTime { end: march(2, 12) }
  })
}

test "an owner of two causes can give a time with one fix, and remove it with the other" {
  play(() => {
    crew = two_causes(is_one_owner: true)
    tab = crew.amaka.client.open_tab("/fixes")
    tab.type("Fix for {shop}", "Open tomorrow.")
    tab.type(css(".open-cause:first-of-type [name=start]"), "2027-03-02T09:00")
    tab.click("Clear {shop}")
    expect tab.value("Start") == "2027-03-02T09:00"
    wait(1s)
    tab.type("Fix for {payment}", "Her son can pay at any time.")
    tab.click("Remove the time")
    tab.click("Clear {payment}")
    expect crew.job(1001).standing.stage == :ready and not crew.job(1001).agreed.is_set()
  })
}

test "a fix whose time is invalid says why, and keeps what was typed" {
  play(() => {
    tab = two_causes().amaka.client.open_tab("/fixes")
    tab.type("Fix for {shop}", "Open at nine.")
    tab.type("Start", "2027-03-01T09:00")
    tab.click("Clear {shop}")
    expect tab.has_text(css(".fix-form"), "The agreed start has to be in the future.")
    expect tab.value("Start") == "2027-03-01T09:00"
      and tab.value("Fix for {shop}") == "Open at nine."
  })
}

// A browser gives such a field no value, as it does a blank one.
test "a date that has no time of day stops the form, and isn't taken for no time" {
  browser_only()
  play(() => {
    crew = two_causes()
    tab = crew.amaka.client.open_tab("/fixes")
    tab.type("Fix for {shop}", "Open tomorrow.")
    tab.focus("Start")
    for key in "03022027".chars { tab.press("{key}") }
    tab.click("Clear {shop}")
    expect tab.count(css(".field-error")) == 1
    expect crew.job(1001).failures[0].causes[0].fix is none
  })
}
