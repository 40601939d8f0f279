// The forms that take an agreed time. A scene starts on Monday, March 1, at 10:00 in Lagos.
import test_tabs { css }
import server/scenarios { wait }
import ../share/agreed_time { AgreedTime, between, march }
import ./account { signed_in }
import ./crew { hire_crew, tab_in_tokyo, wait_until }
import ./main { play }

with scenarios, test_tabs

test "the booking form takes a time in Lagos, says what's wrong with one, and starts afresh" {
  play(() => {
    crew = hire_crew()
    tab = tab_in_tokyo(crew.dayo, "/book")
    for field in ["Customer", "Address", "Area", "Parcel"] { tab.type(field, "Something") }
    tab.type("Phone", "0803 555 0142")
    tab.type("Start", "2027-03-01T14:00")
    tab.type("End", "2027-03-01T14:00")
    tab.click("Book job")
    expect tab.has_text(css("form"), "The agreed end has to be after the start.")
    tab.type("End", "2027-03-01T16:00")
    tab.click("Book job")
    expect tab.is_visible("Job 1001 is booked.")
    expect crew.job(1001).agreed == between(march(1, 14), march(1, 16))
    expect tab.value("Start") == "" and tab.value("End") == ""
  })
}

test "a dispatcher sets, changes and removes a time on the job's page" {
  play(() => {
    crew = hire_crew()
    number = crew.book("Ngozi")
    tab = tab_in_tokyo(crew.dayo, "/jobs/{number}")
    tab.click("Set the time of job {number}")
    tab.type("Start", "2027-03-02T00:30")
    tab.click("Save")
    expect tab.texts(css(".agreed-time")) == ["from Tuesday, Mar 2, 00:30"]

    tab.click("Change the time of job {number}")
    expect tab.value("Start") == "2027-03-02T00:30"
    tab.type("End", "2027-03-02T11:00")
    tab.click("Save")
    expect crew.job(number).agreed == between(march(2, 0, minute: 30), march(2, 11))

    tab.click("Change the time of job {number}")
    tab.click("Remove the time")
    tab.click("Save")
    expect tab.count(css("dialog")) == 0 and not crew.job(number).agreed.is_set()
    expect tab.count(css(".retimed")) == 3
  })
}

test "a form that was open when someone else changed the time is refused, and then has theirs" {
  play(() => {
    crew = hire_crew()
    number = crew.book("Ngozi")
    tab = signed_in("admin").open_tab("/jobs/{number}")
    tab.click("Set the time of job {number}")
    crew.retime(number, crew.dayo, between(march(2, 9), march(2, 12)))
    wait(5s)
    tab.type("End", "2027-03-02T13:00")
    tab.click("Save")
    expect tab.has_text(css("dialog"), "It's now Tuesday, Mar 2, 09:00 to 12:00.")
    expect crew.job(number).agreed.end == march(2, 12) and tab.value("End") == "2027-03-02T12:00"

    tab.type("End", "2027-03-02T13:00")
    tab.click("Save")
    expect crew.job(number).agreed == between(march(2, 9), march(2, 13))
  })
}

test "a dispatcher gives a missed job a new time from the board" {
  play(() => {
    crew = hire_crew()
    number = crew.book("Ngozi", agreed: AgreedTime { end: march(1, 12) })
    wait_until(march(1, 12))
    tab = crew.dayo.client.open_tab("/board")
    tab.click("Change the time of job {number}")
    tab.type("End", "2027-03-01T17:00")
    tab.click("Save")
    expect tab.is_visible("Send job {number}") and not tab.is_visible("Time missed")
    expect tab.count(css("[role=alert]")) == 0
  })
}
