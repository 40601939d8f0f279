// What a job's screen says about who did what to it. A scene starts at 10:00 in Lagos.
import test_tabs { css }
import extra/data_table { Query }
import server/scenarios { wait }
import ../share/delivery { Delivery }
import ./account { signed_in }
import ./crew { Crew, correction_of, hire_crew, parcel_for }
import ./dispatch
import ./job_search
import ./main { play, restart }
import ./riding
import ./waste

with scenarios, test_tabs

test "a cause shows every owner that it has had, with who chose them and when" {
  play(() => {
    crew = hire_crew()
    number = crew.book("Ngozi")
    crew.waste_trip(number, [:unclear_directions])
    crew.give(number, :unclear_directions, crew.amaka)
    wait(5m)
    crew.give(number, :unclear_directions, crew.amaka)
    wait(55m)
    crew.fix(number, :unclear_directions, crew.dayo, ".")
    if each(false, true) { restart() }
    expect crew.shown(number, ".cause small")
      == ["Given to Amaka by Dayo · Mar 1, 10:00 AM", "Given to Dayo by Dayo · Mar 1, 11:00 AM"]
    expect crew.job(number).standing.stage == :ready
  })
}

test "a recall stands between two trips, but isn't one and doesn't separate them" {
  play(() => {
    crew = hire_crew()
    number = crew.book("Ngozi")
    crew.waste_trip(number, [:shop_closed])
    crew.fix(number, :shop_closed, crew.amaka)
    wait(3h)
    crew.send(number, crew.musa)
    wait(20m)
    crew.recall(number)
    crew.send(number, crew.emeka)
    crew.report_failure(number, crew.emeka, [:shop_closed])
    if each(false, true) { restart() }
    expect crew.shown(number, ".event-heading") == [
      "Booked Mar 1, 10:00 AM",
      "Trip 1: Musa couldn't deliver Mar 1, 10:00 AM",
      "Recalled from Musa by Dayo Mar 1, 1:20 PM",
      "Trip 2: Emeka couldn't deliver Mar 1, 1:20 PM",
    ]
    expect crew.shown(number, ".recalled > p") == ["Musa was sent with it on Mar 1, 1:00 PM."]
    expect crew.job(number).standing.stage == :needs_decision
    today = crew.bisi.client.send(Server.waste.report(:today))
    expect today.days.map(it => (it.delivered, it.wasted)) == [(0, 2)]
    expect crew.musa.client.send(Server.riding.my_day()).today.map(it => it.trip) == [1]
  })
}

test "a correction shows the old address to the office, but not to a search or a rider" {
  play(() => {
    crew = hire_crew()
    booked = Delivery { ..parcel_for("Ngozi"), address: "12 Herbert Macaulay Way" }
    number = crew.dayo.client.send(Server.dispatch.book(booked.typed()))
    crew.waste_trip(number, [:unclear_directions])
    crew.give(number, :unclear_directions, crew.amaka)
    tab = crew.amaka.client.open_tab("/jobs/{number}")
    tab.click("Correct job {number}")
    tab.type("Address", "21 Commercial Avenue")
    tab.click("Save")
    tab.click("Correct job {number}")
    tab.click("Save")
    expect tab.count(css("dialog")) == 0
    expect tab.texts(css(".corrected")) == [
      "Corrected by Amaka Mar 1, 10:00 AM Address From 12 Herbert Macaulay Way to 21 Commercial Avenue",
    ]

    for (search, total) in [("Macaulay", 0), ("Commercial", 1)] {
      expect crew.bisi.client.send(Server.job_search.find(Query { search })).total == total
    }

    crew.clear(number, :unclear_directions, crew.amaka)
    crew.send(number, crew.musa)
    day = crew.musa.client.post_call(Server.riding.my_day())
    expect day.contains("21 Commercial Avenue") and not day.contains("Macaulay")
    expect crew.musa.client.send(Server.history.of_job(number)) fails e and e.kind is :forbidden
  })
}

test "each correction has just the details that it changed, and one that's refused has none" {
  play(() => {
    crew = hire_crew()
    (number, booked) = (crew.book("Ngozi"), parcel_for("Ngozi"))
    moved = Delivery { ..booked, area: "Ebute Metta", directions: "Blue gate" }
    _ = signed_in("admin").send(correction_of(number, booked, moved))
    redialing = correction_of(number, moved, Delivery { ..moved, phone: "0805 555 0177" })
    expect crew.bisi.client.send(redialing) fails e and e.kind is :forbidden
    wait(5m)
    moving_back = correction_of(number, moved, Delivery { ..moved, area: "Yaba" })
    _ = crew.dayo.client.send(moving_back)
    if each(false, true) { restart() }
    expect crew.shown(number, ".corrected") == [
      "Corrected by Admin Mar 1, 10:00 AM Area From Yaba to Ebute Metta Directions From nothing to Blue gate",
      "Corrected by Dayo Mar 1, 10:05 AM Area From Ebute Metta to Yaba",
    ]
  })
}
