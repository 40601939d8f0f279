// When a job that has an agreed time may go. A scene starts on Monday, March 1, at 10:00 in Lagos.
import test_tabs { css }
import server/scenarios { wait }
import ../share/agreed_time { AgreedTime, between, march }
import ./crew { hire_crew, wait_until }
import ./dispatch
import ./job { Job, Ride }
import ./main { play, restart }
import ./riding
import ./trips

with scenarios, test_tabs

test "a job may go from exactly two hours before its start, up to its end" {
  (now, stage) = each(
    (march(2, 12) - 1ms, "waiting"),
    (march(2, 12), "ready"),
    (march(2, 16) - 1ms, "ready"),
    (march(2, 16), "time_missed"),
  )

  var job = Job { booked_at: march(1, 10), agreed: between(march(2, 14), march(2, 16)) }
  expect job.stage(now).name == stage
  _ = trips.send(edit job, Ride { rider_id: "musa", sent_at: now }) catch e {
    expect e.message.contains("Tuesday, Mar 2, 14:00 to 16:00")
  }

  expect (job.progress is :riding(_)) == (stage == "ready")
}

test "a job that has only a start is never missed" {
  job = Job { booked_at: march(1, 10), agreed: AgreedTime { start: march(2, 14) } }
  expect job.stage(march(300, 0)) == :ready
}

test "a job waits through a restart, and an open job page follows the clock" {
  play(() => {
    crew = hire_crew()
    number = crew.book("Ngozi", agreed: between(march(2, 14), march(2, 16)))
    restart()
    wait_until(march(2, 11, minute: 59))
    tab = crew.dayo.client.open_tab("/jobs/{number}")
    expect tab.texts(css("h1 .badge")) == ["Waiting"] and not tab.is_visible("Send job {number}")
    expect crew.send(number, crew.musa) fails e
      and e.message
        == "This job's agreed time is Tuesday, Mar 2, 14:00 to 16:00. It can't go out until two hours before that starts."

    wait_until(march(2, 12, minute: 1))
    expect tab.texts(css("h1 .badge")) == ["Ready to send"]
    tab.click("Send job {number}")
    tab.click("Musa")
    expect crew.job(number).standing.stage == :on_the_road
  })
}

test "a missed job can't be sent, even from an old screen, until its time is removed" {
  play(() => {
    crew = hire_crew()
    number = crew.book("Ngozi", agreed: AgreedTime { end: march(1, 12) })
    ready = crew.seen(number)
    expect ready.value.stage == :ready
    wait_until(march(1, 12))
    expect crew.job(number).standing.stage == :time_missed
    expect crew.dayo.client.send(Server.dispatch.send(ready, crew.musa.id)) fails e
      and e.message.starts_with("This job's agreed time was before Monday, Mar 1, 12:00.")

    wait_until(march(1, 12, minute: 10))
    crew.retime(number, crew.dayo, AgreedTime {})
    tab = crew.dayo.client.open_tab("/jobs/{number}")
    expect tab.texts(css("h1 .badge")) == ["Ready to send"]
    expect tab.texts(css(".retimed .event-heading"))
      == ["Agreed time set by Dayo Mar 1, 10:00 AM", "Agreed time removed by Dayo Mar 1, 12:10 PM"]
    tab.visit("/board")
    expect tab.is_visible("Today: 0 delivered, 0 trips wasted")
  })
}

test "a decision and an open cause come before the agreed time" {
  play(() => {
    crew = hire_crew()
    number = crew.book("Ngozi")
    crew.waste_trip(number, [:shop_closed])
    crew.fix(number, :shop_closed, crew.amaka)
    crew.waste_trip(number, [:shop_closed])
    crew.retime(number, crew.dayo, AgreedTime { start: march(1, 15) })
    expect crew.job(number).standing.stage == :needs_decision
    crew.try_again(number)
    expect crew.job(number).standing.stage == :needs_owner
    wait_until(march(1, 15))
    expect crew.send(number, crew.musa) fails e and e.message.contains("causes are cleared")
  })
}

test "a job that's waiting or missed can be canceled" {
  play(() => {
    crew = hire_crew()
    number = crew.book("Ngozi", agreed: between(march(1, 14), march(1, 16)))
    wait_until(march(1, each(11, 16)))
    tab = crew.dayo.client.open_tab("/jobs/{number}")
    tab.click("Cancel job {number}")
    tab.type("Why, and what happens to the parcel?", "She'll collect it.")
    tab.click("Cancel it")
    expect crew.job(number).standing.stage == :canceled
  })
}

test "canceling is stopped once if the clock has moved the job to another stage" {
  play(() => {
    crew = hire_crew()
    number = crew.book("Ngozi", agreed: between(march(1, 14), march(1, 16)))
    wait_until(march(1, 11, minute: 58))
    tab = crew.dayo.client.open_tab("/jobs/{number}")
    expect tab.texts(css("h1 .badge")) == ["Waiting"]
    tab.click("Cancel job {number}")
    tab.type("Why, and what happens to the parcel?", "She'll collect it.")

    wait_until(march(1, 12, minute: 2))
    tab.click("Cancel it")
    expect tab.has_text(css("dialog"), "wasn't saved")
    expect tab.value("Why, and what happens to the parcel?") == "She'll collect it."
    expect crew.job(number).standing.stage == :ready

    wait(2s)
    tab.click("Cancel it")
    expect crew.job(number).standing.stage == :canceled
  })
}

test "All jobs shows the two stages, and filters by them" {
  play(() => {
    crew = hire_crew()
    _ = crew.book("Ngozi")
    _ = crew.book("Tunde", agreed: AgreedTime { end: march(1, 11) })
    _ = crew.book("Femi", agreed: AgreedTime { start: march(2, 9) })
    wait_until(march(1, 11))
    tab = crew.bisi.client.open_tab("/jobs")
    expect tab.texts(css("tbody .badge")) == ["Waiting", "Time missed", "Ready to send"]
    for (stage, customer) in [("waiting", "Femi"), ("time_missed", "Tunde"), ("ready", "Ngozi")] {
      tab.visit("/jobs?filter=stage:{stage}")
      expect tab.texts(css(".row-link")) == [customer]
    }
  })
}

// ## Whether it was kept

test "a fix's time holds its job until Tuesday, and a delivery at its start is on time" {
  set_time_limit(2m)
  play(() => {
    crew = hire_crew()
    number = crew.book("Ngozi")
    crew.waste_trip(number, [:shop_closed])
    wait_until(march(1, 12) + 30s)
    crew.fix_with_time(number, :shop_closed, crew.amaka, between(march(2, 14), march(2, 16)))
    restart()
    expect crew.job(number).standing.stage == :waiting
    figures = crew.amaka.client.open_tab("/waste")
    expect figures.texts(css(".stats dd"))[6] == "2h"
    figures.close()

    wait_until(march(2, 11, minute: 59))
    board = crew.dayo.client.open_tab("/board")
    expect crew.send(number, crew.musa) fails e and e.message.contains("14:00 to 16:00")
    wait_until(march(2, 12, minute: 1))
    expect board.has_text(css(".stage-ready"), "Ngozi")
    crew.send(number, crew.musa)
    phone = crew.musa.client.open_tab("/trips")  // riding.tests puts it in another time zone.
    expect phone.texts(css(".agreed")) == ["Agreed: Tuesday, Mar 2, 14:00 to 16:00"]
    phone.close()

    wait_until(march(2, 14))
    crew.report_delivery(number, crew.musa)
    board.visit("/jobs/{number}")
    expect board.texts(css(".event-heading")) == [
      "Booked Mar 1, 10:00 AM",
      "Trip 1: Musa couldn't deliver Mar 1, 10:00 AM",
      "Agreed time set by Amaka Mar 1, 12:00 PM",
      "Trip 2: delivered by Musa Mar 2, 2:00 PM On time",
    ]
  })
}

test "a trip whose end passes on the road is late, and stays so when the job gets a new time" {
  play(() => {
    crew = hire_crew()
    number = crew.book("Ngozi", agreed: between(march(1, 14), march(1, 16)))
    tuesday = between(march(2, 9), march(2, 11))
    wait_until(march(1, 15, minute: 30))
    crew.send(number, crew.musa)
    expect crew.retime(number, crew.dayo, tuesday) fails e and e.message.contains("on the road")
    expect not crew.job(number).is_late
    wait_until(march(1, 16))
    board = crew.dayo.client.open_tab("/board")
    expect board.texts(css(".stage-on_the_road .badge")) == ["Late"]
    board.close()

    wait_until(march(1, 16, minute: 10))
    crew.report_failure(number, crew.musa, [:customer_away])
    expect crew.job(number).standing.stage == :needs_owner
    crew.give(number, :customer_away, crew.amaka)
    tab = crew.amaka.client.open_tab("/jobs/{number}")
    tab.type("Fix for Customer not there on job {number}", "She'll be in tomorrow.")
    tab.click("Clear Customer not there on job {number}")
    expect tab.texts(css("h1 .badge")) == ["Time missed"]

    crew.retime(number, crew.dayo, tuesday)
    tab.reload()
    expect tab.texts(css("h1 .badge")) == ["Waiting"]
    expect tab.texts(css(".failed .event-heading .badge")) == ["Late"]
    tab.close()

    wait_until(march(2, 7))
    crew.send(number, crew.musa)
    expect crew.musa.client.send(Server.riding.my_day()).jobs.map(it => it.agreed) == [tuesday]
    expect not crew.musa.client.open_tab("/trips").screen().contains("Monday")
  })
}
