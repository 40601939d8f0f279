// Who may change a job's agreed time, and what its history then shows. A scene starts on Monday,
// March 1, at 10:00 in Lagos.
import test_tabs { css }
import server/scenarios { wait }
import ../share/agreed_time { between, march }
import ./account { signed_in }
import ./crew { Crew, hire_crew }
import ./fixes
import ./history
import ./main { play, restart }

with scenarios, test_tabs

fn history_size(crew: Crew, number: Int) -> Int {
  crew.dayo.client.send(Server.history.of_job(number)).size
}

test "each setting, change and removal is in the history, and saving the same time isn't" {
  play(() => {
    crew = hire_crew()
    number = crew.book("Ngozi", agreed: AgreedTime { end: march(1, 12) })
    crew.waste_trip(number, [:shop_closed])
    crew.give(number, :shop_closed, crew.amaka)
    wait(5m)
    for _ in 0..2 {
      crew.retime(number, crew.amaka, between(march(2, 14), march(2, 16)))
    }

    wait(5m)
    for _ in 0..2 { crew.retime(number, crew.dayo, AgreedTime {}) }
    if each(false, true) { restart() }
    tab = crew.bisi.client.open_tab("/jobs/{number}")
    expect tab.texts(css(".event-heading")) == [
      "Booked Mar 1, 10:00 AM",
      "Agreed time set by Dayo Mar 1, 10:00 AM",
      "Trip 1: Musa couldn't deliver Mar 1, 10:00 AM On time",
      "Agreed time changed by Amaka Mar 1, 10:05 AM",
      "Agreed time removed by Dayo Mar 1, 10:10 AM",
    ]
    expect tab.texts(css(".retimed dl")) == [
      "Was none Now before Monday, Mar 1, 12:00",
      "Was before Monday, Mar 1, 12:00 Now Tuesday, Mar 2, 14:00 to 16:00",
      "Was Tuesday, Mar 2, 14:00 to 16:00 Now none",
    ]
  })
}

test "a time that's refused makes no job, changes none and clears no cause" {
  play(() => {
    crew = hire_crew()
    refused = [
      between(march(1, 14), march(1, 14)),
      between(march(1, 8), march(1, 10)),
      AgreedTime { start: march(1, 9) },
      AgreedTime { start: march(31, 10, minute: 1) },
    ]

    number = crew.book("Ngozi")
    crew.waste_trip(number, [:shop_closed])
    for agreed in refused {
      expect crew.fix_with_time(number, :shop_closed, crew.amaka, agreed) fails e
        and e.message.starts_with("The agreed")
      expect crew.book("Tunde", agreed: agreed) fails e and e.message.starts_with("The agreed")
      expect crew.retime(number, crew.dayo, agreed) fails e and e.message.starts_with("The agreed")
    }

    expect not crew.job(number).agreed.is_set() and history_size(crew, number) == 0
    expect crew.job(number).standing.stage == :being_fixed
    expect crew.book("Femi", agreed: between(march(1, 9), march(1, 10, minute: 1))) == 1002
    expect crew.book("Kemi", agreed: AgreedTime { start: march(31, 10) }) == 1003
  })
}

test "a fix that's refused changes no time" {
  play(() => {
    crew = hire_crew()
    number = crew.book("Ngozi")
    crew.waste_trip(number, [:shop_closed, :wrong_item])
    crew.give(number, :shop_closed, crew.amaka)
    crew.give(number, :wrong_item, crew.bisi)
    change = crew.change_to(number, AgreedTime { end: march(2, 17) })
    clearing = Server.fixes.clear(number, 1, :shop_closed, "Sorted.", change: change)
    expect crew.bisi.client.send(clearing) fails e and e.kind is :forbidden
    expect not crew.job(number).agreed.is_set() and history_size(crew, number) == 0
  })
}

test "only a dispatcher or an open cause's owner changes a time, and only at base" {
  play(() => {
    crew = hire_crew()
    (today, tomorrow) = (AgreedTime { end: march(1, 17) }, AgreedTime { end: march(2, 17) })
    number = crew.book("Ngozi")
    crew.waste_trip(number, [:shop_closed])
    crew.give(number, :shop_closed, crew.amaka)
    for other in [copy crew.bisi, copy crew.musa] {
      expect crew.retime(number, other, today) fails e and e.kind is :forbidden
    }

    crew.retime(number, crew.amaka, today)
    crew.clear(number, :shop_closed, crew.amaka)
    expect crew.retime(number, crew.amaka, tomorrow) fails e and e.kind is :forbidden
    crew.send(number, crew.musa)
    expect crew.retime(number, crew.dayo, tomorrow) fails e and e.message.contains("on the road")
    expect crew.retime(number, crew.musa, tomorrow) fails e and e.kind is :forbidden
    crew.report_delivery(number, crew.musa)
    expect crew.retime(number, crew.dayo, tomorrow) fails e and e.message.contains("is finished")
    expect crew.job(number).agreed == today
  })
}

test "a change is refused if someone else has changed the time, even back again" {
  play(() => {
    crew = hire_crew()
    booked = AgreedTime { end: march(1, 17) }
    number = crew.book("Ngozi", agreed: booked)
    stale = Server.retiming.save(number, crew.change_to(number, AgreedTime { end: march(3, 9) }))
    crew.retime(number, crew.dayo, AgreedTime {})
    if each(false, true) { crew.retime(number, crew.dayo, booked) }
    expect signed_in("admin").send(stale) fails e and e.code == "time_changed"

    crew.dayo.client.send(stale)  // His own changes don't stop him.
    expect crew.job(number).agreed.end == march(3, 9)
  })
}

test "someone else's recall or correction doesn't stop a change of time" {
  play(() => {
    crew = hire_crew()
    number = crew.book("Ngozi", agreed: AgreedTime { end: march(1, 17) })
    change = crew.change_to(number, AgreedTime {})
    crew.correct_address(number, crew.dayo, "1 Marina")
    crew.send(number, crew.musa)
    crew.recall(number)
    expect crew.job(number).agreed.end == march(1, 17)
    signed_in("admin").send(Server.retiming.save(number, change))
    expect not crew.job(number).agreed.is_set()
  })
}

test "saving a time that has passed keeps it, if it's the one that the job has" {
  play(() => {
    crew = hire_crew()
    agreed = AgreedTime { end: march(1, 11) }
    number = crew.book("Ngozi", agreed: agreed)
    wait(2h)
    crew.retime(number, crew.dayo, agreed)
    expect crew.job(number).agreed == agreed and history_size(crew, number) == 1
  })
}
