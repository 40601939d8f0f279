// What a job's screen says about who did what to it. A scene starts at 10:00 in Lagos.
import test_tabs { css }
import server/scenarios { kill, start, wait }
import ./crew { Crew, hire_crew }
import ./dispatch
import ./main { play }
import ./riding
import ./waste

with scenarios, test_tabs

// Bisi is in the office, and has no part in these jobs.
fn shown(crew: Crew, number: Int, selector: Str) -> List<Text> {
  tab = crew.bisi.client.open_tab("/jobs/{number}")
  texts = tab.texts(css(selector))
  tab.close()
  texts
}

test "a cause shows every owner that it has had, with who chose them and when" {
  play(() => {
    crew = hire_crew()
    number = crew.book("Ngozi")
    crew.waste_trip(number, [:unclear_directions])
    crew.give(number, :unclear_directions, crew.amaka)
    wait(5m)
    crew.give(number, :unclear_directions, crew.amaka)
    wait(55m)
    crew.fix(number, :unclear_directions, crew.dayo, ".")
    if each(false, true) {
      kill()
      start([])
    }

    expect shown(crew, number, ".cause small")
      == ["Given to Amaka by Dayo · Mar 1, 10:00 AM", "Given to Dayo by Dayo · Mar 1, 11:00 AM"]
    expect crew.job(number).standing.stage == :ready
  })
}

test "a recall stands between two trips, but isn't one and doesn't separate them" {
  play(() => {
    crew = hire_crew()
    number = crew.book("Ngozi")
    crew.waste_trip(number, [:shop_closed])
    crew.fix(number, :shop_closed, crew.amaka)
    wait(3h)
    crew.send(number, crew.musa)
    wait(20m)
    crew.dayo.client.send(Server.dispatch.recall(crew.seen(number)))
    crew.send(number, crew.emeka)
    crew.emeka.client.send(Server.riding.report_failure(crew.trip(number), [:shop_closed], ""))
    if each(false, true) {
      kill()
      start([])
    }

    expect shown(crew, number, ".event-heading") == [
      "Booked Mar 1, 10:00 AM",
      "Trip 1: Musa couldn't deliver Mar 1, 10:00 AM",
      "Recalled from Musa by Dayo Mar 1, 1:20 PM",
      "Trip 2: Emeka couldn't deliver Mar 1, 1:20 PM",
    ]
    expect shown(crew, number, ".recalled > p") == ["Musa was sent with it on Mar 1, 1:00 PM."]
    expect crew.job(number).standing.stage == :needs_decision
    today = crew.bisi.client.send(Server.waste.report(:today))
    expect today.days.map(it => (it.delivered, it.wasted)) == [(0, 2)]
    expect crew.musa.client.send(Server.riding.my_day()).today.map(it => it.trip) == [1]
  })
}
