// Handing a job on the road to another rider. A scene starts on Monday at 10:00 in Lagos.
import test_tabs { BrowserTab, css }
import server/scenarios { move_clock, wait }
import ../share/agreed_time { between, march }
import ../share/delivery { Delivery }
import ./account { signed_in }
import ./crew { Crew, Worker, correction_of, hire_crew, hired, wait_until }
import ./dispatch
import ./main { play, restart }
import ./people
import ./riding
import ./waste

with scenarios, test_tabs

fn job_with_musa(crew: Crew) -> Int {
  number = crew.book("Ngozi")
  crew.send(number, crew.musa)
  number
}

fn numbers_with(rider: Worker) -> List<Int> {
  rider.client.send(Server.riding.my_day()).jobs.map(it => it.number)
}

test "a job that's handed over stays on the road, and its trip is the new rider's" {
  play(() => {
    crew = hire_crew()
    number = job_with_musa(crew)
    wait_until(march(1, 10, minute: 30))
    crew.hand_over(number, crew.emeka)
    if each(false, true) { restart() }
    expect crew.job(number).standing.stage == :on_the_road
    expect crew.shown(number, ".riding") == ["Trip 1: out with Emeka Mar 1, 10:30 AM"]
    expect numbers_with(crew.musa).is_empty() and numbers_with(crew.emeka) == [number]

    wait_until(march(1, 11))
    crew.report_delivery(number, crew.emeka)
    expect crew.shown(number, ".timeline > li") == [
      "Booked Mar 1, 10:00 AM",
      "Handed from Musa to Emeka by Dayo Mar 1, 10:30 AM Musa was sent with it on Mar 1, 10:00 AM.",
      "Trip 1: delivered by Emeka Mar 1, 11:00 AM",
    ]
    expect crew.musa.client.send(Server.riding.my_day()).today.is_empty()
    expect crew.emeka.client.send(Server.riding.my_day()).today.map(it => it.trip) == [1]
    expect crew.dayo.client.open_tab("/board").is_visible("Today: 1 delivered, 0 trips wasted")
  })
}

test "the new rider is told the fixes, and a handover doesn't separate two trips in a row" {
  play(() => {
    crew = hire_crew()
    number = crew.book("Ngozi")
    crew.waste_trip(number, [:shop_closed])
    crew.fix(number, :shop_closed, crew.amaka, "Use the back door.")
    crew.send(number, crew.musa)
    crew.hand_over(number, crew.emeka)
    tab = crew.emeka.client.open_tab("/trips")
    expect tab.is_visible("This is trip 2. Here's what has been fixed.")
    expect tab.texts(css(".quote")) == ["Amaka's fix Use the back door."]

    crew.report_failure(number, crew.emeka, [:shop_closed])
    job = crew.job(number)
    expect job.standing.stage == :needs_decision and job.failures[0].causes[0].verdict == :failed
    today = crew.bisi.client.send(Server.waste.report(:today))
    expect today.days.map(it => (it.delivered, it.wasted)) == [(0, 2)]
    expect crew.shown(number, ".event-heading h2") == [
      "Booked",
      "Trip 1: Musa couldn't deliver",
      "Handed from Musa to Emeka by Dayo",
      "Trip 2: Emeka couldn't deliver",
    ]
  })
}

test "a handover is refused from anyone but a dispatcher, or to anyone but another working rider" {
  play(() => {
    (crew, tunde) = (hire_crew(), hired("Tunde", :rider))
    number = job_with_musa(crew)
    crew.dayo.client.send(Server.people.set_disabled(tunde.id, true))
    (before, to_emeka) =
      (crew.job(number), Server.dispatch.hand_over(crew.seen(number), crew.emeka.id))
    for worker in [copy crew.amaka, copy crew.musa] {
      expect worker.client.send(to_emeka) fails e and e.kind is :forbidden
    }

    expect crew.hand_over(number, crew.musa) fails e
      and e.message == "That rider already has this job."
    for worker in [copy crew.amaka, tunde] {
      expect crew.hand_over(number, worker) fails e
        and e.message == "That person isn't one of the riders now. Choose another."
    }

    expect crew.job(number) == before
    crew.report_delivery(number, crew.musa)
    expect crew.dayo.client.send(to_emeka) fails e
      and e.message == "This job isn't on the road any more. It has been reported or recalled."
    expect crew.shown(number, ".event-heading h2") == ["Booked", "Trip 1: delivered by Musa"]
  })
}

type Detour = handed_back | recalled | failed

test "an old screen can't act on a job that has left its rider and come back to them" {
  play(() => {
    crew = hire_crew()
    number = job_with_musa(crew)
    (seen, trip) = (crew.seen(number), crew.trip(number))
    detour = each(Detour.all)
    match detour {
      :handed_back => crew.hand_over(number, crew.emeka)
      :recalled => crew.recall(number)
      :failed => {
        crew.report_failure(number, crew.musa, [:shop_closed])
        crew.fix(number, :shop_closed, crew.amaka)
      }
    }

    if detour is :handed_back {
      crew.hand_over(number, crew.musa)
    } else {
      crew.send(number, crew.musa)
    }

    (before, admin) = (crew.job(number), signed_in("admin"))
    expect admin.send(Server.dispatch.hand_over(seen, crew.emeka.id)) fails e
      and e.message.contains("reported, recalled or handed over since")
    expect admin.send(Server.dispatch.recall(seen)) fails e and e.code == "changed_elsewhere"
    expect crew.musa.client.send(Server.riding.deliver(trip, "")) fails e
      and e.code == "changed_elsewhere"
    expect crew.job(number) == before
  })
}

test "a disabled rider's job is handed over with its present details and its agreed time" {
  play(() => {
    crew = hire_crew()
    number = crew.book("Ngozi", agreed: between(march(1, 11), march(1, 13)))
    crew.send(number, crew.musa)
    wait_until(march(1, 10, minute: 10))
    crew.correct_address(number, crew.dayo, "21 Commercial Avenue")
    wait_until(march(1, 10, minute: 20))
    crew.dayo.client.send(Server.people.set_disabled(crew.musa.id, true))
    wait_until(march(1, 10, minute: 30))
    crew.hand_over(number, crew.emeka)
    tab = crew.emeka.client.open_tab("/trips")
    expect tab.texts(css(".address, .agreed"))
      == ["21 Commercial Avenue, Yaba", "Agreed: Monday, Mar 1, 11:00 to 13:00"]
    tab.close()

    wait_until(march(1, 10, minute: 40))
    was = crew.job(number).delivery
    _ = crew.dayo.client.send(correction_of(number, was, Delivery {
      ..was,
      phone: "0805 555 0177",
    }))

    wait_until(march(1, 11, minute: 30))
    crew.report_delivery(number, crew.emeka)
    expect crew.shown(number, ".event-heading") == [
      "Booked Mar 1, 10:00 AM",
      "Agreed time set by Dayo Mar 1, 10:00 AM",
      "Corrected by Dayo Mar 1, 10:10 AM",
      "Handed from Musa to Emeka by Dayo Mar 1, 10:30 AM",
      "Corrected by Dayo Mar 1, 10:40 AM",
      "Trip 1: delivered by Emeka Mar 1, 11:30 AM On time",
    ]
  })
}

test "a job is handed over only while its agreed time would let it be sent" {
  play(() => {
    crew = hire_crew()
    number = crew.book("Ngozi", agreed: between(march(1, 12), march(1, 13)))
    crew.send(number, crew.musa)
    move_clock(-5m)
    expect crew.hand_over(number, crew.emeka) fails e and e.message.contains("two hours before")
    wait_until(march(1, 12, minute: 59))
    crew.hand_over(number, crew.emeka)
    wait_until(march(1, 13))
    expect crew.hand_over(number, crew.musa) fails e
      and e.message.contains("was Monday, Mar 1, 12:00 to 13:00, so no other rider can be sent")
    expect numbers_with(crew.emeka) == [number] and crew.job(number).is_late
  })
}

// ## Through the page

const menu = "Hand job 1001 to another rider"

fn hand_to(tab: BrowserTab, rider: Str) {
  tab.click(menu)
  tab.click(rider)
}

fn recall_from(tab: BrowserTab) {
  tab.click("Recall job 1001")
  tab.click(css("dialog button", text: "Recall"))
}

test "the menu offers the other riders with their loads, and choosing one hands the job over" {
  play(() => {
    (crew, tunde) = (hire_crew(), hired("Tunde", :rider))
    number = job_with_musa(crew)
    crew.send(crew.book("Femi"), tunde)
    tab = crew.dayo.client.open_tab(each("/board", "/jobs/1001"))
    tab.click(menu)
    expect tab.texts(css("[role=menuitem]")) == ["Emeka free", "Tunde 1 on the road"]
    tab.click("Emeka")
    expect tab.is_visible("Job 1001 is with Emeka.") and numbers_with(crew.emeka) == [number]

    tab.click(menu)
    expect tab.texts(css("[role=menuitem]")) == ["Musa free", "Tunde 1 on the road"]
    tab.click("Musa")
    expect numbers_with(crew.musa) == [number]
  })
}

test "the menu says so if there's no other rider" {
  play(() => {
    crew = hire_crew()
    _ = job_with_musa(crew)
    crew.dayo.client.send(Server.people.set_disabled(crew.emeka.id, true))
    tab = crew.dayo.client.open_tab("/board")
    tab.click(menu)
    expect tab.texts(css("[role=menuitem]")) == ["There's no other rider"]
  })
}

test "the first rider's open report is refused, and the job can be recalled from the second" {
  play(() => {
    crew = hire_crew()
    number = job_with_musa(crew)
    desk = crew.dayo.client.open_tab("/board")
    phone = crew.musa.client.open_tab("/trips", browser: "phone")
    phone.click("Couldn't deliver job 1001")
    phone.click("Shop closed")
    phone.set_network(:late_request(2s))
    phone.click("Send to the office")
    hand_to(desk, "Emeka")
    wait(10s)
    expect phone.has_text(css("body"), "Job 1001 isn't with you now.")
    expect phone.is_visible("0 to deliver, 0 delivered today")
    expect numbers_with(crew.emeka) == [number] and crew.job(number).failures.is_empty()

    recall_from(desk)
    expect crew.job(number).standing.stage == :ready
    expect crew.shown(number, ".event-heading h2")
      == ["Booked", "Handed from Musa to Emeka by Dayo", "Recalled from Emeka by Dayo"]
  })
}

// What the admin was doing, on a screen that showed Musa, as Dayo handed the job to Emeka.
type Overtaken = watching | choosing | handing_over | recalling

test "a step from a screen that shows the first rider is refused, and works once it shows the next" {
  play(() => {
    (crew, tunde) = (hire_crew(), hired("Tunde", :rider))
    number = job_with_musa(crew)
    tab = signed_in("admin").open_tab(each("/board", "/jobs/1001"))
    doing = each(Overtaken.all)
    if doing is :handing_over | :recalling { tab.set_network(:late_request(2s)) }
    match doing {
      :watching => {}
      :choosing => tab.click(menu)
      :handing_over => hand_to(tab, "Tunde")
      :recalling => recall_from(tab)
    }

    crew.hand_over(number, crew.emeka)
    wait(5s)
    if doing is :choosing { tab.click("Tunde") }
    expect tab.has_text(css("body"), "handed over since your screen showed it")
      == (doing is :choosing | :handing_over)
    expect numbers_with(crew.emeka) == [number] and crew.job(number).intervention_count == 1

    tab.set_network(:ok)
    expect tab.has_text(css(".carrier, .riding"), "Emeka")
    hand_to(tab, "Tunde")
    expect numbers_with(tunde) == [number]
    expect crew.shown(number, ".event-heading h2") == [
      "Booked",
      "Handed from Musa to Emeka by Dayo",
      "Handed from Emeka to Tunde by Admin",
      "Trip 1: out with Tunde",
    ]
  })
}

test "a recall that's confirmed after someone else's handover is stopped once" {
  play(() => {
    crew = hire_crew()
    number = job_with_musa(crew)
    tab = signed_in("admin").open_tab(each("/board", "/jobs/1001"))
    tab.click("Recall job 1001")
    crew.hand_over(number, crew.emeka)
    wait(5s)
    tab.click(css("dialog button", text: "Recall"))
    expect numbers_with(crew.emeka) == [number]
    recall_from(tab)
    expect crew.job(number).standing.stage == :ready
  })
}
