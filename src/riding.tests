import test_tabs { css }
import server/scenarios
import ../share/agreed_time { between, march }
import ../share/delivery { Phone }
import ./busy_week { busy_week }
import ./crew { hire_crew, parcel_for, tab_in_tokyo, wait_until }
import ./main { play }
import ./dispatch

with scenarios

test "nobody but its rider can report on a job, and not once it's recalled" {
  play(() => {
    crew = hire_crew()
    number = crew.book("Ngozi")
    crew.send(number, crew.musa)
    delivering = crew.delivering(number)
    failing = crew.failing(number, [:shop_closed])
    for worker in [copy crew.emeka, copy crew.amaka, copy crew.dayo] {
      expect worker.client.send(delivering) fails e and e.kind is :forbidden
      expect worker.client.send(failing) fails e and e.kind is :forbidden
    }

    crew.recall(number)
    expect crew.musa.client.send(delivering) fails e and e.message.contains("isn't with you now")
  })
}

test "a report from an old screen isn't taken for the job's next trip" {
  play(() => {
    crew = hire_crew()
    number = crew.book("Ngozi")
    crew.send(number, crew.musa)
    failing = crew.failing(number, [:shop_closed])
    crew.musa.client.send(failing)
    crew.fix(number, :shop_closed, crew.amaka)
    crew.send(number, crew.musa)
    expect crew.musa.client.send(failing) fails e
      and e.message == "That trip has already been reported, recalled or handed over."
  })
}

test "a report on a ride that was recalled isn't taken for the same rider's next" {
  play(() => {
    crew = hire_crew()
    number = crew.book("Ngozi")
    crew.send(number, crew.musa)
    late = each(crew.failing(number, [:unclear_directions]), crew.delivering(number))
    crew.recall(number)
    crew.correct_address(number, crew.dayo, "1 Marina")
    crew.send(number, crew.musa)
    expect crew.musa.client.send(late) fails e and e.code == "changed_elsewhere"
    crew.report_delivery(number, crew.musa)
  })
}

// ## Through the page

test "a rider sees only their own jobs, and their own trips from today" with test_tabs {
  play(() => {
    crew = busy_week()
    tab = crew.musa.client.open_tab("/")
    expect tab.texts(css("article h2")) == ["Halima Sani"]
    expect tab.is_visible("1 to deliver, 1 delivered today")
    expect tab.attribute("0803 555 0105", "href") == "tel:08035550105"
    expect tab.texts(css(".list > li")) == [
      "Job 1007 12:00 PM · Unclear directions, Phone not answered Not delivered",
      "Job 1006 12:00 PM · Damaged packing, Wrong or missing item Not delivered",
      "Job 1004 12:00 PM · Shop closed, Stopped at the gate Not delivered",
      "Job 1002 12:00 PM Delivered",
    ]

    crew.send(1008, crew.emeka)
    crew.report_delivery(1008, crew.emeka)
    expect crew.emeka.client.send(Server.riding.my_day()).today.map(it => it.trip) == [2]
    expect crew.musa.client.send(Server.riding.my_day()).today.size == 4
  })
}

test "a number is shown as it was typed, and dialed as it has to be, wherever it's a link"
    with test_tabs {
  play(() => {
    crew = hire_crew()
    cases: List<(Phone, Text)> = [
      ("+234 0803 555 0142", "+2348035550142"),
      ("234 803 555 0142", "+2348035550142"),
      ("00234 803 555 0142", "+2348035550142"),
      ("+234 (0) 803 555 0142", "+2348035550142"),
      ("+234(0)8035550142", "+2348035550142"),
      ("+234 803 555 0142", "+2348035550142"),
      ("+234 (803) 555-0142", "+2348035550142"),
      ("(+234) 803 555 0142", "+2348035550142"),
      ("0803 555 0142", "08035550142"),
      ("0803 555 0142 +", "08035550142"),
      ("+44 20 7946 0958", "+442079460958"),
      ("234 5678", "2345678"),
      ("0803 555 014", "0803555014"),
    ]
    (card, desk) =
      (crew.musa.client.open_tab("/", browser: "phone"), crew.dayo.client.open_tab("/"))
    for (phone, dialed) in cases {
      number = crew.dayo.client.send(
        Server.dispatch.book(Delivery { ..parcel_for("Ngozi"), phone }.typed())
      )
      crew.send(number, crew.musa)
      card.visit("/trips")
      desk.visit("/jobs/{number}")
      expect card.attribute(phone, "href") == "tel:{dialed}"
      expect desk.attribute(phone, "href") == "tel:{dialed}"
    }

    card.visit("/")
    for (phone, dialed) in cases { expect card.attribute(phone, "href") == "tel:{dialed}" }
  })
}

test "a rider's Map link has the whole address, whatever marks are in it" with test_tabs {
  play(() => {
    crew = hire_crew()
    delivery = Delivery { ..parcel_for("Ngozi"), address: "Shop #4, A&B Plaza" }
    crew.send(crew.dayo.client.send(Server.dispatch.book(delivery.typed())), crew.musa)
    expect crew.musa.client.open_tab("/trips").attribute("Map", "href")
      == "https://www.google.com/maps/search/?api=1&query=Shop%20%234%2C%20A%26B%20Plaza%2C%20Yaba%2C%20Lagos"
  })
}

test "the next rider is told the latest fix for each reason, and the decision" with test_tabs {
  play(() => {
    crew = hire_crew()
    number = crew.book("Ngozi")
    crew.waste_trip(number, [:shop_closed, :wrong_item])
    crew.fix(number, :shop_closed, crew.amaka, "Opens at 9.")
    crew.fix(number, :wrong_item, crew.bisi, "Swapped it.")
    crew.waste_trip(number, [:shop_closed])
    crew.try_again(number, "Go later.")
    crew.fix(number, :shop_closed, crew.amaka, "Opens at 10.")
    crew.waste_trip(number, [:shop_closed])
    crew.try_again(number, "Ring before you leave.")
    crew.fix(number, :shop_closed, crew.amaka, "Opens at 11.")
    crew.send(number, crew.emeka)

    tab = crew.emeka.client.open_tab("/")
    expect tab.is_visible("This is trip 4. Here's what has been fixed.")
    expect tab.texts(css("blockquote")) == ["Opens at 11.", "Swapped it.", "Ring before you leave."]
  })
}

test "a rider marks a job delivered" with test_tabs {
  play(() => {
    crew = busy_week()
    tab = crew.emeka.client.open_tab("/")
    tab.click("Delivered job 1010")
    tab.type("Note (optional)", "Her sister took it.")
    tab.click("Yes, delivered")
    expect crew.job(1010).progress is :delivered("Emeka", _, "Her sister took it.", none)
    expect tab.is_visible("0 to deliver, 1 delivered today") and not tab.is_visible("Zainab Bello")
  })
}

test "a rider has to tick a reason, and to explain something else" with test_tabs {
  play(() => {
    crew = busy_week()
    tab = crew.emeka.client.open_tab("/")
    tab.click("Couldn't deliver job 1010")
    tab.click("Send to the office")
    expect tab.is_visible("Tick at least one reason.")
    tab.click("Shop closed")
    tab.click("Something else")
    tab.click("Send to the office")
    expect tab.is_visible("Say what else went wrong.")
    tab.type("What did you see?", "A dog.")
    tab.click("Send to the office")

    failure = copy crew.job(1010).failures[0]
    expect failure.causes.map(it => it.standing.reason) == [:shop_closed, :something_else]
    expect failure.remark == "A dog."
  })
}

test "Escape or Back discards a report's ticks and note, and saves nothing" with test_tabs {
  play(() => {
    crew = hire_crew()
    number = crew.book("Ngozi")
    crew.send(number, crew.musa)
    tab = crew.musa.client.open_tab("/trips")
    tab.click("Couldn't deliver job {number}")
    tab.click("Shop closed")
    tab.type("What did you see?", "Locked.")
    if each(true, false) { tab.press("escape") } else { tab.click("Back") }
    expect tab.count(css("dialog")) == 0

    tab.click("Couldn't deliver job {number}")
    expect not tab.is_checked("Shop closed") and tab.value("What did you see?") == ""
    expect crew.job(number).standing.stage == :on_the_road
  })
}

test "a rider sees the present agreed time in Lagos, and only while they have the job"
    with test_tabs {
  play(() => {
    crew = hire_crew()
    number = crew.book("Ngozi", agreed: between(march(1, 14), march(1, 16)))
    crew.retime(number, crew.dayo, between(march(2, 14), march(2, 16)))
    wait_until(march(2, 12))
    crew.send(number, crew.musa)
    crew.send(crew.book("Tunde"), crew.musa)
    tab = tab_in_tokyo(crew.musa, "/trips")
    expect tab.texts(css(".address + .agreed")) == ["Agreed: Tuesday, Mar 2, 14:00 to 16:00"]
    expect not crew.musa.client.post_call(Server.riding.my_day()).contains("2027-03-01")

    crew.recall(number)
    expect not crew.musa.client.post_call(Server.riding.my_day()).contains("2027-03-02T13:00")
  })
}
