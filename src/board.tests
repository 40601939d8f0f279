import test_tabs { BrowserTab, css }
import server/scenarios { move_clock, wait }
import ../share/agreed_time { AgreedTime, between, march }
import ./account { signed_in }
import ./busy_week { busy_week }
import ./crew { hire_crew, wait_until }
import ./main { play }
import ./people
import ./riding
import ./waste

with scenarios, test_tabs

fn customers_in(tab: BrowserTab, lane: Str) -> List<Text> {
  tab.texts(css("section[aria-label='{lane}'] h3"))
}

test "each unfinished job is in the column of whoever acts next" {
  play(() => {
    tab = busy_week().dayo.client.open_tab("/")
    expect customers_in(tab, "Needs a decision") == ["Iya Basira Stores"]
    expect customers_in(tab, "Needs an owner") == ["Chidi Okafor"]
    expect customers_in(tab, "Being fixed") == ["Kemi Balogun"]
    expect customers_in(tab, "Ready to send") == ["Grace Pharmacy", "Seun Ajayi"]
    expect customers_in(tab, "On the road") == ["Halima Sani", "Zainab Bello"]
    expect tab.texts(css(".lane .count")) == ["1", "1", "0", "2", "2"]
    expect tab.is_visible("Today: 1 delivered, 3 trips wasted")
  })
}

test "a card says who has each cause, and a repeat shows the fix that failed" {
  play(() => {
    tab = busy_week().bisi.client.open_tab("/board")
    expect tab.texts(css(".causes small"))
      == ["With Bisi", "No owner", "With Amaka", "Cleared by Bisi", "Cleared by Bisi"]
    expect tab.texts(css(".decision-card .reason")) == ["Shop closed"]
    expect tab.texts(css(".decision-card blockquote"))
      == ["She says she opens by 9 every day.", "The whole row is locked for sanitation."]
  })
}

test "today's figures start again at midnight in Lagos" {
  play(() => {
    crew = hire_crew()
    wait(13h + 30m)  // It's now just after 23:30 in Lagos, and 22:30 in UTC.
    crew.deliver(crew.book("Ngozi"))
    crew.waste_trip(crew.book("Tunde"), [:shop_closed])
    expect crew.dayo.client.open_tab("/board").is_visible("Today: 1 delivered, 1 trip wasted")
    wait(30m)
    expect crew.dayo.client.open_tab("/board").is_visible("Today: 0 delivered, 0 trips wasted")
  })
}

test "if the clock is set back, today's figures leave out what's dated tomorrow" {
  play(() => {
    crew = hire_crew()
    wait(14h + 30m)  // It's now just after 00:30 in Lagos.
    crew.deliver(crew.book("Ngozi"))
    (wasted, delivered) = (crew.book("Tunde"), crew.book("Femi"))
    for number in [wasted, delivered] { crew.waste_trip(number, [:shop_closed]) }
    crew.fix(delivered, :shop_closed, crew.amaka)
    move_clock(-1h)
    crew.deliver(delivered)

    today = crew.bisi.client.send(Server.waste.report(:today))
    expect today.days.map(it => (it.delivered, it.wasted)) == [(1, 0)]
    expect today.causes.map(it => (it.wasted, it.fixes_worked)) == [(0, 1)]
    expect crew.dayo.client.open_tab("/board").is_visible("Today: 1 delivered, 0 trips wasted")
    expect crew.musa.client.send(Server.riding.my_day()).today.map(it => it.number) == [delivered]

    // Its fix is dated today, but it was delivered yesterday.
    wait(1h)
    expect crew.dayo.client.open_tab("/board").is_visible("Today: 1 delivered, 2 trips wasted")
  })
}

test "an empty board says so" {
  play(() => {
    tab = signed_in("admin").open_tab("/board")
    expect tab.is_visible("Nobody is out.")
      and not tab.is_visible("Failed twice for the same reason")
  })
}

// ## Agreed times

test "waiting jobs go by their start and ready ones by their end, as an open board follows the clock" {
  play(() => {
    crew = hire_crew()
    _ = crew.book("1001")
    _ = crew.book("1002", agreed: AgreedTime { end: march(1, 17) })
    _ = crew.book("1003", agreed: between(march(1, 11), march(1, 13)))
    _ = crew.book("1004", agreed: AgreedTime { start: march(2, 9) })
    _ = crew.book("1005", agreed: between(march(1, 15), march(1, 18)))
    expect crew.dayo.client.open_tab("/jobs?filter=stage:waiting").texts(css(".row-link"))
      == ["1005", "1004"]

    tab = crew.dayo.client.open_tab("/board")
    expect customers_in(tab, "Ready to send") == ["1003", "1002", "1001"]
    expect customers_in(tab, "Waiting") == ["1005", "1004"]
    expect not tab.is_visible("Time missed") and not tab.is_visible("Send job 1005")

    wait_until(march(1, 13, minute: 1))
    expect customers_in(tab, "Time missed") == ["1003"]
    expect customers_in(tab, "Ready to send") == ["1002", "1005", "1001"]
    expect customers_in(tab, "Waiting") == ["1004"]
    expect tab.is_visible("Send job 1005") and not tab.is_visible("Send job 1003")
  })
}

test "ties go by job number, and a start doesn't order ready or missed jobs" {
  play(() => {
    crew = hire_crew()
    times = [
      AgreedTime { start: march(1, 11) },
      between(march(1, 11), march(1, 13)),
      between(march(1, 9), march(1, 13)),
      between(march(1, 11), march(1, 12)),
      AgreedTime {},
      between(march(2, 9), march(2, 17)),
      between(march(2, 9), march(2, 10)),
      between(march(2, 8), march(2, 18)),
    ]

    for index, agreed in times { _ = crew.book("{index + 1}", agreed: agreed) }
    tab = crew.bisi.client.open_tab("/board")
    expect customers_in(tab, "Ready to send") == ["4", "2", "3", "1", "5"]
    expect customers_in(tab, "Waiting") == ["8", "6", "7"]
    wait_until(march(1, 13, minute: 1))
    expect customers_in(tab, "Time missed") == ["4", "2", "3"]
    expect tab.count(css("main button")) == 0
  })
}

test "every card has its job's agreed time, and only one on the road is marked late" {
  play(() => {
    crew = busy_week()
    crew.recall(1010)
    for number in [1004, 1006, 1007, 1008, 1010] {
      crew.retime(number, crew.dayo, AgreedTime { end: march(3, 13, minute: number - 1000) })
    }

    crew.retime(1009, crew.dayo, AgreedTime { start: march(4, 9) })
    crew.send(1010, crew.emeka)
    wait_until(march(3, 13, minute: 9))
    (board, page) = (crew.bisi.client.open_tab("/board"), crew.dayo.client.open_tab("/jobs/1010"))
    expect not board.is_visible("Late") and not page.is_visible("Late")
    wait(2m)
    expect board.texts(css(".agreed")) == [
      "Agreed: before Wednesday, Mar 3, 13:04",
      "Agreed: before Wednesday, Mar 3, 13:08",
      "Agreed: before Wednesday, Mar 3, 13:06",
      "Agreed: before Wednesday, Mar 3, 13:07",
      "Agreed: from Thursday, Mar 4, 09:00",
      "Agreed: before Wednesday, Mar 3, 13:10 Late",
    ]
    expect page.texts(css(".agreed-time")) == ["before Wednesday, Mar 3, 13:10 Late"]
    expect customers_in(board, "On the road") == ["Halima Sani", "Zainab Bello"]
  })
}

// ## The dispatcher's controls

test "a dispatcher sees each rider's load, sends a job and recalls it" {
  play(() => {
    crew = busy_week()
    crew.send(1009, crew.musa)
    tab = crew.dayo.client.open_tab("/board")
    tab.click("Send job 1008")
    expect tab.texts(css(".colleague-load")) == ["1 on the road", "2 on the road"]
    tab.click("Emeka")
    expect crew.job(1008).standing.rider_id == crew.emeka.id
    expect customers_in(tab, "Ready to send").is_empty()

    tab.click("Recall job 1008")
    tab.click(css("dialog button", text: "Recall"))
    expect customers_in(tab, "Ready to send") == ["Grace Pharmacy"]
  })
}

test "a dispatcher sees each owner's load, and gives out a cause" {
  play(() => {
    tab = busy_week().dayo.client.open_tab("/board")
    tab.click("Owner of Wrong or missing item on job 1006")
    expect tab.texts(css("[role=menuitem]"))
      == ["Admin free", "Amaka 1 to fix", "Bisi 1 to fix", "Dayo free"]
    tab.click("Amaka")
    expect customers_in(tab, "Being fixed") == ["Chidi Okafor", "Kemi Balogun"]
    expect tab.texts(css(".owner-menu")) == ["With Bisi", "With Amaka", "With Amaka"]
  })
}

test "a repeat that's tried again still needs its owners" {
  play(() => {
    tab = busy_week().dayo.client.open_tab("/board")
    tab.click("Try job 1004 again")
    tab.type("What should be different this time?", "Ask which days the market shuts.")
    tab.click("Save decision")
    expect customers_in(tab, "Needs a decision").is_empty()
    expect customers_in(tab, "Needs an owner") == ["Iya Basira Stores", "Chidi Okafor"]
  })
}

test "a repeat that's canceled needs a reason, and leaves the board" {
  play(() => {
    crew = busy_week()
    tab = crew.dayo.client.open_tab("/board")
    tab.click("Cancel job 1004")
    tab.type("Why, and what happens to the parcel?", " ")
    tab.click("Cancel it")
    expect tab.is_visible("Write a few words, up to 500 characters.")
    tab.type("Why, and what happens to the parcel?", "She'll collect it.")
    tab.click("Cancel it")
    expect crew.job(1004).standing.stage == :canceled and not tab.is_visible("Iya Basira Stores")
  })
}

test "work that's with someone who has left is pointed out" {
  play(() => {
    crew = busy_week()
    tab = crew.dayo.client.open_tab("/board")
    expect tab.count(css("small.danger")) == 0
    crew.dayo.client.send(Server.people.set_disabled(crew.amaka.id, true))
    crew.dayo.client.send(Server.people.set_disabled(crew.musa.id, true))
    wait(5s)
    expect tab.texts(css("small.danger")) == [
      "They're no longer in the office. Give it to someone else.",
      "They're no longer a rider. Get the parcel back.",
    ]
  })
}

test "the office's board has none of the dispatcher's buttons" {
  play(() => {
    tab = busy_week().amaka.client.open_tab("/board")
    expect tab.count(css("main button")) == 0 and not tab.is_visible("Book a job")
  })
}

test "whatever has a tooltip can take the keyboard's focus, on every screen" {
  play(() => {
    tab = busy_week().dayo.client.open_tab("/")
    for screen in ["board", "book", "fixes", "jobs", "jobs/1004", "people", "trips", "waste"] {
      tab.visit("/{screen}")
      expect tab.count(css("[data-tip]:not([tabindex]):not(button):not(a)")) == 0
    }
  })
}
