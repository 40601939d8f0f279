import calls { Seen }
import test_tabs { css }
import server/scenarios { wait }
import ../share/agreed_time { march }
import ./account { signed_in }
import ./busy_week { busy_week }
import ./crew { hire_crew, wait_until }
import ./dispatch
import ./main { play }
import ./people

with scenarios

test "nobody but its owner can clear a cause, not even an admin" {
  play(() => {
    crew = hire_crew()
    number = crew.book("Ngozi")
    crew.waste_trip(number, [:shop_closed])
    crew.give(number, :shop_closed, crew.amaka)
    clearing = Server.fixes.clear(number, 1, :shop_closed, "It opens at ten.")
    for other in [
      copy crew.bisi.client,
      copy crew.dayo.client,
      copy crew.musa.client,
      signed_in("admin"),
    ] {
      expect other.send(clearing) fails e and e.kind is :forbidden
    }

    crew.amaka.client.send(clearing)
    expect crew.job(number).standing.stage == :ready
  })
}

test "a cause goes only to someone who works in the office" {
  play(() => {
    crew = hire_crew()
    number = crew.book("Ngozi")
    crew.waste_trip(number, [:shop_closed])
    crew.dayo.client.send(Server.people.set_disabled(crew.bisi.id, true))
    expect crew.give(number, :shop_closed, crew.musa) fails e
      and e.message.contains("in the office")
    expect crew.give(number, :shop_closed, crew.bisi) fails e
      and e.message.contains("in the office")
    crew.fix(number, :shop_closed, crew.dayo)
  })
}

test "an old screen can't take a cause from an owner that it didn't show" {
  play(() => {
    crew = hire_crew()
    number = crew.book("Ngozi")
    crew.waste_trip(number, [:shop_closed])
    unowned = Seen.of(crew.cause(number, :shop_closed))
    crew.give(number, :shop_closed, crew.amaka)
    expect signed_in("admin").send(Server.dispatch.choose_owner(unowned, crew.bisi.id)) fails e
      and e.code == "changed_elsewhere"
  })
}

test "a late fix for one trip doesn't clear the same reason on the next" {
  play(() => {
    crew = hire_crew()
    number = crew.book("Ngozi")
    crew.waste_trip(number, [:shop_closed])
    crew.fix(number, :shop_closed, crew.amaka)
    crew.waste_trip(number, [:shop_closed])
    crew.try_again(number)
    crew.give(number, :shop_closed, crew.amaka)
    expect crew.amaka.client.send(Server.fixes.clear(number, 1, :shop_closed, "Sorted.")) fails e
      and e.message == "This cause has already been cleared."
    expect crew.job(number).standing.stage == :being_fixed
  })
}

// ## Through the page

test "an owner sees only their own causes, with the longest wait first" with test_tabs {
  play(() => {
    crew = busy_week()
    crew.try_again(1004, "Ask which days the market shuts.")
    crew.give(1004, :shop_closed, crew.amaka)
    crew.waste_trip(1008, [:customer_away])
    crew.give(1008, :customer_away, crew.amaka)
    crew.report_failure(1005, crew.musa, [:road_blocked])
    crew.give(1005, :road_blocked, crew.amaka)

    tab = crew.amaka.client.open_tab("/")
    expect tab.texts(css(".open-cause h2"))
      == ["Shop closed", "Unclear directions", "Customer not there", "Road flooded or shut"]
    expect tab.texts(css(".nav-count")) == ["4"]
    expect tab.texts(css(".open-cause:first-of-type blockquote")) == [
      "She says she opens by 9 every day.",
      "The whole row is locked for sanitation.",
      "Ask which days the market shuts.",
    ]
  })
}

test "an owner sees how each of their own fixes did, with the newest first" with test_tabs {
  play(() => {
    tab = busy_week().amaka.client.open_tab("/fixes")
    expect tab.texts(css(".fix-list a")) == ["Job 1005", "Job 1004", "Job 1002", "Job 1002"]
    expect tab.texts(css(".fix-list .badge"))
      == ["Not tested", "Didn't work", "Worked", "Didn't work"]
  })
}

test "an owner sees their latest 20 fixes, on jobs that were worked on in the last 30 days"
    with test_tabs {
  set_time_limit(2m)
  play(() => {
    crew = hire_crew()
    for _ in 1001..=1021 { crew.waste_trip(crew.book("Ngozi"), [:shop_closed]) }
    for number in 1001..=1021 {
      crew.fix(number, :shop_closed, crew.amaka)
      wait(1m)
    }

    latest = List.filled_by(20, back => "Job {1021 - back}")
    expect crew.amaka.reads("/fixes", ".fix-list a") == latest
    wait_until(march(15, 10))
    crew.deliver(1001)
    wait_until(march(30, 23, minute: 50))
    expect crew.amaka.reads("/fixes", ".fix-list a") == latest
    wait_until(march(31, 0, minute: 10))
    expect crew.amaka.reads("/fixes", ".fix-list a") == ["Job 1001"]
    expect crew.amaka.reads("/fixes", ".fix-list .badge") == ["Worked"]
  })
}

test "clearing the last cause puts the job on the dispatcher's board as ready" with test_tabs {
  play(() => {
    crew = busy_week()
    board = crew.dayo.client.open_tab("/board")
    tab = crew.amaka.client.open_tab(each("/fixes", "/jobs/1007"))
    expect not board.is_visible("Send job 1007")
    tab.type("Fix for Unclear directions on job 1007", "The green block, by the water tank.")
    tab.click("Clear Unclear directions on job 1007")
    expect tab.count(css("textarea")) == 0 and tab.count(css(".nav-count")) == 0
    wait(5s)
    expect board.is_visible("Send job 1007")
  })
}

test "someone else's cause has no form, and an empty desk says so" with test_tabs {
  play(() => {
    tab = busy_week().dayo.client.open_tab("/jobs/1007")
    expect tab.count(css("textarea")) == 0
    tab.click("My fixes")
    expect tab.is_visible("Nothing is waiting on you.")
  })
}
