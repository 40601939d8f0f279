// What happens between people: races, screens that are behind, crashes and restarts. A device's
// losing its signal is in lost_signal.tests.
import calls { Seen }
import tasks
import test_tabs { browser_only, css }
import server/scenarios { wait }
import ./account { signed_in }
import ./busy_week { busy_week }
import ./crew { correction_of, hire_crew, hired, parcel_for }
import ./dispatch
import ./fixes
import ./history
import ./main { play, restart }
import ./people
import ./retiming
import ./riding
import ../share/agreed_time { AgreedTime, march }
import ../share/delivery { Delivery }
import ../share/reason

with scenarios

test "of two dispatchers who send a job at once, exactly one does" {
  play(() => {
    crew = hire_crew()
    number = crew.book("Ngozi")
    (desks, riders) =
      ([copy crew.dayo.client, signed_in("admin")], [copy crew.musa, copy crew.emeka])
    seen = crew.seen(number)
    replies = simulate(only: [], () => {
      tasks.map_index(2, i => desks[i].post_call(Server.dispatch.send(seen, riders[i].id)))
    })

    expect replies.count(reply => reply.status() == 200) == 1
    for i, rider in riders {
      has_job = not rider.client.send(Server.riding.my_day()).jobs.is_empty()
      expect has_job == (replies[i].status() == 200)
    }
  })
}

test "of two handovers, a recall and a report at once, exactly one is made and recorded" {
  play(() => {
    (crew, tunde, admin) = (hire_crew(), hired("Tunde", :rider), signed_in("admin"))
    number = crew.book("Ngozi")
    crew.send(number, crew.musa)
    seen = crew.seen(number)
    attempts = [
      (copy crew.dayo.client, Server.dispatch.hand_over(seen, crew.emeka.id)),
      (copy admin, Server.dispatch.hand_over(seen, tunde.id)),
      (admin, crew.recalling(number)),
      (copy crew.musa.client, crew.delivering(number)),
    ]
    replies =
      simulate(only: [], () => tasks.map_index(4, i => attempts[i].0.post_call(attempts[i].1)))

    is_made = replies.map(reply => reply.status() == 200)
    expect is_made.count(it => it) == 1
    has_job = [crew.emeka, tunde, crew.musa].map(rider => {
      not rider.client.send(Server.riding.my_day()).jobs.is_empty()
    })

    expect has_job == [is_made[0], is_made[1], false]
    expect crew.job(number).intervention_count == if is_made[3] { 0 } else { 1 }
  })
}

test "two owners who clear a job's causes at once both succeed" {
  play(() => {
    crew = hire_crew()
    number = crew.book("Ngozi")
    owners = [copy crew.amaka, copy crew.bisi]
    reasons: List<reason.Reason> = [:shop_closed, :wrong_item]
    crew.waste_trip(number, copy reasons)
    for i in 0..2 { crew.give(number, reasons[i], owners[i]) }
    clearing = reasons.map(it => Server.fixes.clear(number, 1, it, "Done."))
    _ = simulate(only: [], () => tasks.map_index(2, i => owners[i].client.post_call(clearing[i])))
    expect crew.job(number).standing.stage == :ready
  })
}

test "a cause that's cleared as it's given to another is cleared by its owner, or stays open" {
  play(() => {
    crew = hire_crew()
    number = crew.book("Ngozi")
    crew.waste_trip(number, [:shop_closed])
    crew.give(number, :shop_closed, crew.amaka)
    clients = [copy crew.amaka.client, copy crew.dayo.client]
    attempts = [
      Server.fixes.clear(number, 1, :shop_closed, "Done."),
      Server.dispatch.choose_owner(Seen.of(crew.cause(number, :shop_closed)), crew.bisi.id),
    ]
    replies = simulate(only: [], () => tasks.map_index(2, i => clients[i].post_call(attempts[i])))

    expect replies.count(reply => reply.status() == 200) == 1

    cause = copy crew.job(number).failures[0].causes[0]
    if replies[0].status() == 200 {
      expect cause.owner?.name == "Amaka" and cause.fix?.author == "Amaka"
    } else {
      expect cause.owner?.name == "Bisi" and cause.fix is none
    }
  })
}

test "of two recalls and two corrections at once, one of each is made and recorded" {
  play(() => {
    crew = hire_crew()
    (number, booked) = (crew.book("Ngozi"), parcel_for("Ngozi"))
    crew.send(number, crew.musa)
    desks = [copy crew.dayo.client, signed_in("admin")]
    recalling = crew.recalling(number)
    edits = [Delivery { ..booked, area: "Ikeja" }, Delivery { ..booked, area: "Lekki" }]
    correcting = edits.map(it => correction_of(number, booked, it))
    replies = simulate(only: [], () => tasks.map_index(4, i => {
      if i < 2 { desks[i].post_call(recalling) } else { desks[i - 2].post_call(correcting[i - 2]) }
    }))

    made = ["Dayo recalled", "Admin recalled", "Dayo chose Ikeja", "Admin chose Lekki"]
    recorded = crew.bisi.client.send(Server.history.of_job(number)).map(it => match it.act {
      :recall(_, _) => "{it.author} recalled"
      :correction(changes) => "{it.author} chose {changes[0].now}"
      :retiming(_, _) => "{it.author} changed the time"
      :handover(_, _, _) => "{it.author} handed it over"
    })

    expect recorded.size == 2
    expect every i in 0..4 { recorded.has(made[i]) == (replies[i].status() == 200) }
  })
}

test "of two owners who each give a time with their fix at once, one saves both and one neither" {
  play(() => {
    crew = hire_crew()
    number = crew.book("Ngozi")
    owners = [copy crew.amaka, copy crew.bisi]
    reasons: List<reason.Reason> = [:shop_closed, :wrong_item]
    crew.waste_trip(number, copy reasons)
    for i in 0..2 { crew.give(number, reasons[i], owners[i]) }
    changes = [2, 3].map(day => crew.change_to(number, AgreedTime { start: march(day, 9) }))
    replies = simulate(only: [], () => tasks.map_index(2, i => {
      owners[i].client.post_call(
        Server.fixes.clear(number, 1, reasons[i], "Done.", change: changes[i])
      )
    }))

    job = crew.job(number)
    expect crew.bisi.client.send(Server.history.of_job(number)).size == 1
    expect replies.count(reply => reply.status() == 200) == 1
    for i, reply in replies {
      expect (job.agreed == changes[i].agreed) == (reply.status() == 200)
      expect (job.failures[0].causes[i].fix is not none) == (reply.status() == 200)
    }
  })
}

test "a job that's put off as it's sent either goes without the time, or waits with it" {
  play(() => {
    crew = hire_crew()
    number = crew.book("Ngozi")
    desks = [copy crew.dayo.client, signed_in("admin")]
    attempts = [
      Server.dispatch.send(crew.seen(number), crew.musa.id),
      Server.retiming.save(number, crew.change_to(number, AgreedTime { start: march(2, 9) })),
    ]
    replies = simulate(only: [], () => tasks.map_index(2, i => desks[i].post_call(attempts[i])))

    expect replies.count(reply => reply.status() == 200) == 1
    job = crew.job(number)
    expect (job.standing.stage.name, job.agreed.is_set())
      == if replies[0].status() == 200 { ("on_the_road", false) } else { ("waiting", true) }
  })
}

test "a fix and its time are saved together and once, even if the server crashes or its disk fails" {
  play(() => {
    crew = hire_crew()
    number = crew.book("Ngozi")
    crew.waste_trip(number, [:shop_closed])
    crew.give(number, :shop_closed, crew.amaka)
    change = crew.change_to(number, AgreedTime { start: march(9, 9) })
    clearing = Server.fixes.clear(number, 1, :shop_closed, "Done.", change: change)
    same_call = crew.amaka.client.with_header("idempotency-key", "first-fix")
    _ = simulate(() => same_call.post_call(clearing))
    job = crew.job(number)
    expect job.agreed.is_set() == (job.failures[0].causes[0].fix is not none)
    same_call.send(clearing)
    expect crew.job(number).standing.stage == :waiting
    expect crew.bisi.client.send(Server.history.of_job(number)).size == 1
  })
}

test "a recall is recorded once, even if the server crashes or its disk fails" {
  play(() => {
    crew = hire_crew()
    number = crew.book("Ngozi")
    crew.send(number, crew.musa)
    recalling = crew.recalling(number)
    same_call = crew.dayo.client.with_header("idempotency-key", "first-recall")
    _ = simulate(() => same_call.post_call(recalling))
    same_call.send(recalling)
    expect crew.bisi.client.send(Server.history.of_job(number)).size == 1
  })
}

test "a handover is saved whole and once, even if the server crashes or its disk fails" {
  play(() => {
    crew = hire_crew()
    number = crew.book("Ngozi")
    crew.send(number, crew.musa)
    handing = Server.dispatch.hand_over(crew.seen(number), crew.emeka.id)
    same_call = crew.dayo.client.with_header("idempotency-key", "first-handover")
    _ = simulate(() => same_call.post_call(handing))
    job = crew.job(number)
    expect (job.standing.rider_id else "", job.intervention_count)
      == if job.standing.rider_id == crew.musa.id { (crew.musa.id, 0) } else { (crew.emeka.id, 1) }
    same_call.send(handing)
    expect crew.job(number).standing.rider_id == crew.emeka.id
    expect crew.bisi.client.send(Server.history.of_job(number)).size == 1
  })
}

test "of two admins who remove each other at once, one is left" {
  play(() => {
    admins = [hired("Ann", :admin), hired("Bo", :admin)]
    is_demotion = each(false, true)
    removals = admins.reversed().map(other => {
      if is_demotion {
        Server.people.set_role(other.id, :rider)
      } else {
        Server.people.set_disabled(other.id, true)
      }
    })

    replies =
      simulate(only: [], () => tasks.map_index(2, i => admins[i].client.post_call(removals[i])))
    expect replies.count(reply => reply.status() == 200) == 1
  })
}

test "a report is saved once, even if the server crashes or its disk fails" {
  play(() => {
    crew = hire_crew()
    number = crew.book("Ngozi")
    crew.send(number, crew.musa)
    failing = crew.failing(number, [:shop_closed])
    same_call = crew.musa.client.with_header("idempotency-key", "first-report")
    _ = simulate(() => same_call.post_call(failing))
    same_call.send(failing)
    expect crew.job(number).failures.size == 1
  })
}

test "after a restart every job is as it was, and the held ones are still held" {
  play(() => {
    crew = busy_week()
    before = List.filled_by(10, i => crew.job(1001 + i))
    restart()
    expect List.filled_by(10, i => crew.job(1001 + i)) == before
    expect crew.send(1004, crew.musa) fails e and e.message.contains("has to decide")
    expect crew.send(1007, crew.musa) fails e and e.message.contains("causes are cleared")
    expect crew.musa.client.send(Server.riding.my_day()).today.size == 4
    expect crew.book("Ngozi") == 1011
  })
}

// ## Through the page

test "a rider whose job is recalled as they report it is told what to do" with test_tabs {
  play(() => {
    crew = busy_week()
    tab = crew.emeka.client.open_tab("/")
    tab.click("Delivered job 1010")
    tab.set_network(:late_request(2s))
    tab.click("Yes, delivered")
    crew.recall(1010)
    wait(10s)
    expect tab.has_text(css("body"), "Job 1010 isn't with you now.")
    expect crew.job(1010).standing.stage == :ready
  })
}

test "a dispatcher who is second to send a job is told why it didn't go" with test_tabs {
  play(() => {
    crew = busy_week()
    tab = signed_in("admin").open_tab("/board")
    tab.click("Send job 1009")
    tab.set_network(:late_request(2s))
    tab.click("Emeka")
    crew.send(1009, crew.musa)
    wait(10s)
    expect tab.has_text(css("body"), "This job is already with a rider.")
    expect crew.job(1009).standing.rider_id == crew.musa.id
  })
}

test "an owner whose cause is given to another as they clear it is told" with test_tabs {
  play(() => {
    crew = busy_week()
    tab = crew.amaka.client.open_tab("/fixes")
    tab.type("Fix for Unclear directions on job 1007", "The green block.")
    tab.set_network(:late_request(2s))
    tab.click("Clear Unclear directions on job 1007")
    crew.give(1007, :unclear_directions, crew.bisi)
    wait(10s)
    expect tab.has_text(css("body"), "This cause isn't yours")
    expect crew.job(1007).standing.stage == :being_fixed
  })
}

test "a stray tap outside a form doesn't throw away what was typed in it" with test_tabs {
  browser_only()
  play(() => {
    crew = busy_week()
    (worker, button, field) = each(
      (crew.emeka, "Couldn't deliver job 1010", "What did you see?"),
      (crew.emeka, "Delivered job 1010", "Note (optional)"),
      (crew.dayo, "Try job 1004 again", "What should be different this time?"),
      (crew.dayo, "Cancel job 1004", "Why, and what happens to the parcel?"),
    )
    tab = worker.client.open_tab("/")
    tab.click(button)
    tab.type(field, "A long story.")
    tab.point_at(css("dialog"), -10.0, -10.0)
    tab.pointer_down()
    tab.pointer_up()
    expect tab.count(css("dialog")) == 1 and tab.value(field) == "A long story."
  })
}
