import calls { ExportCall, Seen }
import server/access_test { Customer }
import server/scenarios { anonymous }
import server/two_worlds
import ../share/agreed_time { AgreedTime, between, march }
import ../share/delivery { Address, Delivery, TypedDelivery }
import ../share/note { Explanation }
import ./account { signed_in }
import ./busy_week { busy_week }
import ./crew { Crew, correction_of, hire_crew, hired, parcel_for }
import ./main { play }
import ./people
import ./history
import ./jobs
import ./fixes
import ./dispatch
import ./retiming
import ./riding

// This fails if a user can see or change what's another's, or use what's only for staff. It finds
// each export by itself.
test "each route keeps users apart" with scenarios {
  set_time_limit(5m)
  access_test.run(play, set_up_users, [
    :shared("/_calls/account/join"),
    :shared("/_calls/reset/*"),
  ])
}

// The test above lets a `:shared` route send anything. This one plays a scene twice, changing only
// a secret, and fails if any route then sends an outsider something different.
test "only dispatchers can tell what a rider's email address is" with scenarios {
  set_time_limit(5m)
  two_worlds.run(play, worlds => {
    (admin, bo) = (signed_in("admin"), hired("bo", :rider).client)
    _ = worlds.secretly_either(
      owner: admin,
      outsiders: [bo, anonymous()],
      () => admin.post_call(Server.people.invite("Ann", "ann@example.com", :rider)),
      () => admin.post_call(Server.people.invite("Ann", "amy@example.com", :rider)),
    )

    for outsider in [copy bo, anonymous()] {
      expect outsider.send(correction(1001, "1 Marina")) fails _
    }
  })
}

test "a rider can't tell who a job is for once it has left them" with scenarios {
  set_time_limit(5m)
  two_worlds.run(play, worlds => {
    crew = hire_crew()
    number = crew.book("Ngozi")
    crew.waste_trip(number, [:unclear_directions])
    crew.send(crew.book("Tunde"), crew.emeka)
    (seen, trip) = (crew.seen(number), crew.trip(number))
    _ = worlds.secretly_either(
      owner: crew.dayo.client,
      outsiders: [copy crew.musa.client, copy crew.emeka.client, anonymous()],
      () => crew.dayo.client.post_call(correction(number, "1 Marina")),
      () => crew.dayo.client.post_call(correction(number, "2 Broad Street")),
    )

    for rider in [copy crew.musa, copy crew.emeka] {
      expect rider.client.send(correction(number, "3 Marina")) fails e and e.kind is :forbidden
      for attempt in [
        Server.dispatch.hand_over(seen, rider.id),
        Server.dispatch.recall(seen),
        Server.dispatch.try_again(seen, "Go on."),
        Server.riding.deliver(trip, ""),
      ] {
        expect rider.client.send(attempt) fails e and e.kind is :forbidden
      }
    }
  })
}

test "a rider can't tell what a job's details were before, even while they have it" with scenarios {
  set_time_limit(5m)
  two_worlds.run(play, worlds => {
    crew = hire_crew()
    number = crew.book("Ngozi")
    _ = worlds.secretly_either(
      owner: crew.dayo.client,
      outsiders: [copy crew.musa.client, anonymous()],
      () => crew.dayo.client.post_call(correction(number, "1 Marina")),
      () => crew.dayo.client.post_call(correction(number, "2 Broad Street")),
    )

    crew.correct_address(number, crew.dayo, "21 Commercial Avenue")
    crew.send(number, crew.musa)
    crew.report_failure(number, crew.musa, [:shop_closed])
    crew.fix(number, :shop_closed, crew.amaka)
    crew.send(number, crew.musa)
    deciding = Server.dispatch.try_again(crew.seen(number), "Go on.")
    for outsider in [copy crew.musa.client, anonymous()] {
      expect outsider.send(correction(number, "3 Marina")) fails _
      expect outsider.send(deciding) fails _
      expect outsider.send(Server.dispatch.hand_over(crew.seen(number), crew.emeka.id)) fails _
    }
  })
}

test "a rider can't tell a job's earlier agreed time, even while they have it" with scenarios {
  set_time_limit(5m)
  two_worlds.run(play, worlds => {
    crew = hire_crew()
    number = crew.book("Ngozi")
    [one, other] = [march(2, 9), march(3, 9)].map(end => {
      Server.retiming.save(number, crew.change_to(number, AgreedTime { end }))
    }) else never

    _ = worlds.secretly_either(
      owner: crew.dayo.client,
      outsiders: [copy crew.musa.client, anonymous()],
      () => crew.dayo.client.post_call(one),
      () => crew.dayo.client.post_call(other),
    )

    crew.retime(number, crew.dayo, AgreedTime { end: march(4, 9) })
    crew.waste_trip(number, [:shop_closed])
    crew.fix(number, :shop_closed, crew.amaka)
    crew.send(number, crew.musa)
    deciding = Server.dispatch.try_again(crew.seen(number), "Go on.")
    for outsider in [copy crew.musa.client, anonymous()] {
      expect outsider.send(one) fails _
      expect outsider.send(deciding) fails _
      expect outsider.send(Server.dispatch.hand_over(crew.seen(number), crew.emeka.id)) fails _
    }
  })
}

fn correction(number: Int, address: Address) -> ExportCall<TypedDelivery> {
  booked = parcel_for("Ngozi")
  correction_of(number, booked, Delivery { ..booked, address })
}

test "a rider can't read the office's notes on a job that isn't with them" with scenarios {
  set_time_limit(5m)
  two_worlds.run(play, worlds => {
    crew = hire_crew()
    number = crew.book("Ngozi")
    crew.waste_trip(number, [:stopped_at_gate])
    crew.give(number, :stopped_at_gate, crew.amaka)
    _ = worlds.secretly_either(
      owner: crew.amaka.client,
      outsiders: [copy crew.musa.client, copy crew.emeka.client, anonymous()],
      () => crew.amaka.client.post_call(
        Server.fixes.clear(number, 1, :stopped_at_gate, "Code 1234")
      ),
      () => crew.amaka.client.post_call(
        Server.fixes.clear(number, 1, :stopped_at_gate, "Code 9876")
      ),
    )
  })
}

type Note = remark | decision | fix

// Emeka took the job on its first trip. After a second it ends up with Musa, who is told the fixes.
test "a rider can't read what's been written on a job since they had it" with scenarios {
  set_time_limit(5m)
  note = each(Note.remark, :decision, :fix)
  two_worlds.run(play, worlds => {
    crew = hire_crew()
    number = crew.book("Ngozi")
    crew.send(number, crew.emeka)
    crew.report_failure(number, crew.emeka, [:shop_closed])
    crew.fix(number, :shop_closed, crew.amaka)
    crew.send(number, crew.musa)
    delivering = crew.delivering(number)
    for step in Note.all {
      writer = copy [crew.musa, crew.dayo, crew.amaka][Int(step)].client
      (one, other) = (writing(crew, number, step, "0803 1"), writing(crew, number, step, "0805 2"))
      if step == note {
        _ = worlds.secretly_either(
          owner: crew.dayo.client,
          outsiders: [copy crew.emeka.client, anonymous()],
          () => writer.post_call(one),
          () => writer.post_call(other),
        )
      } else {
        writer.send(one)
      }

      expect crew.emeka.client.send(one) fails e and e.kind is :forbidden
      expect crew.emeka.client.send(delivering) fails e and e.kind is :forbidden
      if step is :decision { crew.give(number, :shop_closed, crew.amaka) }
    }

    crew.send(number, crew.musa)
    taking = Server.dispatch.hand_over(crew.seen(number), crew.emeka.id)
    expect crew.emeka.client.send(taking) fails e and e.kind is :forbidden
  })
}

fn writing(crew: Crew, number: Int, note: Note, text: Explanation) -> ExportCall<()> {
  match note {
    :remark => crew.failing(number, [:shop_closed], text)
    :decision => Server.dispatch.try_again(crew.seen(number), text)
    :fix => Server.fixes.clear(number, 2, :shop_closed, text)
  }
}

test "someone who is made a rider can't read the jobs that they worked on" with scenarios {
  play(() => {
    crew = busy_week()
    was = crew.job(1007).delivery
    correcting = correction_of(1007, was, Delivery { ..was, address: "1 Marina" })
    same_call = crew.amaka.client.with_header("idempotency-key", "a-correction")
    expect same_call.post_call(correcting).contains(was.phone)
    signed_in("admin").send(Server.people.set_role(crew.amaka.id, :rider))

    expect not same_call.post_call(correcting).contains(was.phone)
    expect crew.amaka.client.send(Server.fixes.my_desk()) fails e and e.kind is :forbidden
    expect crew.amaka.client.send(Server.jobs.one(1007)) fails e and e.kind is :forbidden
    expect crew.amaka.client.send(Server.history.of_job(1007)) fails e and e.kind is :forbidden
    expect crew.clear(1007, :unclear_directions, crew.amaka) fails e and e.kind is :forbidden
  })
}

test "the server refuses every dispatcher's button to everyone else" with scenarios {
  play(() => {
    crew = busy_week()
    unowned = Seen.of(crew.cause(1006, :wrong_item))
    attempts = [
      Server.dispatch.send(crew.seen(1009), crew.musa.id),
      Server.dispatch.hand_over(crew.seen(1005), crew.emeka.id),
      crew.recalling(1010),
      Server.dispatch.cancel(crew.seen(1008), "Too far."),
      Server.dispatch.try_again(crew.seen(1004), "Go on."),
      Server.dispatch.choose_owner(unowned, crew.amaka.id),
    ]

    for attempt in attempts {
      expect anonymous().send(attempt) fails e and e.kind is :signed_out
      for worker in [copy crew.amaka, copy crew.musa] {
        expect worker.client.send(attempt) fails e
          and e.message == "You don't have permission to do that."
      }

      crew.dayo.client.send(attempt)
    }
  })
}

// These list what a lower role may use after `except`, so that a later route has to refuse it too.
const not_for_riders = """
  /_calls/* except /_calls/riding/* /_calls/account/* /_calls/reset/* /_calls/session
  /_calls/sign_out
  """

const only_for_admins = """
  /_calls/people/* except /_calls/people/list /_calls/people/invite /_calls/people/withdraw
  /_calls/people/set_disabled
  """

// This is called for each of two riders, on one server. Each has delivered a job, has brought one
// back twice, and is out with a third.
fn set_up_users(name: Str) -> Customer {
  (signed_out, admin) = (hired("old-{name}", :rider).client, signed_in("admin"))
  expect signed_out.post("/_calls/sign_out", "").status() == 204
  (rider, clerk) = (hired(name, :rider), hired("clerk-{name}", :office))
  (dispatcher, leaver) = (hired("desk-{name}", :dispatcher), hired("left-{name}", :dispatcher))
  crew = Crew { dayo: dispatcher, amaka: clerk, bisi: clerk, musa: rider, emeka: rider }
  crew.deliver(crew.book("First customer of {name}"))
  wasted = crew.book("Second customer of {name}", agreed: between(march(1, 9), march(2, 9)))
  crew.waste_trip(wasted, [:shop_closed], "Shut, says {name}")
  crew.fix_with_time(wasted, :shop_closed, clerk, between(march(1, 9), march(3, 9)))
  crew.waste_trip(wasted, [:shop_closed, :wrong_item], "Still shut, says {name}")
  crew.try_again(wasted)
  crew.give(wasted, :wrong_item, clerk)
  crew.retime(
    crew.book("Waiting customer of {name}"),
    dispatcher,
    between(march(2, 9), march(2, 17)),
  )
  carried = crew.book("Third customer of {name}")
  crew.send(carried, rider)
  crew.correct_address(carried, dispatcher, "1 Marina")

  Customer {
    people: [rider.client],
    staff: [admin, dispatcher.client, clerk.client],  // They may see every job.
    staff_only: [not_for_riders],
    refused: [
      (signed_out, "/_calls/account/me"),
      (clerk.client, "/_calls/people/* /_calls/dispatch/* /_calls/team/*"),
      (dispatcher.client, only_for_admins),
    ],
    leavers: [(leaver.client, admin.new_call(Server.people.set_disabled(leaver.id, true)))],
  }
}
