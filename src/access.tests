import server/access_test { Customer }
import server/scenarios { anonymous }
import server/two_worlds
import ./account { joined, signed_in }
import ./crew { Crew, hired }
import ./main { play }
import ./people { invited }

// This fails if a user can see or change what's another's, or use what's only for staff. It finds
// each export by itself.
test "each route keeps users apart" with scenarios {
  set_time_limit(5m)
  access_test.run(play, set_up_users, [
    :shared("/_calls/account/join"),
    :shared("/_calls/reset/*"),
  ])
}

// The test above lets a `:shared` route send anything. This one plays a scene twice, changing only
// a secret, and fails if any route then sends an outsider something different. Copy it for each
// thing that your app hides, such as a private title or a bid.
test "only staff can tell what a member's email address is" with scenarios {
  set_time_limit(5m)
  two_worlds.run(play, worlds => {
    (admin, (bo, _)) = (signed_in("admin"), invited("bo"))
    _ = worlds.secretly_either(
      owner: admin,
      outsiders: [bo, anonymous()],
      () => admin.post_call(Server.people.invite("Ann", "ann@example.com", :rider)),
      () => admin.post_call(Server.people.invite("Ann", "amy@example.com", :rider)),
    )
  })
}

// These list what a lower role may use after `except`, so that a later route has to refuse it too.
const not_for_riders = """
  /_calls/* except /_calls/riding/* /_calls/account/* /_calls/reset/* /_calls/session
  /_calls/sign_out
  """

const only_for_admins = """
  /_calls/people/* except /_calls/people/list /_calls/people/invite /_calls/people/withdraw
  /_calls/people/set_disabled
  """

// This is called for each of two riders, on one server. Each has delivered a job, has brought one
// back twice, and is out with a third.
fn set_up_users(name: Str) -> Customer {
  (signed_out, admin) = (joined("old-{name}"), signed_in("admin"))
  expect signed_out.post("/_calls/sign_out", "").status() == 204
  (rider, clerk) = (hired(name, :rider), hired("clerk-{name}", :office))
  (dispatcher, leaver) = (hired("desk-{name}", :dispatcher), hired("left-{name}", :dispatcher))
  crew = Crew { dayo: dispatcher, amaka: clerk, bisi: clerk, musa: rider, emeka: rider }
  crew.deliver(crew.book("First customer of {name}"))
  wasted = crew.book("Second customer of {name}")
  crew.waste_trip(wasted, [:shop_closed], "Shut, says {name}")
  crew.fix(wasted, :shop_closed, clerk)
  crew.waste_trip(wasted, [:shop_closed, :wrong_item], "Still shut, says {name}")
  crew.try_again(wasted)
  crew.give(wasted, :wrong_item, clerk)
  carried = crew.book("Third customer of {name}")
  crew.send(carried, rider)
  crew.correct_address(carried, dispatcher, "1 Marina")

  Customer {
    people: [rider.client],
    staff: [admin, dispatcher.client, clerk.client],  // They may see every job.
    staff_only: [not_for_riders],
    refused: [
      (signed_out, "/_calls/account/me"),
      (clerk.client, "/_calls/people/* /_calls/dispatch/*"),
      (dispatcher.client, only_for_admins),
    ],
    leavers: [(leaver.client, admin.new_call(Server.people.set_disabled(leaver.id, true)))],
  }
}
