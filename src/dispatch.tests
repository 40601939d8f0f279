import json
import test_tabs { TabStorageArea }
import server/scenarios { wait }
import ../share/detail { Detail }
import ./account { signed_in }
import ./crew { hire_crew, hired, parcel_for }
import ./jobs
import ./main { play }
import ./people

test "jobs are numbered in order, and only a dispatcher can book one" with scenarios {
  play(() => {
    booking = Server.dispatch.book(parcel_for("Ngozi").typed())
    expect hired("amaka", :office).client.send(booking) fails e and e.kind is :forbidden
    expect hired("dayo", :dispatcher).client.send(booking) == 1001
    expect signed_in("admin").send(booking) == 1002
  })
}

test "the booking form explains a bad phone number" with scenarios, test_tabs {
  play(() => {
    tab = signed_in("admin").open_tab("/book")
    tab.type("Customer", "Ngozi")
    tab.type("Phone", "0803")
    tab.type("Address", "14 Herbert Macaulay Way")
    tab.type("Area", "Yaba")
    tab.type("Parcel", "Soap")
    tab.click("Book job")
    expect tab.is_visible("Enter a phone number, such as 0803 555 0142.")
    tab.type("Phone", "0803 555 0142")
    tab.click("Book job")
    expect tab.is_visible("Job 1001 is booked.")
  })
}

test "each detail is booked up to its limit in characters, and one more takes no job number"
    with scenarios, test_tabs {
  play(() => {
    (detail, limit, refusal) = each(
      (Detail.customer, 80, "Enter a name of up to 80 characters."),
      (Detail.address, 200, "Enter an address of up to 200 characters."),
      (Detail.area, 40, "Enter an area of up to 40 characters."),
      (Detail.parcel, 120, "Describe it in up to 120 characters."),
      (Detail.directions, 500, "Keep the directions to 500 characters."),
    )
    dayo = hired("Dayo", :dispatcher).client
    (longest, too_long) = ("\u{e9}".repeat(limit), "\u{e9}".repeat(limit + 1))
    tab = dayo.open_tab("/book")
    for it in Detail.all { tab.type(it.label, it.text_in(parcel_for("Ngozi"))) }
    tab.type(detail.label, too_long)
    tab.click("Book job")
    expect tab.is_visible(refusal)

    // The server refuses it too, from a caller that isn't the page.
    booked = json.encode(parcel_for("Ngozi"))
    body = booked.replace(
      "\"{detail.name}\":\"{detail.text_in(parcel_for("Ngozi"))}\"",
      "\"{detail.name}\":\"{too_long}\"",
    )
    expect dayo.post("/_calls/dispatch/book", "\{\"delivery\":{body}}").contains(refusal)

    tab.type(detail.label, longest)
    tab.click("Book job")
    expect tab.is_visible("Job 1001 is booked.")
    expect detail.text_in(dayo.send(Server.jobs.one(1001)).delivery) == longest
  })
}

test "a half-typed booking's phone number stays off the device" with scenarios, test_tabs {
  play(() => {
    tab = signed_in("admin").open_tab("/book")
    tab.type("Customer", "Ngozi")
    tab.type("Phone", "0803 555 0177")
    wait(5s)
    tab.reload()
    stored = TabStorageArea.all.flat_map(area => {
      tab.stored_keys(area).filter_map(key => tab.stored(area, key))
    })

    expect not stored.any(it => it.contains("0177"))
    expect tab.value("Phone") == "" and tab.screen().contains("Ngozi")
    expect not tab.screen().contains("0177")
  })
}

test "a job goes only to a rider who is still working" with scenarios {
  play(() => {
    crew = hire_crew()
    number = crew.book("Ngozi")
    crew.dayo.client.send(Server.people.set_disabled(crew.emeka.id, true))
    crew.dayo.client.send(Server.people.invite("Tobi", "tobi@example.com", :rider))
    invitee =
      crew.dayo.client.send(Server.people.list()).first_where(it => it.is_invited) else never
    for id in [copy crew.amaka.id, copy crew.emeka.id, copy invitee.id, "nobody"] {
      expect crew.dayo.client.send(Server.dispatch.send(crew.seen(number), id)) fails e
        and e.message.contains("isn't one of the riders")
    }

    crew.send(number, crew.musa)
    expect crew.job(number).standing.rider_id == crew.musa.id
  })
}

test "a job with an open cause can't be sent" with scenarios {
  play(() => {
    crew = hire_crew()
    number = crew.book("Ngozi")
    crew.waste_trip(number, [:shop_closed])
    expect crew.send(number, crew.emeka) fails e
      and e.message == "This job can't go out until all of its causes are cleared."
  })
}

test "an old screen can't recall a job from a rider that it didn't show" with scenarios {
  play(() => {
    crew = hire_crew()
    number = crew.book("Ngozi")
    crew.send(number, crew.musa)
    recalling = crew.recalling(number)
    crew.dayo.client.send(recalling)
    crew.send(number, crew.emeka)
    expect signed_in("admin").send(recalling) fails e and e.code == "changed_elsewhere"
    expect crew.job(number).standing.rider_id == crew.emeka.id
  })
}

test "an old screen can't recall a job that has since gone out again with the same rider"
    with scenarios {
  play(() => {
    crew = hire_crew()
    number = crew.book("Ngozi")
    crew.send(number, crew.musa)
    recalling = crew.recalling(number)
    crew.dayo.client.send(recalling)
    crew.send(number, crew.musa)
    expect signed_in("admin").send(recalling) fails e and e.code == "changed_elsewhere"
    expect crew.job(number).standing.rider_id == crew.musa.id
  })
}
