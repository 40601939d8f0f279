import test_tabs { TabStorageArea }
import server/scenarios { wait }
import ./account { signed_in }
import ./crew { hire_crew, parcel_for }
import ./main { play }
import ./people { invited }

test "jobs are numbered in order, and only a dispatcher can book one" with scenarios {
  play(() => {
    booking = Server.dispatch.book(parcel_for("Ngozi").typed())
    expect invited("amaka", :office).0.send(booking) fails e and e.kind is :forbidden
    expect invited("dayo", :dispatcher).0.send(booking) == 1001
    expect signed_in("admin").send(booking) == 1002
  })
}

test "the booking form explains a bad phone number" with scenarios, test_tabs {
  play(() => {
    tab = signed_in("admin").open_tab("/book")
    tab.type("Customer", "Ngozi")
    tab.type("Phone", "0803")
    tab.type("Address", "14 Herbert Macaulay Way")
    tab.type("Area", "Yaba")
    tab.type("Parcel", "Soap")
    tab.click("Book job")
    expect tab.is_visible("Enter a phone number, such as 0803 555 0142.")
    tab.type("Phone", "0803 555 0142")
    tab.click("Book job")
    expect tab.is_visible("Job 1001 is booked.")
  })
}

test "a half-typed booking's phone number stays off the device" with scenarios, test_tabs {
  play(() => {
    tab = signed_in("admin").open_tab("/book")
    tab.type("Customer", "Ngozi")
    tab.type("Phone", "0803 555 0177")
    wait(5s)
    tab.reload()
    stored = TabStorageArea.all.flat_map(area => {
      tab.stored_keys(area).filter_map(key => tab.stored(area, key))
    })

    expect not stored.any(it => it.contains("0177"))
    expect tab.value("Phone") == "" and tab.screen().contains("Ngozi")
    expect not tab.screen().contains("0177")
  })
}

test "a job goes only to a rider who is still working" with scenarios {
  play(() => {
    crew = hire_crew()
    number = crew.book("Ngozi")
    crew.dayo.client.send(Server.people.set_disabled(crew.emeka.id, true))
    crew.dayo.client.send(Server.people.invite("Tobi", "tobi@example.com", :rider))
    invitee =
      crew.dayo.client.send(Server.people.list()).first_where(it => it.is_invited) else never
    for id in [copy crew.amaka.id, copy crew.emeka.id, copy invitee.id, "nobody"] {
      expect crew.dayo.client.send(Server.dispatch.send(crew.seen(number), id)) fails e
        and e.message.contains("isn't one of the riders")
    }

    crew.send(number, crew.musa)
    expect crew.job(number).standing.rider_id == crew.musa.id
  })
}

test "a job with an open cause can't be sent" with scenarios {
  play(() => {
    crew = hire_crew()
    number = crew.book("Ngozi")
    crew.waste_trip(number, [:shop_closed])
    expect crew.send(number, crew.emeka) fails e
      and e.message == "This job can't go out until all of its causes are cleared."
  })
}

test "an old screen can't recall a job from a rider that it didn't show" with scenarios {
  play(() => {
    crew = hire_crew()
    number = crew.book("Ngozi")
    crew.send(number, crew.musa)
    recalling = Server.dispatch.recall(crew.seen(number))
    crew.dayo.client.send(recalling)
    crew.send(number, crew.emeka)
    expect signed_in("admin").send(recalling) fails e and e.code == "changed_elsewhere"
    expect crew.job(number).standing.rider_id == crew.emeka.id
  })
}

test "an old screen can't recall a job that has since gone out again with the same rider"
    with scenarios {
  play(() => {
    crew = hire_crew()
    number = crew.book("Ngozi")
    crew.send(number, crew.musa)
    recalling = Server.dispatch.recall(crew.seen(number))
    crew.dayo.client.send(recalling)
    crew.send(number, crew.musa)
    expect signed_in("admin").send(recalling) fails e and e.code == "changed_elsewhere"
    expect crew.job(number).standing.rider_id == crew.musa.id
  })
}
