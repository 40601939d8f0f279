import test_tabs { BrowserTab, css }
import server/scenarios { wait }
import ./account { signed_in }
import ./crew { Crew, hired, parcel_for }
import ./dispatch
import ./jobs
import ./main { play }
import ./people
import ./roles { Role }

with scenarios, test_tabs

fn choices(tab: BrowserTab) -> List<Text> { tab.texts(css("[role=menuitem]")).sorted() }

test "two riders with the same name are shown with their addresses, until one leaves" {
  play(() => {
    (dayo, _, _) = (hired("Dayo", :dispatcher), hired("Musa", :rider), hired("Emeka", :rider))
    second = hired("musa", :rider, mailbox: "musa.b").id
    for _ in 0..2 {
      _ = dayo.client.send(Server.dispatch.book(parcel_for("Ngozi").typed()))
    }

    tab = dayo.client.open_tab("/board")
    tab.click("Send job 1001")
    expect choices(tab)
      == ["Emeka free", "Musa musa@example.com free", "musa musa.b@example.com free"]
    expect tab.is_visible(css("[aria-label='Musa, musa@example.com']"))
    tab.click("musa, musa.b@example.com")
    expect dayo.client.send(Server.jobs.one(1001)).standing.rider_id == second

    dayo.client.send(Server.people.set_disabled(second, true))
    wait(5s)
    tab.click("Send job 1002")
    expect choices(tab) == ["Emeka free", "Musa free"]
    expect tab.is_visible(css("[aria-label='Musa']"))
  })
}

test "a rider keeps their address in the handover menu when their namesake has the job" {
  play(() => {
    (dayo, musa, _) = (hired("Dayo", :dispatcher), hired("Musa", :rider), hired("Emeka", :rider))
    _ = hired("Musa", :rider, mailbox: "musa.b")
    crew = Crew { dayo, amaka: dayo, bisi: dayo, musa, emeka: musa }
    crew.send(crew.book("Ngozi"), musa)
    tab = dayo.client.open_tab("/board")
    tab.click("Hand job 1001 to another rider")
    expect choices(tab) == ["Emeka free", "Musa musa.b@example.com free"]
  })
}

test "in either menu, just the names that differ only in capitals or spaces have an address" {
  set_time_limit(2m)
  play(() => {
    (role, other_role, menu) = each(
      (Role.rider, Role.office, "Send job 1002"),
      (Role.office, Role.rider, "Owner of Shop closed on job 1001"),
    )
    namesakes: List<account.UserName> = [
      "Musa Bello",
      "MUSA BELLO",
      " Musa  Bello ",
      "MusaBello",
      "Musa\u{a0}Bello",
      "Ṣọla",
      "s\u{323}o\u{323}la",
    ]
    others: List<account.UserName> = ["Musa", "Musa Bell", "Sola", "Tobi", "Uche"]
    for i, name in namesakes + others { _ = hired(name, role, mailbox: "person{i}") }

    // Neither of these is in the same menu as their namesake.
    admin = signed_in("admin")
    _ = hired("Tobi", other_role, mailbox: "elsewhere")
    admin.send(Server.people.invite("Uche", "invited@example.com", role))

    (dayo, emeka) = (hired("Dayo", :dispatcher), hired("Emeka", :rider))
    crew = Crew { dayo, amaka: dayo, bisi: dayo, musa: emeka, emeka }
    crew.waste_trip(crew.book("Ngozi"), [:shop_closed])
    _ = crew.book("Tunde")
    tab = dayo.client.open_tab("/board")
    tab.click(menu)
    with_address = choices(tab).filter(it => it.contains("@"))
    expect with_address.size == namesakes.size
    expect tab.count(css("[role=menuitem][aria-label*='@']")) == namesakes.size
    for i in 0..namesakes.size {
      expect with_address.count(it => it.contains(" person{i}@example.com")) == 1
    }

    expect emeka.client.send(Server.team.current()) fails e and e.kind is :forbidden
  })
}
