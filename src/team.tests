import test_tabs { BrowserTab, css }
import server/scenarios { anonymous, checkpoint, wait }
import ./account { mailed_code, signed_in }
import ./crew { hired, parcel_for }
import ./dispatch
import ./jobs
import ./main { play }
import ./people
import ./reset
import ./roles { Role }

with scenarios, test_tabs

// Adds someone whose address begins with `mailbox`, and returns their id.
fn hired_as(name: account.UserName, mailbox: Str, role: Role) -> Text {
  (admin, since, email) = (signed_in("admin"), checkpoint(), "{mailbox}@example.com")
  admin.send(Server.people.invite(name, email, role))
  anonymous().send(Server.reset.set_password(mailed_code(mailbox, since), "a-password"))
  admin.send(Server.people.list()).first_where(it => it.email == email)?.id else panic("not listed")
}

fn choices(tab: BrowserTab) -> List<Text> { tab.texts(css("[role=menuitem]")).sorted() }

test "two riders with the same name are shown with their addresses, until one leaves" {
  play(() => {
    (dayo, _, _) = (hired("Dayo", :dispatcher), hired("Musa", :rider), hired("Emeka", :rider))
    second = hired_as("musa", "musa.b", :rider)
    for _ in 0..2 {
      _ = dayo.client.send(Server.dispatch.book(parcel_for("Ngozi").typed()))
    }

    tab = dayo.client.open_tab("/board")
    tab.click("Send job 1001")
    expect choices(tab)
      == ["Emeka free", "Musa musa@example.com free", "musa musa.b@example.com free"]
    expect tab.is_visible(css("[aria-label='Musa, musa@example.com']"))
    tab.click("musa, musa.b@example.com")
    expect dayo.client.send(Server.jobs.one(1001)).standing.rider_id == second

    dayo.client.send(Server.people.set_disabled(second, true))
    wait(5s)
    tab.click("Send job 1002")
    expect choices(tab) == ["Emeka free", "Musa free"]
    expect tab.is_visible(css("[aria-label='Musa']"))
  })
}
