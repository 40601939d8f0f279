// What becomes of an invitation when its sender is disabled, or is given another role.
import test_tabs { css }
import server/scenarios { anonymous, checkpoint, kill, start }
import ./account { mailed_code, signed_in }
import ./crew { Worker, hired }
import ./main { play }
import ./people { can_sign_in, email_of }
import ./reset
import ./roles { Role }

with scenarios

// Returns the code in their link.
fn invite(sender: Worker, name: Str, role: Role) -> Text {
  since = checkpoint()
  sender.client.send(Server.people.invite(name, email_of(name), role))
  mailed_code(name, since)
}

// Returns whether the link worked.
fn accept(code: Str) -> Bool {
  anonymous().post_call(Server.reset.set_password(code, "a-password")).status() == 200
}

fn restart() {
  kill()
  start([])
}

test "disabling an admin withdraws her unaccepted invitations for good, and no others"
    with test_tabs {
  play(() => {
    (dayo, tola, admin) = (hired("Dayo", :dispatcher), hired("Tola", :admin), signed_in("admin"))
    (a, b) = (invite(tola, "a", :admin), invite(tola, "b", :rider))
    expect accept(invite(tola, "c", :office))
    d = invite(dayo, "d", :rider)

    tab = admin.open_tab("/people")
    tab.click("Change tola@example.com")
    tab.click("Disable")
    expect not accept(a) and not accept(b)
    expect tab.texts(css("tbody tr")) == [
      "A Admin admin@example.com Admin",
      "c c c@example.com Office",
      "d d Invited d@example.com Rider",
      "D Dayo dayo@example.com Dispatcher",
      "T Tola Disabled tola@example.com Admin",
    ]
    expect can_sign_in("c") and accept(d)

    admin.send(Server.people.set_disabled(tola.id, false))
    restart()
    expect not accept(a) and not accept(b)
    expect accept(invite(dayo, "a", :rider)) and accept(invite(dayo, "b", :rider))
  })
}

test "a lower role withdraws the invitations that someone sent last, and a higher one doesn't" {
  play(() => {
    (dayo, tola) = (hired("Dayo", :dispatcher), hired("Tola", :admin))
    (a, _) = (invite(dayo, "a", :rider), invite(dayo, "b", :rider))
    b = invite(tola, "b", :rider)
    restart()

    role = each(Role.office, Role.admin)
    tola.client.send(Server.people.set_role(dayo.id, role))
    is_listed = tola.client.send(Server.people.list()).any(it => it.email == "a@example.com")
    expect (is_listed, accept(a)) == (role is :admin, role is :admin)
    expect accept(b)
  })
}
