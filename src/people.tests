import calls { ExportCall }
import test_tabs { css }
import server/scenarios { TestClient, anonymous, checkpoint, wait }
import ./account { mailed_code, signed_in }
import ./board
import ./crew { hired }
import ./main { play, restart }
import ./people
import ./reset
import ./roles { Role }

pub fn email_of(name: Str) -> Text { "{name.lower_ascii()}@example.com" }

pub fn id_of(staff: TestClient, name: Str) -> Text {
  everyone = staff.send(Server.people.list())
  copy (everyone.first_where(it => it.email == email_of(name)) else panic("not listed")).id
}

test "an admin invites someone as a dispatcher, demotes them, and disables them"
    with scenarios, test_tabs {
  play(() => {
    (office, since) = (signed_in("admin").open_tab("/board"), checkpoint())
    office.click("People")
    office.type("Their name", "ann")
    office.type("Their email", "ann@example.com")
    office.click("Dispatcher")
    office.click("Invite")
    anonymous().send(Server.reset.set_password(mailed_code("ann", since), "a-password"))
    wait(5s)

    ann = signed_in("ann")
    expect ann.send(Server.people.list()).size == 2
    expect office.texts(css("tbody tr"))
      == ["A Admin admin@example.com Admin", "a ann ann@example.com Dispatcher"]
    office.click("Change ann@example.com")
    office.click("Change role to Rider")
    expect ann.send(Server.people.list()) fails e and e.kind is :forbidden
    office.click("Change ann@example.com")
    office.click("Disable")
    expect ann.send(Server.people.list()) fails e and e.kind is :signed_out
  })
}

test "a dispatcher can't give a role, or change their equals or an admin" with scenarios {
  play(() => {
    (ann, _) = (hired("ann", :dispatcher).client, hired("bo", :dispatcher))
    inviting = Server.people.invite("cy", "cy@example.com", :dispatcher)
    expect ann.send(inviting) fails e and e.kind is :forbidden
    for person in ann.send(Server.people.list()) {
      expect ann.send(Server.people.set_disabled(person.id, true)) fails e and e.kind is :forbidden
    }
  })
}

fn invitee(staff: TestClient) -> Person {
  staff.send(Server.people.list()).first_where(it => it.is_invited) else panic("nobody is invited")
}

test "a dispatcher can't change someone's role or name by inviting them again" with scenarios {
  play(() => {
    (dayo, admin, since) = (hired("dayo", :dispatcher).client, signed_in("admin"), checkpoint())
    role = each(Role.office, Role.dispatcher, Role.admin)
    admin.send(Server.people.invite("Ann", "ann@example.com", role))
    (was, code) = (invitee(admin), mailed_code("ann", since))
    for email in ["ann@example.com", "Ann@Example.com"] {
      for asked in Role.all {
        expect dayo.send(Server.people.invite("Other", email, asked)) fails e
          and e.kind is :forbidden
      }
    }

    expect invitee(admin) == was and (was.name, was.role) == ("Ann", role)
    anonymous().send(Server.reset.set_password(code, "a-password"))  // Her link still works.
  })
}

test "a dispatcher can invite a rider again, and an admin can invite anyone again" with scenarios {
  play(() => {
    (dayo, admin) = (hired("dayo", :dispatcher).client, signed_in("admin"))
    dayo.send(Server.people.invite("An", "ann@example.com", :rider))
    dayo.send(Server.people.invite("Ann", "ann@example.com", :rider))
    expect (invitee(admin).name, invitee(admin).role) == ("Ann", Role.rider)
    for role in [Role.office, Role.dispatcher, Role.rider] {
      admin.send(Server.people.invite("Ann", "ann@example.com", role))
      expect invitee(admin).role == role
    }
  })
}

test "a dispatcher can withdraw a rider's invitation, and only an admin anyone else's"
    with scenarios, test_tabs {
  play(() => {
    (dayo, admin) = (hired("dayo", :dispatcher).client, signed_in("admin"))
    (role, is_admin) = (each(Role.rider, Role.office), each(false, true))
    (staff, may_withdraw) = (if is_admin { admin } else { dayo }, is_admin or role is :rider)
    admin.send(Server.people.invite("Ann", "ann@example.com", role))
    tab = staff.open_tab("/people")
    tab.click("Change ann@example.com")
    is_offered = tab.is_visible("Withdraw the invitation")
    _ = staff.post_call(Server.people.withdraw(invitee(admin).id))
    is_withdrawn = not admin.send(Server.people.list()).any(it => it.is_invited)
    expect (is_offered, is_withdrawn) == (may_withdraw, may_withdraw)
  })
}

type Step = invite(Role) | set_role(Role) | set_disabled(Bool) | withdraw

fn every_step() -> List<Step> {
  var steps: List<Step> = [:set_disabled(true), :set_disabled(false), :withdraw]
  for asked in Role.all { steps.extend([Step.invite(asked), Step.set_role(asked)]) }
  steps
}

fn call_for(step: Step, ann_id: Str) -> ExportCall<()> {
  match step {
    :invite(role) => Server.people.invite("Other", "ann@example.com", role)
    :set_role(role) => Server.people.set_role(ann_id, role)
    :set_disabled(is_disabled) => Server.people.set_disabled(ann_id, is_disabled)
    :withdraw => Server.people.withdraw(ann_id)
  }
}

fn roster(admin: TestClient) -> List<(Text, Text, Role)> {
  admin.send(Server.people.list()).map(it => (it.email, it.name, it.role))
}

test "no two steps by a dispatcher undo a name or an office role that an admin gave"
    with scenarios {
  set_time_limit(2m)
  play(() => {
    (dayo, admin) = (hired("dayo", :dispatcher).client, signed_in("admin"))
    (role, has_accepted) = (each(Role.office, Role.dispatcher, Role.admin), each(false, true))
    if has_accepted {
      _ = hired("ann", role)
    } else {
      admin.send(Server.people.invite("ann", "ann@example.com", role))
    }

    (was, id) = (roster(admin), id_of(admin, "ann"))
    for first in every_step() {
      for second in every_step() {
        for step in [first, second] { _ = dayo.post_call(call_for(step, id)) }
        expect roster(admin) == was
      }
    }
  })
}

test "inviting someone who has accepted changes nothing" with scenarios {
  play(() => {
    (dayo, _, admin) =
      (hired("dayo", :dispatcher).client, hired("ann", :office), signed_in("admin"))
    everyone = admin.send(Server.people.list())
    for staff in [dayo, copy admin] {
      expect staff.send(Server.people.invite("Other", "ann@example.com", :rider)) fails _
    }

    expect admin.send(Server.people.list()) == everyone
  })
}

test "an admin can disable another, even the first, but not themselves" with scenarios {
  play(() => {
    (ann, first) = (hired("ann", :admin), signed_in("admin"))
    ann.client.send(Server.people.set_disabled(id_of(ann.client, "admin"), true))
    expect first.send(Server.people.list()) fails e and e.kind is :signed_out
    expect ann.client.send(Server.people.set_disabled(ann.id, true)) fails e
      and e.kind is :forbidden
  })
}

// ## Getting back in

pub fn can_sign_in(name: Str) -> Bool {
  anonymous().post_call(Server.account.sign_in(email_of(name), "a-password")).status() == 200
}

test "a dispatcher enables a rider, and only an admin enables someone from the office"
    with scenarios {
  play(() => {
    (dayo, admin) = (hired("dayo", :dispatcher).client, signed_in("admin"))
    (bisi, emeka) = (hired("bisi", :office).id, hired("emeka", :rider).id)
    for id in [copy bisi, copy emeka] { admin.send(Server.people.set_disabled(id, true)) }
    dayo.send(Server.people.set_disabled(emeka, false))
    expect can_sign_in("emeka")

    enabling = Server.people.set_disabled(bisi, false)
    expect dayo.send(enabling) fails e and e.kind is :forbidden
    expect not can_sign_in("bisi")
    admin.send(enabling)
    expect can_sign_in("bisi")

    dayo.send(Server.people.set_disabled(bisi, true))
    expect dayo.send(enabling) fails e and e.kind is :forbidden
    expect not can_sign_in("bisi")
  })
}

test "a dispatcher can enable someone from the office once an admin has made them a rider"
    with scenarios {
  play(() => {
    (dayo, bisi) = (hired("Dayo", :dispatcher).client, hired("Bisi", :office).id)
    admin = signed_in("admin")
    admin.send(Server.people.set_disabled(bisi, true))
    enabling = Server.people.set_disabled(bisi, false)
    expect dayo.send(enabling) fails e
      and e.message == "Only an admin can enable anyone but a rider."

    admin.send(Server.people.set_role(bisi, :rider))
    dayo.send(enabling)
    expect signed_in("Bisi").send(Server.board.current()) fails e and e.kind is :forbidden
  })
}

test "People offers to enable someone exactly when the server would" with scenarios, test_tabs {
  play(() => {
    (dayo, admin) = (hired("dayo", :dispatcher).client, signed_in("admin"))
    (role, is_admin) = (each(Role.all), each(false, true))
    (staff, may_enable) = (if is_admin { admin } else { dayo }, is_admin or role is :rider)
    id = hired("ann", role).id
    admin.send(Server.people.set_disabled(id, true))
    tab = staff.open_tab("/people")
    expect tab.is_visible("Change ann@example.com") == may_enable  // No menu is left empty.
    if may_enable {
      tab.click("Change ann@example.com")
      tab.click("Enable")
    } else {
      expect staff.send(Server.people.set_disabled(id, false)) fails e and e.kind is :forbidden
    }

    expect can_sign_in("ann") == may_enable
  })
}

test "no two steps by a dispatcher, and no mailed link, let anyone but a rider back in"
    with scenarios {
  set_time_limit(2m)
  play(() => {
    (dayo, admin) = (hired("dayo", :dispatcher).client, signed_in("admin"))
    (role, has_accepted) = (each(Role.office, Role.dispatcher, Role.admin), each(false, true))
    if has_accepted { _ = hired("ann", role) }
    since = checkpoint()
    if has_accepted {
      anonymous().send(Server.reset.send_link("ann@example.com"))
    } else {
      admin.send(Server.people.invite("ann", "ann@example.com", role))
    }

    (code, id) = (mailed_code("ann", since), id_of(admin, "ann"))
    admin.send(Server.people.set_disabled(id, true))
    for first in every_step() {
      for second in every_step() {
        for step in [first, second] { _ = dayo.post_call(call_for(step, id)) }
        expect admin.send(Server.people.list()).any(it => it.id == id and it.is_disabled)
      }
    }

    _ = anonymous().post_call(Server.reset.set_password(code, "a-password"))
    expect not can_sign_in("ann")
  })
}

test "a restart doesn't let the first admin back in" with scenarios {
  play(() => {
    ann = hired("ann", :admin).client
    ann.send(Server.people.set_disabled(id_of(ann, "admin"), true))
    restart()
    expect can_sign_in("ann") and not can_sign_in("admin")
  })
}
