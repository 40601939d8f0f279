// What becomes of an invitation when its sender is disabled, or is given another role.
import tasks
import test_tabs { css }
import server/scenarios { TestClient, anonymous, checkpoint }
import ./account { mailed_code, signed_in }
import ./crew { Worker, hired }
import ./main { play, restart }
import ./people { can_sign_in, email_of, id_of }
import ./reset
import ./roles { Role }

with scenarios

// Returns the code in their link.
fn invite(sender: Worker, name: Str, role: Role) -> Text {
  since = checkpoint()
  sender.client.send(Server.people.invite(name, email_of(name), role))
  mailed_code(name, since)
}

// Returns whether the link worked.
fn accept(code: Str) -> Bool {
  anonymous().post_call(Server.reset.set_password(code, "a-password")).status() == 200
}

test "disabling an admin withdraws her unaccepted invitations for good, and no others"
    with test_tabs {
  play(() => {
    (dayo, tola, admin) = (hired("Dayo", :dispatcher), hired("Tola", :admin), signed_in("admin"))
    (a, b) = (invite(tola, "a", :admin), invite(tola, "b", :rider))
    expect accept(invite(tola, "c", :office))
    d = invite(dayo, "d", :rider)

    tab = admin.open_tab("/people")
    tab.click("Change tola@example.com")
    tab.click("Disable")
    expect not accept(a) and not accept(b)
    expect tab.texts(css("tbody tr")) == [
      "A Admin admin@example.com Admin",
      "c c c@example.com Office",
      "d d Invited d@example.com Rider",
      "D Dayo dayo@example.com Dispatcher",
      "T Tola Disabled tola@example.com Admin",
    ]
    expect can_sign_in("c") and accept(d)

    admin.send(Server.people.set_disabled(tola.id, false))
    restart()
    expect not accept(a) and not accept(b)
    expect accept(invite(dayo, "a", :rider)) and accept(invite(dayo, "b", :rider))
  })
}

test "a lower role withdraws the invitations that someone sent last, and a higher one doesn't" {
  play(() => {
    (dayo, tola) = (hired("Dayo", :dispatcher), hired("Tola", :admin))
    (a, _) = (invite(dayo, "a", :rider), invite(dayo, "b", :rider))
    b = invite(tola, "b", :rider)
    restart()

    role = each(Role.office, Role.admin)
    tola.client.send(Server.people.set_role(dayo.id, role))
    is_listed = tola.client.send(Server.people.list()).any(it => it.email == "a@example.com")
    expect (is_listed, accept(a)) == (role is :admin, role is :admin)
    expect accept(b)
  })
}

test "an invitation goes with its sender, and not with an admin who only raised its role"
    with test_tabs {
  play(() => {
    (dayo, tola, admin) = (hired("Dayo", :dispatcher), hired("Tola", :admin), signed_in("admin"))
    code = invite(dayo, "a", :rider)
    tola.client.send(Server.people.set_role(id_of(admin, "a"), :office))
    admin.send(Server.people.set_disabled(tola.id, true))
    tab = admin.open_tab("/people")
    expect tab.texts(css("tbody tr")).has("a a Invited a@example.com Office")

    tab.click("Change dayo@example.com")
    tab.click("Disable")
    expect tab.texts(css("tbody tr")) == [
      "A Admin admin@example.com Admin",
      "D Dayo Disabled dayo@example.com Dispatcher",
      "T Tola Disabled tola@example.com Admin",
    ]
    expect not accept(code)
  })
}

// ## Against a diary

type Sender = ann | bo
type Invitee = cy | di

// The first admin takes each step that doesn't name who does.
type Step =
  | invite(by: Sender, whom: Invitee, role: Role)
  | accept(Invitee)
  | withdraw(Invitee)
  | set_role(Sender, Role)
  | disable(Sender)
  | enable(Sender)
  | restart

type Story = List<Step> where it.size <= 12

data Pending { sender: Sender, code: Text }

data Diary {
  roles: List<Role> = [:admin, :dispatcher],  // by Sender
  pending: Map<Invitee, Pending> = Map(),
  joined: Set<Invitee> = Set(),
  ended_codes: List<Text> = [],
}

fn Diary.end(edit self, invitee: Invitee) {
  if @pending.swap_remove(invitee) is some(ended) { @ended_codes.push(ended.code) }
}

fn Diary.end_all_from(edit self, sender: Sender) {
  for invitee in Invitee.all {
    if @pending.get(invitee)?.sender == sender { @end(invitee) }
  }
}

fn take_step(edit diary: Diary, admin: TestClient, step: Step) {
  match step {
    :invite(sender, invitee, role) => {
      since = checkpoint()
      inviting = Server.people.invite(invitee.name, email_of(invitee.name), role)
      if not can_sign_in(sender.name) { return }
      if signed_in(sender.name).post_call(inviting).status() != 200 { return }
      diary.end(invitee)
      diary.pending[invitee] = Pending { sender, code: mailed_code(invitee.name, since) }
    }
    :accept(invitee) => {
      expect accept(diary.pending.get(invitee)?.code else return)
      diary.end(invitee)
      diary.joined.add(invitee)
    }
    :withdraw(invitee) => {
      if not diary.pending.has(invitee) { return }
      admin.send(Server.people.withdraw(id_of(admin, invitee.name)))
      diary.end(invitee)
    }
    :set_role(sender, role) => {
      admin.send(Server.people.set_role(id_of(admin, sender.name), role))
      if Int(role) < Int(diary.roles[Int(sender)]) { diary.end_all_from(sender) }
      diary.roles[Int(sender)] = role
    }
    :disable(sender) => {
      admin.send(Server.people.set_disabled(id_of(admin, sender.name), true))
      diary.end_all_from(sender)
    }
    :enable(sender) => admin.send(Server.people.set_disabled(id_of(admin, sender.name), false))
    :restart => restart()
  }
}

fn check_story(story: [Step]) {
  var diary = Diary {}
  for sender in Sender.all { _ = hired(sender.name, diary.roles[Int(sender)]) }
  admin = signed_in("admin")
  for step in story {
    take_step(edit diary, admin, step)
    everyone = admin.send(Server.people.list())
    for invitee in Invitee.all {
      listed = everyone.first_where(it => it.email == email_of(invitee.name))
      expect (listed?.is_invited == true) == diary.pending.has(invitee)
      expect (listed?.is_invited == false) == diary.joined.has(invitee)
    }
  }

  for code in diary.ended_codes { expect not accept(code) }
  for _, pending in diary.pending { expect accept(pending.code) }
  for invitee in diary.joined { expect can_sign_in(invitee.name) }
}

test "an invitation works until its latest sender is disabled or given a lower role" (
  story: Story,
) {
  set_time_limit(5m)
  opening: List<Step> = [:invite(:ann, :cy, :admin), :invite(:bo, :di, :rider)]
  play(() => check_story(opening + story))
}

test "a role is lower if it's below the one just before, whichever the invitation was sent with" {
  play(() => check_story([
    :invite(:bo, :cy, :rider),
    :set_role(:bo, each(Role.dispatcher, :admin)),
    :set_role(:bo, each(Role.all)),
    :set_role(:bo, :admin),
  ]))
}

test "an invitation that's sent or accepted as its sender is removed isn't left open" {
  play(() => {
    (tola, admin) = (hired("Tola", :admin), signed_in("admin"))
    code = invite(tola, "a", :admin)
    removal =
      each(Server.people.set_disabled(tola.id, true), Server.people.set_role(tola.id, :dispatcher))
    attempts = [
      (copy admin, removal),
      (anonymous(), Server.reset.set_password(code, "a-password")),
      (copy tola.client, Server.people.invite("b", email_of("b"), :admin)),
    ]
    replies =
      simulate(only: [], () => tasks.map_index(3, i => attempts[i].0.post_call(attempts[i].1)))

    expect replies[0].status() == 200
    expect not admin.send(Server.people.list()).any(it => it.is_invited)
    expect can_sign_in("a") == (replies[1].status() == 200)
  })
}

test "a sender and their invitations go in one save, even if the server crashes or its disk fails" {
  play(() => {
    (tola, admin) = (hired("Tola", :admin), signed_in("admin"))
    code = invite(tola, "a", :admin)
    removal =
      each(Server.people.set_disabled(tola.id, true), Server.people.set_role(tola.id, :office))
    _ = simulate(() => admin.post_call(removal))
    is_still_admin = admin.send(Server.people.list())
      .any(it => it.id == tola.id and it.role is :admin and not it.is_disabled)
    expect accept(code) == is_still_admin
  })
}
