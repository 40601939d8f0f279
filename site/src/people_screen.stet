// The dispatchers' list of accounts. For anyone else the query is refused, and they get the error
// page.
import avatar { Avatar }
import icons { Icon }
import extra/data_table
import widgets/menus
import widgets/toasts
import ../../src/account
import ../../src/people { Person }
import ../../src/roles { Role }
import ./layout { Field }
import ./shell { Shell }

table title_of(role: Role) -> Str {
  :rider      => "Rider"
  :office     => "Office"
  :dispatcher => "Dispatcher"
  :admin      => "Admin"
}

table duties_of(role: Role) -> Str {
  :rider      => "Sees only the jobs that they're out with, and reports on them."
  :office     => "Sees every job, and clears the causes that they're given."
  :dispatcher => "Books and sends jobs, gives out causes, and decides on repeats."
  :admin      => "Dispatches, and gives out roles. Can demote or disable any other admin, even you."
}

view PeopleScreen() at "/people" in Shell {
  live everyone = await Server.people.list()
  live me = await Server.account.me()

  <title>"People"</title>
  <main class="flow">
    <h1>"People"</h1>
    <div class="with-aside">
      <PeopleTable everyone={@everyone} is_admin={@me.is_admin}/>
      <InvitationForm is_admin={@me.is_admin}/>
    </div>
  </main>
}

view PeopleTable(everyone: List<Person>, is_admin: Bool) {
  live columns = [
    data_table.column("name", "Name"),
    data_table.column("email", "Email"),
    data_table.column("role", "Role"),
    data_table.actions_column("Change"),
  ]
  live table = data_table.table(everyone, person => person.id, @columns, default_sort: "name")

  <div class="stack">
    <data_table.Table table={@table} label="People">
      view cell(person, field) {
        match field {
          "name" => <span class="row">
            <Avatar name={person.name}/>
            {person.name}
            if person.is_invited { <span class="badge warning">"Invited"</span> }
            if person.is_disabled { <span class="badge">"Disabled"</span> }
          </span>
          "email" => "{person.email}"
          "role" => "{title_of(person.role)}"
          else => if person.may_change { <PersonMenu person={person} is_admin={is_admin}/> }
        }
      }
    </data_table.Table>
    <data_table.Footer table={@table}/>
  </div>
}

view PersonMenu(person: Person, is_admin: Bool) {
  <menus.Menu class="ghost icon" aria-label="Change {person.email}">
    view label() { <Icon name={icons.ellipsis}/> }
    for role in Role.all.filter(it => is_admin and it != person.role) key role {
      <menus.MenuItem on.click={await Server.people.set_role(person.id, role)}>
        "Change role to {title_of(role)}"
      </menus.MenuItem>
    }
    <menus.MenuItem on.click={await Server.people.set_disabled(person.id, not person.is_disabled)}>
      if person.is_disabled { "Enable" } else { "Disable" }
    </menus.MenuItem>
    if person.may_withdraw {
      <menus.MenuItem on.click={await Server.people.withdraw(person.id)}>
        "Withdraw the invitation"
      </menus.MenuItem>
    }
  </menus.Menu>
}

view InvitationForm(is_admin: Bool) {
  // allow(unchecked-edit): Rider is only the suggested role, and nothing saved is shown.
  <form
    class="card"
    on.submit={
      await Server.people.invite(form)
      form.reset()
      toasts.show("We're emailing them a link to choose a password.", kind: :success)
    }
  >
    <h2>"Invite someone"</h2>
    <Field label="Their name" name="name" required autocomplete="off"/>
    <Field label="Their email" name="email" type="email" required autocomplete="off"/>
    <fieldset name="role">
      <legend>"Their role"</legend>
      for role in Role.all.filter(it => is_admin or it is :rider) key role {
        <label>
          <input
            type="radio"
            name="role"
            value={role.name}
            aria-label={title_of(role)}
            checked={role is :rider}
          />
          {title_of(role)}
          <small>{duties_of(role)}</small>
        </label>
      }
    </fieldset>
    <button class="primary">"Invite"</button>
  </form>
}
