// A dispatcher's controls for giving a job to a rider, and a cause to an owner.
import calls { Seen }
import icons { Icon }
import widgets/dialog
import widgets/menus
import widgets/toasts
import ../../src/dispatch
import ../../src/job_view { ShownCause, Standing }
import ../../src/team { Colleague }

pub view SendMenu(standing: Standing, ...menus.Menu) {
  live team = Server.team.current()
  live decision = calls.deciding_on(standing)

  <menus.Menu aria-label="Send job {standing.number}" ...>
    view label() { <Icon name={icons.send}/> "Send with…" }
    <Choices
      colleagues={@team?.riders}
      load_words="on the road"
      nobody="No rider has joined yet"
      on.choose={
        await Server.dispatch.send(@decision.seen, value.id)
        toasts.show("Job {standing.number} is with {value.name}.", kind: :success)
      }
    />
  </menus.Menu>
}

pub view OwnerMenu(cause: ShownCause) {
  live standing = cause.standing
  live team = Server.team.current()
  live decision = calls.deciding_on(@standing)

  <menus.Menu
    class="small owner-menu"
    class.unowned={cause.owner is none}
    aria-label="Owner of {@standing.reason.label} on job {@standing.number}"
  >
    view label() {
      <span>
        if cause.owner is some(owner) { "With {owner.name}" } else { "Give to…" }
      </span>
      <Icon name={icons.chevron_down}/>
    }
    <Choices
      colleagues={@team?.office}
      load_words="to fix"
      nobody="Nobody in the office has joined yet"
      on.choose={await Server.dispatch.choose_owner(@decision.seen, value.id)}
    />
  </menus.Menu>
  if has_left(@standing.owner_id, @team?.office) {
    <small class="danger">"They're no longer in the office. Give it to someone else."</small>
  }
}

pub view FormerRiderWarning(standing: Standing) {
  live team = Server.team.current()

  if has_left(standing.rider_id, @team?.riders) {
    <small class="danger">"They're no longer a rider. Get the parcel back."</small>
  }
}

pub view HandOverMenu(standing: Standing, ...menus.Menu) {
  live team = Server.team.current()

  <menus.Menu aria-label="Hand job {standing.number} to another rider" ...>
    view label() { <Icon name={icons.arrow_right_left}/> "Hand to…" }
    <OtherRiders standing={standing} riders={@team?.riders}/>
  </menus.Menu>
}

// This appears as its menu opens, and goes by the job as it stood then. `calls.deciding_on` would
// also stop someone whose screen was already showing the present rider.
view OtherRiders(standing: Standing, riders: List<Colleague>?) {
  // allow(unchecked-edit): a var keeps its first value, so the server refuses after any change.
  var seen = Seen.of(standing)

  <Choices
    colleagues={riders.map(all => all.filter(rider => rider.id != @seen.value.rider_id))}
    load_words="on the road"
    nobody="There's no other rider"
    on.choose={
      await Server.dispatch.hand_over(@seen, value.id)
      toasts.show("Job {standing.number} is with {value.name}.", kind: :success)
    }
  />
}

pub view RecallButton(standing: Standing, ...button) {
  live decision = calls.deciding_on(standing)

  <button
    aria-label="Recall job {standing.number}"
    on.click={
      detail =
        "It leaves the rider's list, and the trip isn't counted. Ring them if they've already left."
      if await dialog.confirm("Recall job {standing.number}?", detail: detail, accept: "Recall") {
        await Server.dispatch.recall(@decision.seen)
      }
    }
    ...
  >
    <Icon name={icons.undo_2}/>"Recall"
  </button>
}

// `colleagues` is none until the list has loaded.
view Choices(colleagues: List<Colleague>?, load_words: Str, nobody: Str, on.choose: Colleague) {
  choices = colleagues else return

  for colleague in choices {
    <menus.MenuItem
      aria-label={
        if colleague.email is some(email) { "{colleague.name}, {email}" } else { colleague.name }
      }
      on.click={await on.choose(colleague)}
    >
      {colleague.name}
      if colleague.email is some(email) { <small class="muted colleague-email">{email}</small> }
      <small class="muted colleague-load">
        if colleague.load == 0 { "free" } else { "{colleague.load} {load_words}" }
      </small>
    </menus.MenuItem>
  }
  if choices.is_empty() { <menus.MenuLink href="/people">{nobody}</menus.MenuLink> }
}

fn has_left(person_id: Text?, colleagues: List<Colleague>?) -> Bool {
  (some(id), some(present)) = (person_id, colleagues) else return false
  not present.any(colleague => colleague.id == id)
}
