// What the screens share.
import icons { Icon }
import ./sign_in { SignInAgain }

// Goes around every screen.
pub view Layout(children: view()) {
  <title>"Fix It Before Resending"</title>
  if Server.session_ended { <SignInAgain/> }

  // An invisible screen keeps its typing and its scroll position.
  <div class.signed-out={Server.session_ended}>children()</div>

  // The last title wins, and the screen's may be private.
  if Server.session_ended { <title>"Sign in again"</title> }
}

// Goes around the screens that need no account.
pub view Doorway(children: view()) {
  <div class="doorway">
    <aside>
      <Icon name={icons.motorbike}/>
      <p class="doorway-name">"Fix it before resending."</p>
      <p>
        "Every failed delivery goes to someone who can remove its cause, before another rider is asked to try."
      </p>
    </aside>
    <main class="stack">children()</main>
  </div>
}

pub view PublicLayout(children: view()) in Layout { <Doorway>children()</Doorway> }

// An input and its label. If what's typed is refused, Stet puts the reason after the label, inside
// the div.
pub view Field(label: Str, ...input) {<div><label>{label} <input .../></label></div>}
