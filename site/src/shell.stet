// The frame around the screens that need an account.
import avatar { Avatar }
import icons { Icon }
import router
import widgets/dialog
import widgets/menus
import widgets/toasts
import ../../src/account { Me }
import ../../src/fixes
import ./layout { Layout }

pub view Shell(children: view()) in Layout {
  live me = await Server.account.me()

  // Every screen shows what the rest of the team has done meanwhile.
  task live { await Server.follow_changes() }

  <div class="shell">
    <header>
      <a class="brand" href="/" aria-label="Home">
        <Icon name={icons.motorbike}/><span>"Fix It Before Resending"</span>
      </a>
      if @me.is_in_office { <Navigation me={@me}/> }
      <AccountMenu me={@me}/>
    </header>
    children()
  </div>
  <dialog.ConfirmDialog/>
  <toasts.ToastList/>
}

view Navigation(me: Me) {
  live open_count = Server.fixes.my_open_count()

  <nav>
    <NavLink section="board"><Icon name={icons.kanban}/>"Board"</NavLink>
    <NavLink section="fixes">
      <Icon name={icons.wrench}/>"My fixes"
      if @open_count is some(count) and count > 0 { <span class="nav-count">"{count}"</span> }
    </NavLink>
    <NavLink section="jobs"><Icon name={icons.search}/>"All jobs"</NavLink>
    <NavLink section="waste"><Icon name={icons.chart_column}/>"Wasted trips"</NavLink>
    if me.may_dispatch {
      <NavLink section="people"><Icon name={icons.users}/>"People"</NavLink>
    }
  </nav>
}

view NavLink(section: Str, children: view()) {
  <a href="/{section}" aria-current={if router.segments().first() == section { "page" }}>
    children()
  </a>
}

view AccountMenu(me: Me) {
  <div class="row end">
    <menus.Menu class="ghost account-button" aria-label="Account menu">
      view label() {
        <Avatar name={me.name}/>
        <span class="wide-only">{me.name}</span>
      }
      <menus.MenuLink href="/account">"Change password"</menus.MenuLink>
      // This waits for unfinished saves itself, and holds even if the tab is closed meanwhile.
      <menus.MenuItem on.click={Server.sign_out("/")}>"Sign out"</menus.MenuItem>
    </menus.Menu>
  </div>
}
