// The frame around the screens that need an account.
import widgets/toasts
import ../../src/account
import ./layout { Layout }

pub view Shell(children: view()) in Layout {
  live name = await Server.account.my_name()

  <header>
    <a href="/account">{@name}</a>
    <button on.click={Server.sign_out("/")}>"Sign out"</button>
  </header>
  children()
  <toasts.ToastList/>
}
