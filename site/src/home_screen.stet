// Takes each person to the screen where their work is.
import router
import ../../src/account
import ./shell { Shell }

view HomeScreen() at "/" in Shell {
  live me = await Server.account.me()

  task go_to_work {
    if @me.is_in_office { router.replace("/board") } else { router.replace("/trips") }
  }

  <main></main>
}
