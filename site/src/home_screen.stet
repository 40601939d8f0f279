// Takes each person to the screen where their work is.
import router
import ../../src/account { Me }
import ./shell { Shell }

fn workplace(me: Me) -> Href {
  if me.may_dispatch { "/board" } else if me.is_in_office { "/fixes" } else { "/trips" }
}

view HomeScreen() at "/" in Shell {
  live me = await Server.account.me()

  task go_to_work { router.replace(workplace(@me)) }

  <main></main>
}
