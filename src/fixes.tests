import calls { Seen }
import server/scenarios
import ./account { signed_in }
import ./crew { hire_crew }
import ./dispatch
import ./main { play }
import ./people

with scenarios

test "nobody but its owner can clear a cause, not even an admin" {
  play(() => {
    crew = hire_crew()
    number = crew.book("Ngozi")
    crew.waste_trip(number, [:shop_closed])
    crew.give(number, :shop_closed, crew.amaka)
    clearing = Server.fixes.clear(number, 1, :shop_closed, "It opens at ten.")
    for other in [
      copy crew.bisi.client,
      copy crew.dayo.client,
      copy crew.musa.client,
      signed_in("admin"),
    ] {
      expect other.send(clearing) fails e and e.kind is :forbidden
    }

    crew.amaka.client.send(clearing)
    expect crew.job(number).standing.stage == :ready
  })
}

test "a cause goes only to someone who works in the office" {
  play(() => {
    crew = hire_crew()
    number = crew.book("Ngozi")
    crew.waste_trip(number, [:shop_closed])
    crew.dayo.client.send(Server.people.set_disabled(crew.bisi.id, true))
    expect crew.give(number, :shop_closed, crew.musa) fails e
      and e.message.contains("in the office")
    expect crew.give(number, :shop_closed, crew.bisi) fails e
      and e.message.contains("in the office")
    crew.fix(number, :shop_closed, crew.dayo)
  })
}

test "an old screen can't take a cause from an owner that it didn't show" {
  play(() => {
    crew = hire_crew()
    number = crew.book("Ngozi")
    crew.waste_trip(number, [:shop_closed])
    unowned = Seen.of(crew.cause(number, :shop_closed))
    crew.give(number, :shop_closed, crew.amaka)
    expect signed_in("admin").send(Server.dispatch.choose_owner(unowned, crew.bisi.id)) fails e
      and e.code == "changed_elsewhere"
  })
}

test "a late fix for one trip doesn't clear the same reason on the next" {
  play(() => {
    crew = hire_crew()
    number = crew.book("Ngozi")
    crew.waste_trip(number, [:shop_closed])
    crew.fix(number, :shop_closed, crew.amaka)
    crew.waste_trip(number, [:shop_closed])
    crew.try_again(number)
    crew.give(number, :shop_closed, crew.amaka)
    expect crew.amaka.client.send(Server.fixes.clear(number, 1, :shop_closed, "Sorted.")) fails e
      and e.message == "This cause has already been cleared."
    expect crew.job(number).standing.stage == :being_fixed
  })
}
