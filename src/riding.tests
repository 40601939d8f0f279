import server/scenarios
import ./crew { hire_crew }
import ./main { play }
import ./dispatch

test "nobody but its rider can report on a job, and not once it's recalled" with scenarios {
  play(() => {
    crew = hire_crew()
    number = crew.book("Ngozi")
    crew.send(number, crew.musa)
    delivering = Server.riding.deliver(crew.trip(number), "")
    failing = Server.riding.report_failure(crew.trip(number), [:shop_closed], "")
    for worker in [copy crew.emeka, copy crew.amaka, copy crew.dayo] {
      expect worker.client.send(delivering) fails e and e.kind is :forbidden
      expect worker.client.send(failing) fails e and e.kind is :forbidden
    }

    crew.dayo.client.send(Server.dispatch.recall(crew.seen(number)))
    expect crew.musa.client.send(delivering) fails e and e.message.contains("isn't with you now")
  })
}

test "a report from an old screen isn't taken for the job's next trip" with scenarios {
  play(() => {
    crew = hire_crew()
    number = crew.book("Ngozi")
    failing = Server.riding.report_failure(crew.trip(number), [:shop_closed], "")
    crew.waste_trip(number, [:shop_closed])
    crew.fix(number, :shop_closed, crew.amaka)
    crew.send(number, crew.musa)
    expect crew.musa.client.send(failing) fails e
      and e.message == "That trip has already been reported."
  })
}
