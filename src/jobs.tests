import server/scenarios
import ./crew { hire_crew }
import ./main { play }

with scenarios

test "an owner can correct a job's details only while their cause is open" {
  play(() => {
    crew = hire_crew()
    number = crew.book("Ngozi")
    crew.waste_trip(number, [:unclear_directions])
    crew.give(number, :unclear_directions, crew.amaka)
    expect crew.correct_address(number, crew.bisi, "1 Marina") fails e and e.kind is :forbidden
    crew.correct_address(number, crew.amaka, "2 Marina")
    crew.clear(number, :unclear_directions, crew.amaka)
    expect crew.correct_address(number, crew.amaka, "3 Marina") fails e and e.kind is :forbidden
    expect crew.job(number).delivery.address == "2 Marina"
  })
}

test "a dispatcher can correct a job's details until it's finished, but its rider can't" {
  play(() => {
    crew = hire_crew()
    (carried, delivered) = (crew.book("Ngozi"), crew.book("Tunde"))
    crew.send(carried, crew.musa)
    crew.deliver(delivered)
    expect crew.correct_address(carried, crew.musa, "1 Marina") fails e and e.kind is :forbidden
    crew.correct_address(carried, crew.dayo, "2 Marina")
    expect crew.correct_address(delivered, crew.dayo, "3 Marina") fails e
      and e.message.contains("is finished")
  })
}
