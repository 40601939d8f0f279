import test_tabs { css }
import server/scenarios { wait }
import ./busy_week { busy_week }
import ./crew { hire_crew }
import ./main { play }

with scenarios

test "an owner can correct a job's details only while their cause is open" {
  play(() => {
    crew = hire_crew()
    number = crew.book("Ngozi")
    crew.waste_trip(number, [:unclear_directions])
    crew.give(number, :unclear_directions, crew.amaka)
    expect crew.correct_address(number, crew.bisi, "1 Marina") fails e and e.kind is :forbidden
    crew.correct_address(number, crew.amaka, "2 Marina")
    crew.clear(number, :unclear_directions, crew.amaka)
    expect crew.correct_address(number, crew.amaka, "3 Marina") fails e and e.kind is :forbidden
    expect crew.job(number).delivery.address == "2 Marina"
  })
}

test "a dispatcher can correct a job's details until it's finished, but its rider can't" {
  play(() => {
    crew = hire_crew()
    (carried, delivered) = (crew.book("Ngozi"), crew.book("Tunde"))
    crew.send(carried, crew.musa)
    crew.deliver(delivered)
    expect crew.correct_address(carried, crew.musa, "1 Marina") fails e and e.kind is :forbidden
    crew.correct_address(carried, crew.dayo, "2 Marina")
    expect crew.correct_address(delivered, crew.dayo, "3 Marina") fails e
      and e.message.contains("is finished")
  })
}

// ## One job's screen

test "a job's screen tells its story, with a verdict on each fix" with test_tabs {
  play(() => {
    tab = busy_week().bisi.client.open_tab("/jobs/1002")
    expect tab.texts(css(".event-heading")) == [
      "Booked Mar 1, 10:00 AM",
      "Trip 1: Musa couldn't deliver Mar 1, 10:00 AM",
      "Trip 2: Musa couldn't deliver Mar 2, 10:00 AM",
      "Trip 3: delivered by Musa Mar 3, 12:00 PM",
    ]
    expect tab.texts(css(".cause .badge")) == ["Didn't work", "Worked", "Twice in a row", "Worked"]
    expect tab.texts(css(".cause figcaption")) == [
      "Amaka's fix · Mar 1, 12:00 PM",
      "Bisi's fix · Mar 1, 12:00 PM",
      "Amaka's fix · Mar 2, 11:00 AM",
    ]
    expect tab.is_visible("Have her send a map pin.")
    expect tab.is_visible("Given to Bisi by Dayo · Mar 1, 12:00 PM")
  })
}

test "a dispatcher is offered only the steps that a job's stage allows" with test_tabs {
  play(() => {
    tab = busy_week().dayo.client.open_tab("/board")
    offered = [1002, 1003, 1004, 1005, 1007, 1008].map(number => {
      tab.visit("/jobs/{number}")
      tab.texts(css("main button")).join(", ")
    })

    expect offered == [
      "",
      "",
      "Cancel job, Try again, Correct the details, Set the time",
      "Hand to…, Recall, Correct the details",
      "Cancel job, With Amaka, Correct the details, Set the time",
      "Cancel job, Send with…, Correct the details, Set the time",
    ]
  })
}

test "in the office, only an open cause's owner is offered a correction" with test_tabs {
  play(() => {
    crew = busy_week()
    expect crew.amaka.client.open_tab("/jobs/1007").is_visible("Correct job 1007")
    expect not crew.bisi.client.open_tab("/jobs/1007").is_visible("Correct job 1007")
    expect crew.amaka.client.open_tab("/jobs/1007").is_visible("Set the time of job 1007")
    expect not crew.bisi.client.open_tab("/jobs/1007").is_visible("Set the time of job 1007")
  })
}

test "a reason is marked as twice in a row only if the trip just before had it" with test_tabs {
  play(() => {
    crew = hire_crew()
    number = crew.book("Ngozi")
    crew.waste_trip(number, [:shop_closed])
    crew.fix(number, :shop_closed, crew.amaka)
    crew.waste_trip(number, [:wrong_item])
    crew.fix(number, :wrong_item, crew.bisi)
    crew.waste_trip(number, [:shop_closed, :wrong_item])
    expect crew.bisi.client.open_tab("/jobs/{number}").texts(css(".cause > .row")) == [
      "Shop closed Didn't work",
      "Wrong or missing item Didn't work",
      "Shop closed Not cleared",
      "Wrong or missing item Twice in a row Not cleared",
    ]
  })
}

test "two people who correct a job at once keep each other's changes" with test_tabs {
  play(() => {
    crew = busy_week()
    tab = crew.amaka.client.open_tab("/board")
    tab.click("Kemi Balogun")
    tab.click("Correct job 1007")
    tab.type("Directions", "The green block.")
    crew.correct_address(1007, crew.dayo, "Block C2, 4th Avenue")
    wait(5s)
    tab.click("Save")
    expect crew.job(1007).delivery.directions == ""  // The first press shows her Dayo's change.
    tab.click("Save")
    expect tab.is_visible("Block C2, 4th Avenue, Festac") and tab.is_visible("The green block.")
  })
}

test "a missing job is explained, and a rider can't open one" with test_tabs {
  play(() => {
    crew = busy_week()
    expect crew.bisi.client.open_tab("/jobs/7").is_visible("There's no job 7.")
    expect crew.musa.client.open_tab("/jobs/1005").is_visible("Only the office can see or do that.")
  })
}
