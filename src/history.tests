// What a job's screen says about who did what to it. A scene starts at 10:00 in Lagos.
import test_tabs { css }
import server/scenarios { kill, start, wait }
import ./crew { Crew, hire_crew }
import ./main { play }

with scenarios, test_tabs

// Bisi is in the office, and has no part in these jobs.
fn shown(crew: Crew, number: Int, selector: Str) -> List<Text> {
  tab = crew.bisi.client.open_tab("/jobs/{number}")
  texts = tab.texts(css(selector))
  tab.close()
  texts
}

test "a cause shows every owner that it has had, with who chose them and when" {
  play(() => {
    crew = hire_crew()
    number = crew.book("Ngozi")
    crew.waste_trip(number, [:unclear_directions])
    crew.give(number, :unclear_directions, crew.amaka)
    wait(5m)
    crew.give(number, :unclear_directions, crew.amaka)
    wait(55m)
    crew.fix(number, :unclear_directions, crew.dayo, ".")
    if each(false, true) {
      kill()
      start([])
    }

    expect shown(crew, number, ".cause small")
      == ["Given to Amaka by Dayo · Mar 1, 10:00 AM", "Given to Dayo by Dayo · Mar 1, 11:00 AM"]
    expect crew.job(number).standing.stage == :ready
  })
}
