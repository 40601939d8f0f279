// The answers here were worked out by hand from the list at the top of busy_week.tests.
import test_tabs { BrowserTab, css }
import server/scenarios { wait }
import ../share/agreed_time { between, march }
import ./account { signed_in }
import ./busy_week { busy_week }
import ./crew { hire_crew, wait_until }
import ./main { play }

with scenarios, test_tabs

fn totals(tab: BrowserTab) -> List<Text> { tab.texts(css(".stats dd")) }

test "a week's trips are counted once in the total, and under each of their causes" {
  play(() => {
    tab = busy_week().bisi.client.open_tab("/waste")
    expect totals(tab)[..7]
      == ["9", "82% of 11 trips", "2", "18% of 11 trips", "2", "50% of 4 tested fixes", "2h"]
    expect tab.texts(css("tbody tr")) == [
      "Unclear directions 4 1 1",
      "Shop closed 2 0 1",
      "Damaged packing 2 0 0",
      "Phone not answered 2 1 0",
      "Payment not ready 1 0 0",
      "Stopped at the gate 1 0 0",
      "Wrong or missing item 1 0 0",
    ]
    expect tab.texts(css(".fix-list p"))
      == ["She says she opens by 9 every day.", "It's the one off Allen Avenue."]
  })
}

fn style_of(tab: BrowserTab, selector: Str) -> Text {
  tab.attribute(css(selector), "style") else ""
}

test "the bars and columns are drawn to scale" {
  play(() => {
    tab = busy_week().bisi.client.open_tab("/waste")
    expect style_of(tab, "tbody tr:nth-child(1) .bar").contains("width: 100%")
    expect style_of(tab, "tbody tr:nth-child(2) .bar").contains("width: 50%")
    expect tab.count(css(".day")) == 7 and tab.is_visible("Busiest day: 4 trips")
    expect style_of(tab, "[data-tip='Mar 1: 2 wasted, 1 delivered'] .wasted")
      .contains("height: 50%")
    expect style_of(tab, "[data-tip='Mar 2: 4 wasted, 0 delivered'] .wasted")
      .contains("height: 100%")
    expect style_of(tab, "[data-tip='Mar 3: 3 wasted, 1 delivered'] .delivered")
      .contains("height: 25%")
  })
}

test "today's figures have today's trips, and the older fixes that they tested" {
  play(() => {
    tab = busy_week().bisi.client.open_tab("/waste")
    tab.click("Today")
    expect totals(tab)[..7]
      == ["3", "75% of 4 trips", "1", "25% of 4 trips", "1", "33% of 3 tested fixes", "30m"]
    expect tab.texts(css("tbody tr")).has("Unclear directions 1 1 0")
    expect tab.texts(css(".fix-list p")) == ["She says she opens by 9 every day."]
  })
}

test "a day drops out of the week after seven, and stays in the month" {
  play(() => {
    crew = busy_week()
    wait(5 * 24h)
    tab = crew.bisi.client.open_tab("/waste")
    expect totals(tab)[..2] == ["7", "88% of 8 trips"]
    tab.click("30 days")
    expect totals(tab)[..2] == ["9", "82% of 11 trips"] and tab.count(css(".day")) == 30
  })
}

test "a fix that's made today for an older trip is in today's time to fix" {
  play(() => {
    crew = busy_week()
    wait(26h)
    crew.clear(1007, :unclear_directions, crew.amaka)
    expect totals(crew.bisi.client.open_tab("/waste?period=today"))[6] == "1d 2h"
  })
}

test "trips with an agreed time are counted as early, on time or late, and the rest aren't" {
  play(() => {
    crew = hire_crew()
    for _ in 0..4 {
      _ = crew.book("Ngozi", agreed: between(march(1, 14), march(1, 16)))
    }

    _ = crew.book("Tunde")
    wait_until(march(1, 13))
    for number in 1001..=1005 { crew.send(number, crew.musa) }
    wait_until(march(1, 13, minute: 10))
    crew.recall(1004)
    crew.send(1004, crew.musa)
    for (number, hour, minute) in [
      (1001, 13, 59), (1005, 14, 30), (1004, 15, 0), (1002, 15, 59), (1003, 16, 0),
    ] {
      wait_until(march(1, hour, minute: minute))
      if number == 1004 {
        crew.report_failure(number, crew.musa, [:shop_closed])
      } else {
        crew.report_delivery(number, crew.musa)
      }
    }

    tab = crew.bisi.client.open_tab("/waste?period=today")
    expect totals(tab)[..4] == ["1", "20% of 5 trips", "4", "80% of 5 trips"]
    expect tab.texts(css("[aria-label='Trips by agreed time'] tbody tr"))
      == ["Early 1 0", "On time 1 1", "Late 1 0"]
  })
}

test "with no trips there's nothing to count" {
  play(() => {
    tab = signed_in("admin").open_tab("/waste")
    expect totals(tab)[..7] == ["0", "No trips", "0", "No trips", "0", "No tested fixes", "–"]
    expect tab.is_visible("No trip was wasted.") and tab.is_visible("No trip had an agreed time.")
  })
}

test "the keyboard reaches each day's counts on the chart" with scenarios, test_tabs {
  play(() => {
    tab = busy_week().bisi.client.open_tab("/waste?period=month")
    expect tab.count(css(".day[tabindex='0']")) == 1
    tab.focus(css(".day[tabindex='0']"))
    tips = ["left", "left", "right", "right"].map(key => {
      tab.press(key)
      wait(1s)
      tab.texts(css("[role=tooltip]")).join("")
    })

    expect tips == [
      "Mar 2: 4 wasted, 0 delivered",
      "Mar 1: 2 wasted, 1 delivered",
      "Mar 2: 4 wasted, 0 delivered",
      "Mar 3: 3 wasted, 1 delivered",
    ]
    tab.press("right")
    expect tab.is_focused("Mar 3: 3 wasted, 1 delivered")
  })
}
