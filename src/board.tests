import test_tabs { BrowserTab, css }
import server/scenarios { wait }
import ./account { signed_in }
import ./busy_week { busy_week }
import ./crew { hire_crew }
import ./main { play }

with scenarios, test_tabs

fn customers_in(tab: BrowserTab, lane: Str) -> List<Text> {
  tab.texts(css("section[aria-label='{lane}'] h3"))
}

test "each unfinished job is in the column of whoever acts next" {
  play(() => {
    tab = busy_week().dayo.client.open_tab("/")
    expect customers_in(tab, "Needs a decision") == ["Iya Basira Stores"]
    expect customers_in(tab, "Needs an owner") == ["Chidi Okafor"]
    expect customers_in(tab, "Being fixed") == ["Kemi Balogun"]
    expect customers_in(tab, "Ready to send") == ["Grace Pharmacy", "Seun Ajayi"]
    expect customers_in(tab, "On the road") == ["Halima Sani", "Zainab Bello"]
    expect tab.texts(css(".lane .count")) == ["1", "1", "2", "2"]
    expect tab.is_visible("Today: 1 delivered, 3 trips wasted")
  })
}

test "a card says who has each cause, and a repeat shows the fix that failed" {
  play(() => {
    tab = busy_week().bisi.client.open_tab("/board")
    expect tab.texts(css(".causes small"))
      == ["With Bisi", "No owner", "With Amaka", "Cleared by Bisi", "Cleared by Bisi"]
    expect tab.texts(css(".decision-card .reason")) == ["Shop closed"]
    expect tab.texts(css(".decision-card blockquote"))
      == ["She says she opens by 9 every day.", "The whole row is locked for sanitation."]
  })
}

test "today's figures start again at midnight in Lagos" {
  play(() => {
    crew = hire_crew()
    wait(13h + 30m)  // It's now just after 23:30 in Lagos, and 22:30 in UTC.
    crew.deliver(crew.book("Ngozi"))
    crew.waste_trip(crew.book("Tunde"), [:shop_closed])
    expect crew.dayo.client.open_tab("/board").is_visible("Today: 1 delivered, 1 trip wasted")
    wait(30m)
    expect crew.dayo.client.open_tab("/board").is_visible("Today: 0 delivered, 0 trips wasted")
  })
}

test "an empty board says so" {
  play(() => {
    tab = signed_in("admin").open_tab("/board")
    expect tab.is_visible("Nobody is out.")
      and not tab.is_visible("Failed twice for the same reason")
  })
}
