// A form that's open while its device has a bad signal or none, and whose job may move on
// meanwhile.
import test_tabs { BrowserTab, css }
import server/scenarios { wait }
import ./busy_week { busy_week }
import ./crew { Crew, hire_crew }
import ./main { play }

with scenarios, test_tabs

const send_button = "Send to the office"
const note_field = "What did you see?"
const decision_field = "What should be different this time?"

// Sends job 1001 with Musa, and returns his phone with a report that's ready to send.
fn phone_with_report(crew: Crew) -> BrowserTab {
  crew.send(crew.book("Ngozi"), crew.musa)
  phone = crew.musa.client.open_tab("/trips", browser: "phone")
  phone.click("Couldn't deliver job 1001")
  phone.click("Shop closed")
  phone.type(note_field, "Locked at 10.")
  phone
}

// What the phone's last press came to before its signal went.
type Press = not_made | never_sent | request_lost | reply_lost

fn press_and_lose_signal(tab: BrowserTab, button: Str, press: Press) {
  match press {
    :not_made => {}
    :never_sent => tab.set_network(:offline)
    :request_lost => tab.set_network(:lost_request(1))
    :reply_lost => tab.set_network(:lost_reply(1))
  }

  if press is not :not_made { tab.click(button) }
  tab.set_network(:offline)
}

fn fix_and_resend(crew: Crew) {
  crew.fix(1001, :shop_closed, crew.amaka, "Use the back door.")
  crew.send(1001, crew.musa)
}

fn has_form(tab: BrowserTab) -> Bool { tab.count(css("dialog")) > 0 }

fn expect_second_trip_under_way(crew: Crew) {
  job = crew.job(1001)
  expect job.standing.stage == :on_the_road and job.failures.size == 1
  expect job.failures[0].causes[0].verdict is not :failed
}

fn expect_empty_form(phone: BrowserTab) {
  phone.click("Couldn't deliver job 1001")
  expect not phone.is_checked("Shop closed") and phone.value(note_field) == ""
}

test "a saved report's form closes when the signal returns, and the next trip's starts empty" {
  play(() => {
    crew = hire_crew()
    phone = phone_with_report(crew)
    press_and_lose_signal(phone, send_button, :reply_lost)
    fix_and_resend(crew)
    wait(each(8s, 10m, 3h))
    phone.set_network(:ok)
    wait(2m)

    expect not has_form(phone)
    expect phone.is_visible("This is trip 2. Here's what has been fixed.")
    expect phone.texts(css("article blockquote")) == ["Use the back door."]
    expect_second_trip_under_way(crew)

    expect_empty_form(phone)
    phone.click("Customer not there")
    phone.click(send_button)
    trips = crew.job(1001).failures.map(it => (it.causes.map(c => c.standing.reason), it.remark))
    expect trips == [([:shop_closed], "Locked at 10."), ([:customer_away], "")]
  })
}

test "sending a saved report again, with no signal or as it returns, saves nothing more" {
  play(() => {
    crew = hire_crew()
    phone = phone_with_report(crew)
    press_and_lose_signal(phone, send_button, :reply_lost)
    fix_and_resend(crew)
    wait(each(8s, 10m, 3h))
    phone.click(send_button)
    phone.set_network(:ok)
    wait(each(0s, 2m))
    if has_form(phone) { phone.click(send_button) }
    wait(2m)
    expect_second_trip_under_way(crew)
  })
}

test "a rider's report on a bad network wastes one trip, and not two" {
  play(() => {
    crew = busy_week()
    tab = crew.emeka.client.open_tab("/")
    tab.click("Couldn't deliver job 1010")
    tab.click("Shop closed")
    tab.set_network(each(:lost_request(1), :lost_reply(1), :repeat(5s)))
    tab.click(send_button)
    wait(45s)
    expect crew.job(1010).failures.size == 1 and tab.is_visible("Not delivered")
  })
}

test "a rider with no signal is told, and can send the same report as soon as it returns" {
  play(() => {
    crew = busy_week()
    tab = crew.emeka.client.open_tab("/")
    tab.click("Couldn't deliver job 1010")
    tab.click("Shop closed")
    tab.set_network(:offline)
    tab.click(send_button)
    wait(1m)
    expect tab.has_text(css("dialog"), "can't be reached") and tab.is_checked("Shop closed")
    tab.set_network(:ok)
    tab.click(send_button)
    wait(5s)
    expect crew.job(1010).failures.size == 1
  })
}

test "a report that never arrived keeps its tick and its note, and can be sent later" {
  play(() => {
    crew = hire_crew()
    phone = phone_with_report(crew)
    phone.set_network(:offline)
    phone.click(send_button)
    wait(each(1m, 10m, 3h))
    expect crew.job(1001).failures.is_empty()
    phone.set_network(:ok)
    wait(2m)

    expect phone.is_checked("Shop closed") and phone.value(note_field) == "Locked at 10."
    phone.click(send_button)
    expect crew.job(1001).failures.map(it => it.remark) == ["Locked at 10."]
    expect not has_form(phone)
  })
}

// ## Whatever happens to the signal

// How the job left its rider, if their own report didn't end the ride.
type Detour = recall | handover | other_phone

// What the rider does as the signal returns.
type Return = presses_at_once | waits | reloads

// Gives the job a new ride with Musa.
fn bring_back_to_musa(crew: Crew, detour: Detour) {
  if crew.job(1001).failures.size > 0 { return fix_and_resend(crew) }
  match detour {
    :recall => {
      crew.recall(1001)
      crew.send(1001, crew.musa)
    }
    :handover => {
      crew.hand_over(1001, crew.emeka)
      crew.hand_over(1001, crew.musa)
    }
    :other_phone => {
      crew.report_failure(1001, crew.musa, [:shop_closed])
      fix_and_resend(crew)
    }
  }
}

// The page stops some presses just once, so this goes on for as long as there's a form.
fn regain_signal_and_insist(tab: BrowserTab, button: Str, manner: Return) {
  tab.set_network(:ok)
  if manner is :waits { wait(2m) }
  if manner is :reloads { tab.reload() }
  for _ in 0..3 {
    if not has_form(tab) { break }
    tab.click(button)
    wait(1m)
  }
}

test "a report never ends a later ride than the one that it was written for" {
  set_time_limit(5m)
  play(() => {
    crew = hire_crew()
    phone = phone_with_report(crew)
    press = each(Press.all)
    press_and_lose_signal(phone, send_button, press)
    bring_back_to_musa(crew, if press is :reply_lost { :recall } else { each(Detour.all) })
    resent = crew.job(1001)
    wait(each(8s, 10m))
    regain_signal_and_insist(phone, send_button, each(Return.all))
    expect crew.job(1001) == resent
    expect_empty_form(phone)
  })
}

test "a delivery never ends a later ride than the one that it was opened for" {
  set_time_limit(5m)
  play(() => {
    crew = hire_crew()
    crew.send(crew.book("Ngozi"), crew.musa)
    phone = crew.musa.client.open_tab("/trips", browser: "phone")
    phone.click("Delivered job 1001")
    press_and_lose_signal(phone, "Yes, delivered", each(Press.not_made, :request_lost))
    bring_back_to_musa(crew, each(Detour.all))
    wait(10m)
    regain_signal_and_insist(phone, "Yes, delivered", each(Return.all))
    expect crew.job(1001).standing.stage == :on_the_road
  })
}

test "a decision to try again is never taken for a later trip's" {
  set_time_limit(5m)
  play(() => {
    crew = hire_crew()
    crew.waste_trip(crew.book("Ngozi"), [:shop_closed])
    crew.fix(1001, :shop_closed, crew.amaka)
    crew.waste_trip(1001, [:shop_closed])
    desk = crew.dayo.client.open_tab(each("/board", "/jobs/1001"))
    desk.click("Try job 1001 again")
    desk.type(decision_field, "Go later.")
    press_and_lose_signal(desk, "Save decision", each(Press.not_made, :request_lost, :reply_lost))
    if crew.job(1001).standing.stage is :needs_decision { crew.try_again(1001) }
    crew.fix(1001, :shop_closed, crew.amaka)
    crew.waste_trip(1001, [:shop_closed])
    wait(10m)
    regain_signal_and_insist(desk, "Save decision", each(Return.all))
    expect crew.job(1001).standing.stage == :needs_decision
    desk.click("Try job 1001 again")
    expect desk.value(decision_field) == ""
  })
}

test "a report's form closes once it's known to be saved, even if the list of jobs doesn't load" {
  play(() => {
    crew = hire_crew()
    phone = phone_with_report(crew)
    press_and_lose_signal(phone, send_button, :reply_lost)
    wait(each(8s, 1m, 10m, 3h))
    phone.set_network(:lost_request(1_000), only: "my_day", optional: true)
    wait(2m)
    expect not has_form(phone)
  })
}
