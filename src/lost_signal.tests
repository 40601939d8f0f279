// A form that's open while its device has no signal, and its job moves on.
import test_tabs { BrowserTab, css }
import server/scenarios { wait }
import ./crew { Crew, hire_crew }
import ./main { play }

with scenarios, test_tabs

const send_button = "Send to the office"
const note_field = "What did you see?"

// Sends job 1001 with Musa, and returns his phone with a report that's ready to send.
fn phone_with_report(crew: Crew) -> BrowserTab {
  crew.send(crew.book("Ngozi"), crew.musa)
  phone = crew.musa.client.open_tab("/trips", browser: "phone")
  phone.click("Couldn't deliver job 1001")
  phone.click("Shop closed")
  phone.type(note_field, "Locked at 10.")
  phone
}

fn press_and_lose_reply(tab: BrowserTab, button: Str) {
  tab.set_network(:lost_reply(1))
  tab.click(button)
  tab.set_network(:offline)
}

fn fix_and_resend(crew: Crew) {
  crew.fix(1001, :shop_closed, crew.amaka, "Use the back door.")
  crew.send(1001, crew.musa)
}

fn has_form(tab: BrowserTab) -> Bool { tab.count(css("dialog")) > 0 }

fn expect_second_trip_under_way(crew: Crew) {
  job = crew.job(1001)
  expect job.standing.stage == :on_the_road and job.failures.size == 1
  expect job.failures[0].causes[0].verdict is not :failed
}

fn expect_empty_form(phone: BrowserTab) {
  phone.click("Couldn't deliver job 1001")
  expect not phone.is_checked("Shop closed") and phone.value(note_field) == ""
}

test "a saved report's form closes when the signal returns, and the next trip's starts empty" {
  play(() => {
    crew = hire_crew()
    phone = phone_with_report(crew)
    press_and_lose_reply(phone, send_button)
    fix_and_resend(crew)
    wait(each(8s, 10m, 3h))
    phone.set_network(:ok)
    wait(2m)

    expect not has_form(phone)
    expect phone.is_visible("This is trip 2. Here's what has been fixed.")
    expect phone.texts(css("article blockquote")) == ["Use the back door."]
    expect_second_trip_under_way(crew)

    expect_empty_form(phone)
    phone.click("Customer not there")
    phone.click(send_button)
    trips = crew.job(1001).failures.map(it => (it.causes.map(c => c.standing.reason), it.remark))
    expect trips == [([:shop_closed], "Locked at 10."), ([:customer_away], "")]
  })
}

test "sending a saved report again, with no signal or as it returns, saves nothing more" {
  play(() => {
    crew = hire_crew()
    phone = phone_with_report(crew)
    press_and_lose_reply(phone, send_button)
    fix_and_resend(crew)
    wait(each(8s, 10m, 3h))
    phone.click(send_button)
    phone.set_network(:ok)
    wait(each(0s, 2m))
    if has_form(phone) { phone.click(send_button) }
    wait(2m)
    expect_second_trip_under_way(crew)
  })
}

test "a report that never arrived keeps its tick and its note, and can be sent later" {
  play(() => {
    crew = hire_crew()
    phone = phone_with_report(crew)
    phone.set_network(:offline)
    phone.click(send_button)
    wait(each(1m, 10m, 3h))
    expect crew.job(1001).failures.is_empty()
    phone.set_network(:ok)
    wait(2m)

    expect phone.is_checked("Shop closed") and phone.value(note_field) == "Locked at 10."
    phone.click(send_button)
    expect crew.job(1001).failures.map(it => it.remark) == ["Locked at 10."]
    expect not has_form(phone)
  })
}
