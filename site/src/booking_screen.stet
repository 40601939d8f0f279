// Where a dispatcher books a job.
import editing { Draft }
import router
import widgets/toasts
import ../../share/delivery { TypedDelivery }
import ../../src/account
import ../../src/dispatch
import ./delivery_fields { DeliveryFields }
import ./shell { Shell }
import ./time_fields { TimeFields, TypedTime }

view BookingScreen() at "/book" in Shell {
  live me = await Server.account.me()

  <title>"Book a job"</title>
  <main class="flow narrow">
    <h1>"Book a job"</h1>
    if @me.may_dispatch { <BookingForm/> } else { <p>"Only a dispatcher can book a job."</p> }
  </main>
}

// It stays open after a booking, since jobs tend to come in batches.
view BookingForm() {
  var draft = Draft<TypedDelivery>.blank()

  fn book(delivery: TypedDelivery, typed: TypedTime) -> Int {
    await Server.dispatch.book(delivery, agreed: typed.agreed())
  }

  <form
    edits={edit @draft}
    key={1}
    on.submit={
      number = await book(form)
      form.reset()
      toasts.show("Job {number} is booked.", kind: :success)
    }
  >
    <DeliveryFields draft={edit @draft}/>
    <TimeFields/>
    <footer>
      <button type="button" on.click={router.push("/board")}>"Back to the board"</button>
      <button class="primary">"Book job"</button>
    </footer>
  </form>
}
