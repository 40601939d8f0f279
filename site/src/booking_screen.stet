// Where a dispatcher books a job.
import editing { Draft }
import router
import widgets/toasts
import ../../share/delivery { Delivery }
import ../../src/dispatch
import ./delivery_fields { DeliveryFields }
import ./shell { Shell }

view BookingScreen() at "/book" in Shell {
  var draft = Draft<Delivery>.blank()

  <title>"Book a job"</title>
  <main class="flow narrow">
    <h1>"Book a job"</h1>
    <form
      edits={edit @draft}
      key={1}
      on.submit={
        number = await Server.dispatch.book(form)
        form.reset()
        toasts.show("Job {number} is booked.", kind: :success)
      }
    >
      <DeliveryFields draft={edit @draft}/>
      <footer>
        <button type="button" on.click={router.push("/board")}>"Back to the board"</button>
        <button class="primary">"Book job"</button>
      </footer>
    </form>
  </main>
}
