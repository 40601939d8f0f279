// Where a dispatcher books a job.
import editing { Draft }
import widgets/toasts
import ../../share/delivery { Delivery }
import ../../src/dispatch
import ./delivery_fields { DeliveryFields }
import ./shell { Shell }

view BookingScreen() at "/" in Shell {
  var draft = Draft<Delivery>.blank()

  <main class="flow narrow">
    <h1>"Book a job"</h1>
    <form
      edits={edit @draft}
      key={1}
      on.submit={
        number = await Server.dispatch.book(form)
        form.reset()
        toasts.show("Job {number} is booked.", kind: :success)
      }
    >
      <DeliveryFields draft={edit @draft}/>
      <footer><button class="primary">"Book job"</button></footer>
    </form>
  </main>
}
