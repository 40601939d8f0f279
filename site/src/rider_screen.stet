// A rider's screen, which is made for a phone: the jobs that they have, and today's trips.
import icons { Icon }
import ../../src/access { OwnTrip }
import ../../src/riding { CarriedJob }
import ./labels { AgreedLine, PhoneLink, Quote, ReasonLabel, time_of_day }
import ./rider_reports { ReportButtons }
import ./shell { Shell }

view RiderScreen() at "/trips" in Shell {
  live day = await Server.riding.my_day()
  live delivered_count = @day.today.count(trip => trip.outcome is :delivered)

  <title>"My trips"</title>
  <main class="flow narrow">
    <hgroup>
      <h1>"My trips"</h1>
      <p>"{@day.jobs.size} to deliver, {@delivered_count} delivered today"</p>
    </hgroup>
    if @day.jobs.is_empty() {
      <p class="empty">
        <Icon name={icons.motorbike}/>"You have no jobs now. New ones will appear here."
      </p>
    }
    for job in @day.jobs { <CarriedCard job={job}/> }
    if not @day.today.is_empty() {
      <section>
        <h2>"Earlier today"</h2>
        <ul class="list">
          for trip in @day.today key (trip.number, trip.trip) { <TripRow trip={trip}/> }
        </ul>
      </section>
    }
  </main>
}

view CarriedCard(job: CarriedJob) {
  live delivery = job.delivery
  live place = "{@delivery.address}, {@delivery.area}, Lagos"

  <article class="card carried">
    <hgroup>
      <h2>{@delivery.customer}</h2>
      <p>"Job {job.number} · {@delivery.parcel}"</p>
    </hgroup>
    <div>
      <p class="address">"{@delivery.address}, {@delivery.area}"</p>
      <AgreedLine agreed={job.agreed}/>
      if not @delivery.directions.is_blank() { <p class="directions">{@delivery.directions}</p> }
    </div>
    <div class="row">
      <PhoneLink class="button" phone={@delivery.phone}/>
      <a
        class="button"
        target="_blank"
        rel="noreferrer"
        href="https://www.google.com/maps/search/?api=1&query={@place}"
      >
        <Icon name={icons.map_pin}/>"Map"
      </a>
    </div>
    if not job.briefings.is_empty() { <WhatChanged job={job}/> }
    <ReportButtons trip_id={job.trip_id} customer={@delivery.customer}/>
  </article>
}

view WhatChanged(job: CarriedJob) {
  <div class="what-changed">
    <h3>"This is trip {job.trip_id.trip}. Here's what has been fixed."</h3>
    for briefing in job.briefings key briefing.reason {
      <ReasonLabel reason={briefing.reason}/>
      <Quote class="fixed" caption="{briefing.fix.author}'s fix" text={briefing.fix.text}/>
    }
    if job.instruction is some(instruction) {
      <Quote
        class="decided"
        caption="From {instruction.author} at dispatch"
        text={instruction.text}
      />
    }
  </div>
}

view TripRow(trip: OwnTrip) {
  <li>
    <div>
      "Job {trip.number}"
      <small>
        {time_of_day(trip.ended_at)}
        if trip.outcome is :failed(reasons) { " · {reasons.map(it => Text(it.label)).join(", ")}" }
      </small>
    </div>
    if trip.outcome is :delivered {
      <span class="badge success">"Delivered"</span>
    } else {
      <span class="badge danger">"Not delivered"</span>
    }
  </li>
}
