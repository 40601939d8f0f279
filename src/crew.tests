// The people in most scenes, and the steps that take a job through its life by calling the server.
import calls { Seen }
import server/scenarios { TestClient }
import ../share/delivery { Customer, Delivery }
import ../share/note { Remark }
import ../share/reason { Reason }
import ./dispatch
import ./job_view { ShownJob, Standing }
import ./jobs
import ./people { invited }
import ./riding { TripId }
import ./roles { Role }

pub data Worker { client: TestClient, id: Text }

// Dayo dispatches, Amaka and Bisi are in the office, and Musa and Emeka ride.
pub data Crew { dayo: Worker, amaka: Worker, bisi: Worker, musa: Worker, emeka: Worker }

pub fn hired(name: Str, role: Role) -> Worker {
  (client, id) = invited(name, role)
  Worker { client, id }
}

pub fn hire_crew() -> Crew {
  Crew {
    dayo: hired("Dayo", :dispatcher),
    amaka: hired("Amaka", :office),
    bisi: hired("Bisi", :office),
    musa: hired("Musa", :rider),
    emeka: hired("Emeka", :rider),
  }
}

pub fn parcel_for(customer: Customer) -> Delivery {
  Delivery {
    customer,
    phone: "0803 555 0142",
    address: "14 Herbert Macaulay Way",
    area: "Yaba",
    parcel: "Two cartons of soap",
  }
}

pub fn Crew.job(self, number: Int) -> ShownJob { @dayo.client.send(Server.jobs.one(number)) }

pub fn Crew.seen(self, number: Int) -> Seen<Standing> { Seen.of(@job(number).standing) }

pub fn Crew.trip(self, number: Int) -> Seen<TripId> {
  Seen.of(TripId { number, trip: @job(number).standing.trip })
}

pub fn Crew.book(self, customer: Customer) -> Int {
  @dayo.client.send(Server.dispatch.book(parcel_for(customer)))
}

pub fn Crew.send(self, number: Int, rider: Worker) {
  @dayo.client.send(Server.dispatch.send(@seen(number), rider.id))
}

// Sends the job with Musa, who delivers it.
pub fn Crew.deliver(self, number: Int) {
  @send(number, @musa)
  @musa.client.send(Server.riding.deliver(@trip(number), ""))
}

// Sends the job with Musa, who comes back with it.
pub fn Crew.waste_trip(self, number: Int, reasons: List<Reason>, remark: Remark = "") {
  @send(number, @musa)
  @musa.client.send(Server.riding.report_failure(@trip(number), reasons, remark))
}
