// The people in most scenes, and the steps that take a job through its life by calling the server.
import calls { Edit, ExportCall, Seen }
import test_tabs { BrowserTab, css }
import server/scenarios { TestClient, anonymous, checkpoint, wait }
import ../share/agreed_time { AgreedTime }
import ../share/delivery { Address, Customer, Delivery, TypedDelivery }
import ../share/note { Explanation, Remark }
import ../share/reason { Reason }
import ./account { mailed_code, signed_in }
import ./dispatch
import ./fixes
import ./job_view { CauseStanding, ShownJob, Standing }
import ./jobs
import ./people { email_of, id_of }
import ./reset
import ./retiming { TimeChange }
import ./riding { TripId }
import ./roles { Role }

pub data Worker { client: TestClient, id: Text }

// Dayo dispatches, Amaka and Bisi are in the office, and Musa and Emeka ride.
pub data Crew { dayo: Worker, amaka: Worker, bisi: Worker, musa: Worker, emeka: Worker }

// Someone whom the admin has invited, and who has accepted and signed in. Their address begins with
// `mailbox`, or else with their name.
pub fn hired(name: Str, role: Role, mailbox: Str? = none) -> Worker {
  (admin, since, box) = (signed_in("admin"), checkpoint(), mailbox else name)
  admin.send(Server.people.invite(name, email_of(box), role))
  anonymous().send(Server.reset.set_password(mailed_code(box, since), "a-password"))
  Worker { client: signed_in(box), id: id_of(admin, box) }
}

pub fn hire_crew() -> Crew {
  Crew {
    dayo: hired("Dayo", :dispatcher),
    amaka: hired("Amaka", :office),
    bisi: hired("Bisi", :office),
    musa: hired("Musa", :rider),
    emeka: hired("Emeka", :rider),
  }
}

pub fn parcel_for(customer: Customer) -> Delivery {
  Delivery {
    customer,
    phone: "0803 555 0142",
    address: "14 Herbert Macaulay Way",
    area: "Yaba",
    parcel: "Two cartons of soap",
  }
}

pub fn correction_of(number: Int, was: Delivery, now: Delivery) -> ExportCall<TypedDelivery> {
  Server.jobs.correct(number, Edit.of(was.typed(), now.typed()))
}

pub fn Crew.job(self, number: Int) -> ShownJob { @dayo.client.send(Server.jobs.one(number)) }

pub fn Crew.seen(self, number: Int) -> Seen<Standing> { Seen.of(@job(number).standing) }

pub fn Crew.trip(self, number: Int) -> Seen<TripId> {
  Standing { trip, sent_at, .. } = @job(number).standing
  Seen.of(TripId { number, trip, sent_at })
}

pub fn Crew.book(self, customer: Customer, agreed: AgreedTime = AgreedTime {}) -> Int {
  @dayo.client.send(Server.dispatch.book(parcel_for(customer).typed(), agreed: agreed))
}

pub fn Crew.send(self, number: Int, rider: Worker) {
  @dayo.client.send(Server.dispatch.send(@seen(number), rider.id))
}

pub fn Crew.hand_over(self, number: Int, rider: Worker) {
  @dayo.client.send(Server.dispatch.hand_over(@seen(number), rider.id))
}

// These three return a call from a screen that shows the job as it is now, for a test to send
// later, twice or as someone else.
pub fn Crew.recalling(self, number: Int) -> ExportCall<()> { Server.dispatch.recall(@seen(number)) }

pub fn Crew.delivering(self, number: Int) -> ExportCall<()> {
  Server.riding.deliver(@trip(number), "")
}

pub fn Crew.failing(
  self,
  number: Int,
  reasons: List<Reason>,
  remark: Remark = "",
) -> ExportCall<()> {
  Server.riding.report_failure(@trip(number), reasons, remark)
}

pub fn Crew.recall(self, number: Int) { @dayo.client.send(@recalling(number)) }

pub fn Crew.report_delivery(self, number: Int, rider: Worker) {
  rider.client.send(@delivering(number))
}

pub fn Crew.report_failure(
  self,
  number: Int,
  rider: Worker,
  reasons: List<Reason>,
  remark: Remark = "",
) {
  rider.client.send(@failing(number, reasons, remark))
}

// Sends the job with Musa, who delivers it.
pub fn Crew.deliver(self, number: Int) {
  @send(number, @musa)
  @report_delivery(number, @musa)
}

// Sends the job with Musa, who comes back with it.
pub fn Crew.waste_trip(self, number: Int, reasons: List<Reason>, remark: Remark = "") {
  @send(number, @musa)
  @report_failure(number, @musa, reasons, remark)
}

// The cause with this reason, from the job's latest failed trip.
pub fn Crew.cause(self, number: Int, reason: Reason) -> CauseStanding {
  latest = @job(number).failures.last() else panic("it hasn't failed")
  latest.causes.first_where(it => it.standing.reason == reason)?.standing
    else panic("no such cause")
}

pub fn Crew.give(self, number: Int, reason: Reason, owner: Worker) {
  @dayo.client.send(Server.dispatch.choose_owner(Seen.of(@cause(number, reason)), owner.id))
}

pub fn Crew.clear(
  self,
  number: Int,
  reason: Reason,
  worker: Worker,
  text: Explanation = "Sorted.",
) {
  worker.client.send(Server.fixes.clear(number, @cause(number, reason).trip, reason, text))
}

pub fn Crew.fix(self, number: Int, reason: Reason, owner: Worker, text: Explanation = "Sorted.") {
  @give(number, reason, owner)
  @clear(number, reason, owner, text)
}

pub fn Crew.fix_with_time(self, number: Int, reason: Reason, owner: Worker, agreed: AgreedTime) {
  @give(number, reason, owner)
  (trip, change) = (@cause(number, reason).trip, @change_to(number, agreed))
  owner.client.send(Server.fixes.clear(number, trip, reason, "Sorted.", change: change))
}

pub fn Crew.try_again(self, number: Int, text: Explanation = "Ring first this time.") {
  @dayo.client.send(Server.dispatch.try_again(@seen(number), text))
}

pub fn Crew.correct_address(self, number: Int, worker: Worker, address: Address) {
  was = @job(number).delivery
  _ = worker.client.send(correction_of(number, was, Delivery { ..was, address }))
}

// As from a form that's opened now.
pub fn Crew.change_to(self, number: Int, agreed: AgreedTime) -> TimeChange {
  TimeChange { opened_after: @job(number).intervention_count, agreed }
}

pub fn Crew.retime(self, number: Int, worker: Worker, agreed: AgreedTime) {
  worker.client.send(Server.retiming.save(number, @change_to(number, agreed)))
}

// Lets time pass until the server's clock shows this.
pub fn wait_until(at: Moment) { wait(at - Moment.from_ms(checkpoint().at)) }

// The texts that `selector` picks out of their page.
pub fn Worker.reads(self, address: Str, selector: Str) -> List<Text> {
  tab = @client.open_tab(address)
  texts = tab.texts(css(selector))
  tab.close()
  texts
}

// The same, for a job's page as Bisi sees it from the office.
pub fn Crew.shown(self, number: Int, selector: Str) -> List<Text> {
  @bisi.reads("/jobs/{number}", selector)
}

// Their page, on a device that's eight hours ahead of Lagos.
pub fn tab_in_tokyo(worker: Worker, address: Str) -> BrowserTab {
  test_tabs.open_blank_tab(browser: worker.id).set_time_zone("Asia/Tokyo")
  worker.client.open_tab(address, browser: worker.id)
}
