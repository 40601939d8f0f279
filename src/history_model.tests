// Compares a job's screen with a diary that's written as things happen, on generated stories.
import test_tabs { css }
import server/scenarios { move_clock }
import ../share/agreed_time { AgreedTime, march }
import ../share/reason { Reason }
import ./crew { Crew, Worker, hired }
import ./dispatch
import ./main { play }

with scenarios, test_tabs

// `move` recalls the job. If the job is at base, that and `waste_trip` send it instead.
type Step =
  | move
  | hand_over
  | waste_trip
  | correct
  | save_unchanged
  | set_time(Deadline)
  | set_clock_back

// A job that has any of these is ready to send.
type Deadline = no_time | tuesday | wednesday

fn Deadline.agreed(self) -> AgreedTime {
  if self is :no_time { AgreedTime {} } else { AgreedTime { end: march(1 + Int(self), 12) } }
}

type Story = List<Step> where it.size <= 12

// `sent_after` is how many lines it had when the ride that's under way began. `rider` has the job,
// or is the next to be sent.
data Diary {
  lines: List<Text> = ["Booked"],
  trip: Int = 1,
  sent_after: Size? = none,
  rider: Text = "Musa",
  deadline: Deadline = :no_time,
}

fn Diary.worker(self, crew: Crew) -> Worker {
  if @rider == "Musa" { crew.musa } else { crew.emeka }
}

fn Diary.headings(self) -> List<Text> {
  var lines = copy @lines
  if @sent_after is some(count) { lines.insert(count, "Trip {@trip}: out with {@rider}") }
  lines
}

fn act_out(step: Step, crew: Crew, number: Int, edit diary: Diary) {
  match step {
    :move | :waste_trip if diary.sent_after is none => {
      crew.send(number, diary.worker(crew))
      diary.sent_after = diary.lines.size
    }
    :move => {
      crew.recall(number)
      diary.lines.push("Recalled from {diary.rider} by Dayo")
      diary.sent_after = none
    }
    :hand_over if diary.sent_after is none => {
      expect crew.hand_over(number, crew.emeka) fails e and e.message.contains("isn't on the road")
    }
    :hand_over => {
      first = copy diary.rider
      diary.rider = if first == "Musa" { "Emeka" } else { "Musa" }
      crew.hand_over(number, diary.worker(crew))
      diary.lines.push("Handed from {first} to {diary.rider} by Dayo")
      diary.sent_after = diary.lines.size
    }
    :waste_trip => {
      reason = Reason.all[diary.trip % 2]
      crew.report_failure(number, diary.worker(crew), [reason])
      crew.fix(number, reason, crew.dayo)
      diary.lines.push("Trip {diary.trip}: {diary.rider} couldn't deliver")
      (diary.trip, diary.sent_after) = (diary.trip + 1, none)
    }
    :correct => {
      crew.correct_address(number, crew.dayo, "{diary.lines.size} Marina")
      diary.lines.push("Corrected by Dayo")
    }
    :save_unchanged => crew.correct_address(number, crew.dayo, crew.job(number).delivery.address)
    :set_time(deadline) if diary.sent_after is not none => {
      expect crew.retime(number, crew.dayo, deadline.agreed()) fails e and e.kind is :forbidden
    }
    :set_time(deadline) => {
      crew.retime(number, crew.dayo, deadline.agreed())
      match (replace(edit diary.deadline, deadline), deadline) {
        (was, now) if was == now => {}
        (:no_time, _) => diary.lines.push("Agreed time set by Dayo")
        (_, :no_time) => diary.lines.push("Agreed time removed by Dayo")
        else => diary.lines.push("Agreed time changed by Dayo")
      }
    }
    :set_clock_back => move_clock(-5m)
  }
}

fn check_story(story: [Step], is_finished: Bool) {
  (dayo, musa) = (hired("Dayo", :dispatcher), hired("Musa", :rider))
  crew = Crew { dayo, amaka: dayo, bisi: dayo, musa, emeka: hired("Emeka", :rider) }
  (number, other) = (crew.book("Ngozi"), crew.book("Tunde"))
  crew.correct_address(other, dayo, "1 Broad Street")
  var diary = Diary {}
  for step in story { act_out(step, crew, number, edit diary) }
  if is_finished and diary.sent_after.take() is not none {
    crew.report_delivery(number, diary.worker(crew))
    diary.lines.push("Trip {diary.trip}: delivered by {diary.rider}")
  } else if is_finished {
    dayo.client.send(Server.dispatch.cancel(crew.seen(number), "Too far."))
    diary.lines.push("Canceled")
  }

  expect dayo.client.open_tab("/jobs/{number}").texts(css(".event-heading h2")) == diary.headings()
  expect crew.job(number).agreed == diary.deadline.agreed()
}

test "a job's history is in the order that it happened" (story: Story, is_finished: Bool) {
  set_time_limit(5m)
  play(() => check_story(story, is_finished))
}

test "only the corrections made on the ride that's under way stand after its start" {
  ride: List<Step> = [:correct, :set_clock_back, :move, :correct, :set_clock_back, :correct]
  play(() => check_story(ride + [each(Step.move, :waste_trip)] + ride, each(false, true)))
}

test "a trip that's under way stands after its latest handover, even if the clock is set back" {
  handover: List<Step> = [:correct, :set_clock_back, :hand_over]
  play(() => check_story([Step.move] + handover + handover + [Step.correct], each(false, true)))
}

test "a change of time stands before the ride that's under way, even if the clock is set back" {
  story: List<Step> = [
    :set_time(:tuesday),
    :move,
    each(Step.move, :waste_trip),
    :set_time(:wednesday),
    :set_clock_back,
    :move,
    :set_time(:no_time),
    :correct,
  ]

  play(() => check_story(story, each(false, true)))
}
