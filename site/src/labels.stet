// The small pieces that name a reason, a stage, a verdict or a time in the same way on every
// screen.
import icons { Icon }
import locale
import widgets/relative_time { RelativeTime }
import ../../share/agreed_time { AgreedTime }
import ../../share/lagos
import ../../share/reason { Reason }
import ../../share/stage { Stage }
import ../../share/timing { Timing }
import ../../share/verdict { Verdict }
import ../../src/job_view { SignedEntry }
import ./dialing

pub view ReasonIcon(reason: Reason) {
  match reason {
    :unclear_directions => <Icon name={icons.signpost}/>
    :shop_closed => <Icon name={icons.store}/>
    :damaged_packing => <Icon name={icons.package_x}/>
    :customer_away => <Icon name={icons.user_x}/>
    :phone_unreachable => <Icon name={icons.phone_off}/>
    :payment_not_ready => <Icon name={icons.banknote}/>
    :stopped_at_gate => <Icon name={icons.fence}/>
    :wrong_item => <Icon name={icons.package_search}/>
    :road_blocked => <Icon name={icons.construction}/>
    :something_else => <Icon name={icons.message_circle}/>
  }
}

pub view ReasonLabel(reason: Reason) {
  <span class="reason"><ReasonIcon reason={reason}/>{reason.label}</span>
}

pub view StageBadge(stage: Stage) {
  <span
    class="badge"
    class.danger={stage is :needs_decision | :needs_owner | :time_missed}
    class.warning={stage is :being_fixed}
    class.success={stage is :ready | :delivered}
    class.busy={stage is :on_the_road}
  >
    {stage.label}
  </span>
}

pub view VerdictBadge(verdict: Verdict) {
  <span class="badge" class.success={verdict is :worked} class.danger={verdict is :failed}>
    {verdict.label}
  </span>
}

pub view TimingBadge(timing: Timing) {
  <span
    class="badge"
    class.warning={timing is :early}
    class.success={timing is :on_time}
    class.danger={timing is :late}
  >
    {timing.label}
  </span>
}

pub view Ago(at: Moment) { <RelativeTime at={at} is_past={true}/> }

pub fn time_of_day(at: Moment) -> Text { locale.moment_time(at, zone: lagos.zone) }

pub fn day_and_time(at: Moment) -> Text {
  "{locale.moment_date(at, :month_and_day, zone: lagos.zone)}, {time_of_day(at)}"
}

pub view AgreedLine(agreed: AgreedTime, is_late: Bool = false) {
  if agreed.is_set() {
    <p class="agreed">
      <Icon name={icons.clock}/>
      <span>
        <small class="muted">"Agreed: "</small>
        {agreed.in_words()}
        if is_late { " " <TimingBadge timing={:late}/> }
      </span>
    </p>
  }
}

// Someone's words, under a caption that says whose they are.
pub view Quote(caption: Str, text: Str, ...figure) {
  <figure class="quote" ...>
    <figcaption>{caption}</figcaption>
    <blockquote>{text}</blockquote>
  </figure>
}

pub view FailedFixQuote(fix: SignedEntry) {
  <Quote class="failed" caption="{fix.author}'s fix didn't work" text={fix.text}/>
}

pub view PhoneLink(phone: Str, ...a) {
  <a href={dialing.link_to(phone)} ...><Icon name={icons.phone}/>{phone}</a>
}
