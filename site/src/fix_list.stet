// A list of fixes that have been made, each with its verdict.
import ../../src/past_fixes { ShownFix }
import ./labels { ReasonLabel, VerdictBadge, day_and_time }

pub view FixList(fixes: List<ShownFix>) {
  <ul class="fix-list">
    for made in fixes key (made.number, made.trip, made.reason) {
      <li>
        <div class="row">
          <ReasonLabel reason={made.reason}/><VerdictBadge verdict={made.verdict}/>
        </div>
        <p>{made.fix.text}</p>
        <small class="muted">
          <a href="/jobs/{made.number}">"Job {made.number}"</a>
          " · {made.fix.author} · {day_and_time(made.fix.at)}"
        </small>
      </li>
    }
  </ul>
}
