// Where the riders' trips are being wasted, and which fixes aren't working.
import locale
import extra/data_table
import ../../share/period { Period }
import ../../src/waste { CauseCount, Report, TimingCount }
import ./day_chart { DayChart }
import ./fix_list { FixList }
import ./labels { ReasonLabel }
import ./shell { Shell }

view WasteScreen(edit period: Period = :week) at "/waste" in Shell {
  live report = await Server.waste.report(@period)
  live failed_count = @report.causes.sum(cause => cause.fixes_failed)

  <title>"Wasted trips"</title>
  <main class="flow">
    <header>
      <h1>"Wasted trips"</h1>
      <div class="segmented" role="group" aria-label="Period">
        for choice in Period.all key choice {
          <button aria-pressed={choice == @period} on.click={@period = choice}>
            {choice.label}
          </button>
        }
      </div>
    </header>
    <Totals report={@report}/>
    <div class="with-aside">
      <div class="charts">
        <section>
          <h2>"By cause"</h2>
          <CauseTable causes={@report.causes}/>
          <small class="muted">"A trip that failed for two reasons is counted under both."</small>
        </section>
        <section>
          <h2>"Did we keep the agreed time?"</h2>
          <TimingTable timings={@report.timings}/>
        </section>
        if @report.days.size > 1 {
          <section><h2>"By day"</h2><DayChart days={@report.days}/></section>
        }
      </div>
      <section>
        <h2>"Fixes that didn't work"</h2>
        <p class="muted">
          if @failed_count == 0 {
            "No reason came back after it was fixed."
          } else if @failed_count > @report.failed_fixes.size {
            "These are the latest {@report.failed_fixes.size} of {@failed_count}."
          } else {
            "The same reason came back on a later trip."
          }
        </p>
        <FixList fixes={@report.failed_fixes}/>
      </section>
    </div>
  </main>
}

view Totals(report: Report) {
  live wasted = report.days.sum(day => day.wasted)
  live delivered = report.days.sum(day => day.delivered)
  live failed = report.causes.sum(cause => cause.fixes_failed)
  live worked = report.causes.sum(cause => cause.fixes_worked)

  <dl class="stats">
    <div>
      <dt>"Trips wasted"</dt>
      <dd>{locale.number(@wasted)}</dd>
      <dd>{share_of(@wasted, @wasted + @delivered, "trip", "trips")}</dd>
    </div>
    <div>
      <dt>"Delivered"</dt>
      <dd>{locale.number(@delivered)}</dd>
      <dd>{share_of(@delivered, @wasted + @delivered, "trip", "trips")}</dd>
    </div>
    <div>
      <dt>"Fixes that didn't work"</dt>
      <dd>{locale.number(@failed)}</dd>
      <dd>{share_of(@failed, @failed + @worked, "tested fix", "tested fixes")}</dd>
    </div>
    <div>
      <dt>"Typical time to fix"</dt>
      <dd>
        if report.median_fix_time is some(time) { {to_the_minute(time)} } else { "–" }
      </dd>
      <dd>"From the rider's report"</dd>
    </div>
  </dl>
}

fn share_of(part: Int, whole: Int, one: Str, many: Str) -> Text {
  if whole == 0 { return "No {many}" }
  "{locale.percent(F64(part) / F64(whole))} of {whole.with_noun(one, many)}"
}

fn to_the_minute(time: Duration) -> Text { locale.duration(1m * max(1, time.ms() / 1m.ms())) }

view CauseTable(causes: List<CauseCount>) {
  live most = causes.map(cause => cause.wasted).max() else 0
  live columns = [
    data_table.column("reason", "Cause", sortable: false),
    data_table.column("wasted", "Wasted trips", cell_class: "bar-cell"),
    data_table.column("fixes_worked", "Fixes that worked"),
    data_table.column("fixes_failed", "Fixes that didn't"),
  ]
  live table =
    data_table.table(causes, cause => Text(cause.reason.name), @columns, default_sort: "-wasted")

  <data_table.Table table={@table} label="Wasted trips by cause" empty="No trip was wasted.">
    view cell(cause, field) {
      match field {
        "reason" => <ReasonLabel reason={cause.reason}/>
        "wasted" => <span class="bar-and-count">
          <span class="track">
            <span class="bar" style.width="{100 * cause.wasted / max(1, @most)}%"></span>
          </span>
          <b>{locale.number(cause.wasted)}</b>
        </span>
        else => "{@table.cell_text(cause, field)}"
      }
    }
  </data_table.Table>
}

view TimingTable(timings: List<TimingCount>) {
  live columns = [
    data_table.column("timing", "Trip ended", sortable: false),
    data_table.column("delivered", "Delivered", sortable: false),
    data_table.column("wasted", "Wasted", sortable: false),
  ]
  live table = data_table.table(timings, it => Text(it.timing.name), @columns)

  if timings.all(it => it.delivered + it.wasted == 0) {
    <p class="muted">"No trip had an agreed time."</p>
  } else {
    <data_table.Table table={@table} label="Trips by agreed time">
      view cell(count, field) {
        match field {
          "timing" => "{count.timing.label}"
          else => "{@table.cell_text(count, field)}"
        }
      }
    </data_table.Table>
    <small class="muted">"Trips with no agreed time aren't counted here."</small>
  }
}
