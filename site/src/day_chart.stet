// A column for each day, with its wasted trips at the foot so that they can be compared.
import locale
import widgets/tooltips
import ../../src/waste { DayCount }

// With more days than this, there's room for only the first and last dates.
const most_labeled_days = 7

const least_percent_for_number = 10.0

pub view DayChart(days: List<DayCount>) {
  live most = days.map(day => day.delivered + day.wasted).max() else 0
  live is_labeled = days.size <= most_labeled_days

  <tooltips.Tooltips/>
  <div class="legend">
    <span class="key wasted">"Wasted"</span>
    <span class="key delivered">"Delivered"</span>
    <span class="end muted">"Busiest day: {@most.with_noun("trip", "trips")}"</span>
  </div>
  <div class="days" class.labeled={@is_labeled}>
    for index, day in days {
      summary = "{short_date(day)}: {day.wasted} wasted, {day.delivered} delivered"
      // Tab stops at today alone, and the arrow keys go from day to day.
      <div
        id="day-{index}"
        class="day"
        role="img"
        aria-label={summary}
        data-tip={summary}
        tabindex={if index == days.size - 1 { 0 } else { -1 }}
        on.keydown.left.prevent={Window.focus("day-{max(index - 1, 0)}")}
        on.keydown.right.prevent={Window.focus("day-{min(index + 1, days.size - 1)}")}
      >
        <Segment class="delivered" count={day.delivered} most={@most}/>
        <Segment class="wasted" count={day.wasted} most={@most}/>
      </div>
    }
  </div>
  <div class="dates" class.labeled={@is_labeled}>
    for index, day in days if @is_labeled or index == 0 or index == days.size - 1 {
      <small class="muted">{short_date(day)}</small>
    }
  </div>
}

view Segment(count: Int, most: Int, ...div) {
  if count > 0 {
    percent = F64(100 * count) / F64(most)
    <div style.height="{percent}%" ...>
      if percent >= least_percent_for_number { <span>"{count}"</span> }
    </div>
  }
}

fn short_date(day: DayCount) -> Text { locale.date(day.date, :month_and_day) }
