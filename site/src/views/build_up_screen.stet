// Her limits and her free time, and every week of the plan against those limits.
import fields
import icons { Icon }
import extra/data_table { Query, column }
import ../rules/days { Week, monday_of }
import ../rules/load { Load, ceiling, weekly_loads }
import ../state/cursor
import ../state/dialogs
import ../state/melody { Note }
import ../state/screens
import ../state/store
import ../words/describe
import ../words/say
import ./free_time_card { FreeTimeCard }

data WeekLine { week: Week, total: Int, allowed: Int?, growth: Text, longest: Int, warnings: Text }
WeekLine is fields.Fields

live lines = weekly_loads(store.current).map(it => line_for(it))
live full_scale = @lines.map(it => max(it.total, it.allowed else 0)).max() else 1

fn line_for(found: Load) -> WeekLine {
  limits = store.current.limits
  var warnings = List<Text>()
  if found.is_too_big(limits) { warnings.push("The week is over your limit.") }
  if found.has_too_long_a_run(limits) { warnings.push("The longest run is over your limit.") }

  WeekLine {
    week: found.week,
    total: found.volume.total,
    allowed: found.base.map(base => ceiling(base, limits).total),
    growth: say.capitalized(describe.growth(found)),
    longest: found.volume.longest,
    warnings: warnings.join(" "),
  }
}

fn play_weeks() {
  melody.play(@lines.map(it => Note { value: it.total, is_warning: not it.warnings.is_empty() }))
}

fn open_week(week: Week) {
  cursor.select_day(monday_of(week))
  screens.show(:calendar)
  cursor.focus()
}

pub view BuildUpScreen() {
  <div class="stack">
    <header class="screen-header">
      <hgroup>
        <h2>"Your build-up"</h2>
        <p id="tune-hint">
          "As a tune, a bigger week is a higher note, and one that's over a limit buzzes."
        </p>
      </hgroup>
      <div class="row">
        <button aria-describedby="tune-hint" disabled={@lines.is_empty()} on.click={play_weeks()}>
          <Icon name={icons.music}/>"Play as a tune"
        </button>
        <button class="primary" on.click={dialogs.open(:limits_form)}>"Change your limits"</button>
      </div>
    </header>
    <LimitsSummary/>
    <FreeTimeCard/>
    <WeeksTable/>
  </div>
}

view LimitsSummary() {
  limits = store.current.limits

  <dl class="stats card">
    <div><dt>"Weekly increase"</dt><dd>"{limits.weekly_growth}%"</dd></div>
    <div><dt>"Long run increase"</dt><dd>{say.distance(limits.long_run_growth)}</dd></div>
    <div>
      <dt>"Looking back"</dt><dd>{limits.look_back.with_noun("week", "weeks")}</dd>
    </div>
    <div>
      <dt>"Recovery gap"</dt><dd>{limits.recovery_days.with_noun("day", "days")}</dd>
    </div>
  </dl>
}

view WeeksTable() {
  live columns = [
    column("week", "Week", sortable: false, has_data: false),
    column("total", "Distance", sortable: false, has_data: false),
    column("allowed", "Your limit", sortable: false),
    column("growth", "Change", sortable: false, cell_class: "wrap"),
    column("longest", "Longest run", sortable: false),
    column("warnings", "Verdict", sortable: false, cell_class: "wrap"),
  ]

  // One page holds every week. An unpaged table would hide the rows that are out of view from a
  // screen reader.
  live table = data_table.table(@lines, line => "{line.week}", @columns, Query {
    page_size: max(@lines.size, 1),
  })

  <div class="card">
    <data_table.Table
      table={@table}
      label="Weeks"
      empty="Add sessions in the calendar, and each week is listed here."
    >
      view cell(line, field) { <WeekCell line={line} field={field}/> }
    </data_table.Table>
  </div>
}

view WeekCell(line: WeekLine, field: Str) {
  match field {
    "week" => <button class="link" on.click={open_week(line.week)}>
      {say.capitalized(say.week(line.week))}
    </button>
    "total" => <DistanceBar line={line}/>
    "allowed" => "{line.allowed.map(say.distance) else "None"}"
    "growth" => "{line.growth}"
    "longest" => "{say.distance(line.longest)}"
    else => if line.warnings.is_empty() {
      <span class="all-clear"><Icon name={icons.check}/>"Within your limits."</span>
    } else {
      <span class="problem"><Icon name={icons.triangle_alert}/>{line.warnings}</span>
    }
  }
}

// The upright mark is her limit, which the next column gives as text.
view DistanceBar(line: WeekLine) {
  <span class="distance">
    <strong>{say.distance(line.total)}</strong>
    <span class="track" aria-hidden="true">
      <span
        class="bar"
        class.over={line.total > (line.allowed else line.total)}
        style.width="{percent_of_scale(line.total)}%"
      ></span>
      if line.allowed is some(allowed) {
        <span class="mark" style.left="{percent_of_scale(allowed)}%"></span>
      }
    </span>
  </span>
}

fn percent_of_scale(tenths: Int) -> F64 { F64(tenths) * 100.0 / F64(@full_scale) }
