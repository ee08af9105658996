// The card that sums up a day. It takes the place of any that's open, and stays until it's closed
// or the next evening's replaces it.
import icons { Icon }
import extra/data_table { column }
import ../summary { Summary }
import ./focus
import ./parts { Card, Figure }
import ./report_card { ReportCard }
import ./session

var latest: Summary? = none

live is_over = session.world.is_over()

task sum_up {
  run while @is_over

  // Play to evening can go from one evening straight to the next.
  restart on session.world.day_number

  @latest = Summary.of(session.world)
  focus.pick(none)
}

pub fn close() { @latest = none }

pub view EveningCard() {
  summary = @latest else return

  if focus.is_on_evenings_report {
    <ReportCard title="Report for day {summary.day_number}" report={summary.report}/>
  } else {
    <SummaryCard summary={summary}/>
  }
}

view SummaryCard(summary: Summary) {
  live columns = [
    column("ability", "Ability", sortable: false),
    column("home", "Home", sortable: false, numeric: true),
    column("late", "Late", sortable: false, numeric: true),
    column("rescued", "Rescued", sortable: false, numeric: true),
    column("last_back", "Last back", sortable: false, numeric: true),
  ]
  live results = data_table.table(summary.rows, row => row.ability, @columns)

  <Card title="Day {summary.day_number}: {summary.verdict}" on.close={close()}>
    everyone = summary.report.everyone
    <dl class="highlights">
      <div><dt>"Average vertical"</dt><dd><Figure stat={everyone.vertical} unit=" m"/></dd></div>
      <div>
        <dt>"Average time in line"</dt><dd><Figure stat={everyone.in_line} unit=" min"/></dd>
      </div>
    </dl>
    if everyone.no_run.shown != 0 {
      <p class="trouble">"{everyone.no_run.text()} skied no run."</p>
    }
    <data_table.Table table={@results} label="How each ability got home" cards={false}/>
    for remark in summary.remarks { <p>{remark}</p> }
    <button class="small" on.click={focus.open_card(:evenings_report)}>
      <Icon name={icons.clipboard_list}/>"Day {summary.day_number}'s report"
    </button>
  </Card>
}
