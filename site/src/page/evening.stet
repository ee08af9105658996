// The card that sums up a day. It stays until it's closed, or the next day is under way.
import extra/data_table { column }
import ../report { Report }
import ./parts { Card }
import ./session

var latest: Report? = none

live is_over = session.world.is_over()
live is_under_way = session.reading.everyone.on_mountain() > 5000

task sum_up {
  restart on @is_over, @is_under_way

  if @is_over { @latest = Report.of(session.world) } else if @is_under_way { @latest = none }
}

pub view EveningCard() {
  if @latest is some(summary) { <Summary summary={summary}/> }
}

view Summary(summary: Report) {
  live columns = [
    column("ability", "Ability", sortable: false),
    column("home", "Home", sortable: false, numeric: true),
    column("late", "Late", sortable: false, numeric: true),
    column("rescued", "Rescued", sortable: false, numeric: true),
    column("last_back", "Last back", sortable: false, numeric: true),
  ]
  live results = data_table.table(summary.rows, row => row.ability, @columns)

  <Card title="Day {summary.day_number}: {summary.verdict}" on.close={@latest = none}>
    <data_table.Table table={@results} label="How each ability got home" cards={false}/>
    for remark in summary.remarks { <p>{remark}</p> }
  </Card>
}
