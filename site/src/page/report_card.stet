// The card with a day's report: a table of the guests, and one of the lifts.
import extra/data_table { Query, column }
import ../report { GuestRow, LiftRow, Report }
import ../rules/clock
import ../stat { Stat }
import ./focus
import ./parts { Card, Figure }
import ./session

// It's worked out only while it's open, and as often as the clock is read.
pub view TodaysReport() {
  var report = session.world.report()
  var title = todays_title()

  task keep_up {
    restart on session.reading.time, session.world.day_number, session.world.revision

    (@report, @title) = (session.world.report(), todays_title())
  }

  <ReportCard title={@title} report={@report}/>
}

fn todays_title() -> Text {
  "Report for day {session.world.day_number}{if session.world.is_over() { "" } else { " so far" }}"
}

pub view ReportCard(title: Str, report: Report) {
  live guests = report.abilities + [report.everyone]

  <Card title={title} is_report={true} on.close={focus.pick(none)}>
    <div class="pages" tabindex="0" role="group" aria-label="Figures">
      <h3>"Guests"</h3>
      <small>
        "Of the {report.everyone.arrived.with_commas()} who have arrived. Vertical and minutes are averages."
        if report.is_compared { " Changes are from the day before." }
      </small>
      <GuestTable rows={@guests}/>
      <h3>"Lifts"</h3>
      if report.lifts.is_empty() {
        <small>"There are no lifts."</small>
      } else {
        <small>
          "The most time in line comes first. Waits are in minutes. Choose a lift for its card."
        </small>
        <LiftTable rows={report.lifts}/>
      }
    </div>
  </Card>
}

fn figure_column(field: Str, label: Str) -> data_table.Column {
  column(field, label, sortable: false, numeric: true, has_data: false)
}

view GuestTable(rows: List<GuestRow>) {
  live columns = [
    column("who", "Ability", sortable: false),
    figure_column("no_run", "Skied no run"),
    figure_column("vertical", "Vertical (m)"),
    figure_column("skiing", "Skiing"),
    figure_column("riding", "On lifts"),
    figure_column("in_line", "In line"),
    figure_column("resting", "Resting"),
    figure_column("stranded", "Stranded"),
  ]
  live table = data_table.table(rows, row => row.who, @columns)

  <data_table.Table table={@table} label="How the guests spent the day" class="guests">
    view cell(row, field) {
      match field {
        "no_run" => <Figure stat={row.no_run}/>
        "vertical" => <Figure stat={row.vertical}/>
        "skiing" => <Figure stat={row.skiing}/>
        "riding" => <Figure stat={row.riding}/>
        "in_line" => <Figure stat={row.in_line}/>
        "resting" => <Figure stat={row.resting}/>
        "stranded" => <Figure stat={row.stranded}/>
        else => "{row.who}"
      }
    }
  </data_table.Table>
}

view LiftTable(rows: List<LiftRow>) {
  live columns = [
    column("name", "Lift", sortable: false),
    figure_column("rides", "Rides"),
    figure_column("hours", "Hours in line"),
    figure_column("average_wait", "Average wait"),
    figure_column("longest_wait", "Longest wait"),
    figure_column("last_boarding", "Last guest"),
  ]
  live one_page = Query { page_size: rows.size }
  live table = data_table.table(rows, id_of, @columns, @one_page)

  <data_table.Table table={@table} label="The lines at each lift" class="lifts">
    view cell(row, field) {
      match field {
        "rides" => <Figure stat={row.rides}/>
        "hours" => <Figure stat={row.hours}/>
        "average_wait" => <Figure stat={row.average_wait}/>
        "longest_wait" => <Figure stat={row.longest_wait}/>
        "last_boarding" => "{row.last_boarding.map(time => clock.text(time)) else stat.dash}"
        else => <LiftName row={row}/>
      }
    }
  </data_table.Table>
}

// A name won't do, since a new lift can be given that of one that was removed.
fn id_of(row: LiftRow) -> Text { row.stations.map(spot => "{spot.x},{spot.y}").join(" ") }

// The marks are the report's, but whether there's a card to open goes by the resort as it is now.
view LiftName(row: LiftRow) {
  live is_standing =
    session.world.plan.pieces.any(it => it.lift is not none and it.path == row.stations)

  if @is_standing {
    <button class="link row-link" on.click={focus.open_card(:piece(row.stations))}>
      {row.name}
    </button>
  } else {
    {row.name}
  }
  if row.is_new { " " <small class="mark">"new"</small> }
  if row.is_removed { " " <small class="mark">"removed"</small> }
}
