// The card for whatever the viewer has picked out.
import icons { Icon }
import ../map/plan { ClosingTime, Lift, Model, Piece }
import ../rules/census { Traffic }
import ../rules/clock { hour, minute }
import ../rules/grades { Ability, Grade }
import ../rules/links { village }
import ../rules/traps { is_trap, last_way_home }
import ./abilities
import ./design
import ./evening { EveningCard }
import ./focus
import ./following { GuestCard }
import ./parts { Card }
import ./report_card { TodaysReport }
import ./session
import ./tools
import ./wait_chart { WaitChart }

live timetable = session.world.day.timetable
live routes = session.world.resort.routes

pub view Inspector() {
  if focus.junction is some(id) {
    <JunctionCard id={id}/>
  } else if focus.route is some(id) {
    <PieceCard key={@routes[id].piece.name} id={id} piece={@routes[id].piece}/>
  } else if focus.guest is some(id) {
    <GuestCard id={id}/>
  } else if focus.is_on_todays_report {
    <TodaysReport/>
  } else {
    <EveningCard/>
  }
}

view JunctionCard(id: Size) {
  live way_home =
    last_way_home(@timetable, abilities.chosen, id).map(link => @routes[link].piece.name)
  live onward = @routes.filter(route => route.link.from == id and route.is_standing())

  spot = session.world.resort.junctions.get(id) else return

  <Card
    title={if id == village { "The village" } else { "Junction at {spot.height().to_fixed(0)} m" }}
    on.close={focus.pick(none)}
  >
    <small>
      if id == village { "Everyone plans to be here by" } else { "Last safe departure" }
    </small>
    <dl class="departures">
      for ability in Ability.all {
        is_flagged = is_trap(@timetable, ability, id)
        <dt class="graded {ability.hardest.name}">{ability.label}</dt>
        <dd class.trouble={is_flagged}>
          if is_flagged {
            "No way home"
          } else {
            {clock.text(@timetable.last_departure(ability, id))}
          }
        </dd>
      }
    </dl>
    if not @way_home.is_empty() {
      <p>"{abilities.chosen.label} go by {@way_home.join(" → ")}."</p>
    }
    <div class="onward" role="group" aria-label="Lifts and runs from here">
      for k, route in @onward key k {
        <button class="small" on.click={focus.open_card(:piece(route.piece.path))}>
          <Icon name={if route.piece.lift is none { icons.spline } else { icons.cable_car }}/>
          {route.piece.name}
        </button>
      }
    </div>
  </Card>
}

view PieceCard(id: Size, piece: Piece) {
  live crowd = session.reading.traffic.get(id) else Traffic {}
  live skiers = session.reading.skiers.get(id) else 0

  <Card title={piece.name} on.close={focus.pick(none)}>
    <small>{tools.describe(piece)}</small>
    if piece.lift is some(lift) {
      <p>
        "{@crowd.moving.with_commas()} riding, {@crowd.waiting.with_commas()} in line ({@crowd.minutes_to_board(session.reading.time)} min)"
      </p>
      <WaitChart lift={id}/>
      <LiftSettings
        lift={lift}
        on.change={design.replace_piece(piece, Piece { ..piece, lift: value })}
      />
    } else {
      <p>"{@skiers.with_commas()} skiing"</p>
      <GradeList
        run={piece}
        on.change={design.replace_piece(piece, Piece { ..piece, posted: value })}
      />
    }
    <button class="small" on.click={design.replace_piece(piece, none)}>
      <Icon name={icons.trash_2}/>"Remove"
    </button>
  </Card>
}

view GradeList(run: Piece, on.change: Grade?) {
  <label>
    "Grade"
    <select value={run.posted_grade()} on.change={on.change(value)}>
      <option value="">"By its slope"</option>
      for grade in Grade.all {
        is_allowed = run.can_be_posted(grade)
        <option value={grade.name} disabled={not is_allowed}>
          if is_allowed { {grade.label} } else { "{grade.label} (too steep)" }
        </option>
      }
    </select>
  </label>
}

view LiftSettings(lift: Lift, on.change: Lift) {
  // The lift only changes when the slider is let go, so that passing over an early time strands
  // nobody. If it's let go where it began there's no change, so that time is never kept here.
  var slid_to: ClosingTime? = none
  live closes: ClosingTime = @slid_to else lift.closes

  <div class="settings">
    <select
      aria-label="Model"
      value={lift.model}
      on.change={on.change(Lift { ..lift, model: value })}
    >
      for model in Model.all { <option value={model.name}>{model.label}</option> }
    </select>
    <label>
      <input
        type="checkbox"
        role="switch"
        checked={lift.is_running}
        on.change={on.change(Lift { ..lift, is_running: checked })}
      />
      "Running"
    </label>
    <input
      type="range"
      aria-label="Closing time"
      min={10 * hour}
      max={17 * hour}
      step={15 * minute}
      value={@closes}
      on.input={@slid_to = if value == lift.closes { none } else { value }}
      on.change={
        on.change(Lift { ..lift, closes: value })
        @slid_to = none
      }
    />
    <output>"Closes {clock.text(@closes)}"</output>
  </div>
}
