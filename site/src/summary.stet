// How a day went, once everyone has left. This is what the evening's card says, and it holds on to
// the day's report, which that card can open.
import fields
import ./map/resort { Resort }
import ./report { Report }
import ./rules/census { Census }
import ./rules/clock { minute, sweep }
import ./rules/grades { Ability }
import ./rules/logbook { LongestLine }
import ./rules/traps { usable_links }
import ./stat { Stat }
import ./world { World }

const all_is_well = "Everyone got home in time"

pub data Row { ability: Text, home: Text, late: Text, rescued: Text, last_back: Text }
pub Row is fields.Fields

pub data Summary {
  day_number: Int,
  verdict: Text,
  remarks: List<Text>,
  rows: List<Row>,
  report: Report,
}

pub fn Summary.of(world: World) -> Summary {
  spec guests = world.day.guests
  spec rescued = guests.count(guest => guest.activity is :rescued)
  spec late = guests.count(guest => guest.was_late)
  claim if rescued > 0 {
    result.verdict == "{rescued.with_commas()} had to be rescued"
  }

  claim if rescued == 0 and late > 0 {
    result.verdict == "Long lines made {late.with_commas()} late"
  }

  claim if rescued == 0 and late == 0 { result.verdict == all_is_well }

  // The card never says that all is well if anyone was fetched, or came back after the sweep.
  claim if world.is_over() and result.verdict == all_is_well {
    every guest in guests { guest.activity is :home and guest.since <= sweep }
  }

  Summary {
    day_number: world.day_number,
    verdict: verdict(Census.of(world.day.guests)),
    remarks: remarks(world),
    rows: Ability.all.map(ability => row(world, ability)),
    report: world.report(),
  }
}

fn verdict(count: Census) -> Text {
  if count.rescued > 0 { return "{count.rescued.with_commas()} had to be rescued" }
  if count.late > 0 { "Long lines made {count.late.with_commas()} late" } else { all_is_well }
}

fn remarks(world: World) -> List<Text> {
  timetable = world.day.timetable
  var said = List<Text>()
  for ability in Ability.all {
    if not usable_links(timetable, ability).any(id => timetable.links[id].way is :run(_)) {
      said.push("{ability.label} have no run to ski.")
    }
  }

  if remark_on(world.day.logbook.longest_line, world.resort) is some(remark) { said.push(remark) }
  said
}

fn remark_on(line: LongestLine, resort: Resort) -> Text? {
  if line.ticks < minute { return none }
  minutes = try Stat.minutes(line.ticks, 1).shown
  name = resort.routes[line.lift].piece.name
  "The longest line was {minutes} min, for {name} at {clock.text(line.joined)}."
}

fn row(world: World, ability: Ability) -> Row {
  count = Census.of(world.day.guests, ability: ability)
  last = world.day.guests.filter(guest => guest.ability == ability).map(guest => guest.since).max()
  Row {
    ability: ability.label,
    home: count.home.with_commas(),
    late: count.late.with_commas(),
    rescued: count.rescued.with_commas(),
    last_back: last.map(time => clock.text(time)) else "",
  }
}

expect verdict(Census { home: 5, late: 1200 }) == "Long lines made 1,200 late"
expect verdict(Census { rescued: 3, late: 1 }) == "3 had to be rescued"
