// A day's report: how good it was for the guests.
import fields
import ./map/resort { Resort }
import ./rules/day { Day }
import ./rules/grades { Ability }
import ./rules/totals { Totals }
import ./stat { Stat }

// `no_run` is a count, and the other figures are averages of those who have arrived.
pub data GuestRow {
  who: Text,
  arrived: Int,
  no_run: Stat,
  vertical: Stat,
  skiing: Stat,
  riding: Stat,
  in_line: Stat,
  resting: Stat,
  stranded: Stat,
}

pub GuestRow is fields.Fields

pub data Stats { abilities: List<GuestRow>, everyone: GuestRow }

pub fn Stats.of(day: Day, resort: Resort) -> Stats {
  drops = total_drops(day, resort)
  Stats {
    abilities: Ability.all.map(
      it => guest_row(it.label, Totals.of(day, ability: it), drops[Int(it)])
    ),
    everyone: guest_row("Everyone", Totals.of(day), drops.sum()),
  }
}

// For each ability, the millimeters that its guests have set off down.
fn total_drops(day: Day, resort: Resort) -> List<Int> {
  var drops = List.filled(Ability.all.size, 0)
  for id, route in resort.routes {
    meters = F64(route.piece.start().height()) - F64(route.piece.end().height())
    drop = (meters * 1000.0).round().to_int() else panic("every place has a height")
    for level, count in day.logbook.links[id].descents { drops[level] += count * drop }
  }

  drops
}

fn guest_row(who: Str, totals: Totals, millimeters: Int) -> GuestRow {
  (arrived, spent) = (totals.arrived, totals.spent)
  GuestRow {
    who,
    arrived,
    no_run: Stat.count(totals.without_run),
    vertical: Stat.vertical(millimeters, arrived),
    skiing: Stat.minutes(spent.skiing, arrived),
    riding: Stat.minutes(spent.riding, arrived),
    in_line: Stat.minutes(spent.in_line, arrived),
    resting: Stat.minutes(spent.resting, arrived),
    stranded: Stat.minutes(spent.stranded, arrived),
  }
}
