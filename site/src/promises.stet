// What's promised about the lines that were drawn on the map. rules/promises.stet has the rest,
// which are about the rules' links.
import ./rules/clock { no_time, sweep }
import ./rules/grades { Ability }
import ./world { World }

pub proof fn nobody_is_on_a_run_with_a_stretch_too_steep_for_them(world: World) {
  claim every guest in world.day.guests {
    if guest.activity is :skiing(id) {
      spec piece = world.resort.routes[id].piece
      piece.lift is none and piece.is_gentle_enough_for(guest.ability)
    }
  }
}

// The map and the cards show `Piece.grade`, and the guests and the signs go by the links.
pub proof fn the_day_is_played_by_the_grades_that_are_shown(world: World) {
  claim every id, route in world.resort.routes {
    if route.is_standing_run() {
      world.plan.pieces.has(route.piece)
        and world.day.timetable.links[id].way == :run(route.piece.grade())
    }
  }
}

// A leftover is for just those who could ski the plan's runs along it. So it's no way round a
// posted grade, and a posted grade takes it from nobody else.
pub proof fn a_posted_grade_holds_however_its_run_was_cut(
  world: World,
  id: Size,
  ability: Ability,
) {
  require id < world.resort.routes.size

  spec route = world.resort.routes[id]
  spec link = world.day.timetable.links[id]
  claim if route.piece.lift is none and not route.is_standing() {
    (link.closes != no_time and link.suits(ability))
      == (route.piece.is_gentle_enough_for(ability)
        and world.plan.has_runs_along(route.piece.path, hardest: ability.hardest))
  }
}

// Day.step claims that nobody sets off on a link that closes at `no_time`.
pub proof fn only_what_is_in_the_plan_is_open(world: World) {
  claim every id, link in world.day.timetable.links {
    spec piece = world.resort.routes[id].piece
    link.closes == no_time
      or world.plan.pieces.has(piece)
      or (piece.lift is none and world.plan.has_runs_along(piece.path))
  }
}

pub proof fn a_run_is_closed_once_any_stretch_of_it_is_removed(world: World, id: Size, k: Size) {
  require id < world.resort.routes.size

  spec run = world.resort.routes[id].piece
  claim if run.lift is none
      and k + 1 < run.path.size
      and world.day.timetable.links[id].closes != no_time {
    any piece in world.plan.pieces { piece.goes_along(run.path[k], run.path[k + 1]) }
  }
}

// Splitting a run, or joining its halves again, closes none of it.
pub proof fn a_run_is_open_for_as_long_as_all_of_it_is_in_the_plan(world: World) {
  claim every id, link in world.day.timetable.links {
    if link.way is :run(_) and world.plan.has_runs_along(world.resort.routes[id].piece.path) {
      link.closes == sweep
    }
  }
}
