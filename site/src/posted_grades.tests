// These post grades during a day, to see what the guests then do. page/grade_list.tests posts them
// from a run's card.
import ./helpers/plans { route_named, with_grade, with_lift_onto }
import ./map/sample { three_valleys }
import ./rules/census { Census }
import ./rules/clock { hour }
import ./rules/grades { Grade }
import ./rules/guests { Guest }
import ./world { World }

fn beginners_on(world: World, run: Size) -> List<Guest> {
  world.day.guests.filter(guest => guest.ability == :beginner and guest.activity == :skiing(run))
}

test "the beginners on Panorama finish it when it's posted Blue, and no more set off down it" {
  set_time_limit(2m)
  var world = World(three_valleys())
  world.advance_to(10 * hour)
  panorama = route_named(world, "Panorama")
  caught = beginners_on(world, panorama)
  expect caught.size == 492

  world.rebuild(with_grade(world.plan, "Panorama", :blue))
  expect world.resort.routes.count(route => route.piece.name == "Panorama") == 1
  descents = copy world.day.logbook.links[panorama].descents
  while not beginners_on(world, panorama).is_empty() {
    world.advance(1.0)
    expect beginners_on(world, panorama) == caught.filter(guest => guest.until >= world.day.now)
  }

  world.play_to_evening()
  expect world.day.logbook.links[panorama].descents[0] == descents[0]
  expect world.day.logbook.links[panorama].descents[1] > descents[1]
  expect Census.of(world.day.guests) == Census { home: 30_000 }

  world.play_to_evening()
  expect world.day.logbook.links[panorama].descents[0] == 0
}

test "a grade that's posted and taken back, or that's no harder than the slope's, changes nothing" {
  var plain = World(three_valleys(), guests: 1000), posted = World(three_valleys(), guests: 1000)
  posted.advance_to(10 * hour)
  posted.rebuild(with_grade(posted.plan, "Balcony", :black))
  posted.rebuild(three_valleys())
  for name in ["Meadow", "The Wall"] { posted.rebuild(with_grade(posted.plan, name, :green)) }
  plain.play_to_evening()
  posted.play_to_evening()
  expect posted.day.timetable == plain.day.timetable and posted.day.guests == plain.day.guests
}

// The grades of the links that have this name and are open, whether or not they're in the plan.
fn open_grades(world: World, name: Str) -> List<Grade> {
  world.resort.routes.filter_map(route => {
    :run(grade) = route.link.way else return none
    if route.piece.name == name and route.link.closes == clock.sweep { grade } else { none }
  })
}

test "a split run that can still be skied whole is as hard as the hardest grade on its halves" {
  var world = World(with_grade(three_valleys(), "Timber", :blue), guests: 0)
  world.rebuild(with_lift_onto(world.plan, "Timber", 15))
  expect open_grades(world, "Timber") == [:blue, :blue, :blue]

  var plan = with_grade(world.plan, "Timber", none)
  world.rebuild(plan)
  expect open_grades(world, "Timber") == [:green, :green, :green]

  plan.pieces[plan.pieces.size - 2].posted = :red
  world.rebuild(plan)
  expect open_grades(world, "Timber") == [:red, :green, :red]
}

test "posting a run whose split was just undone strands only those whom it's now too hard for" {
  var world = World(with_lift_onto(three_valleys(), "Long Way Down", 15), guests: 2000)
  world.advance_to(11 * hour)
  world.rebuild(three_valleys())
  world.rebuild(with_grade(world.plan, "Long Way Down", :blue))
  expect open_grades(world, "Long Way Down") == [:blue, :blue, :blue]

  world.play_to_evening()
  rescued = world.day.guests.filter(guest => guest.activity == :rescued)
  expect not rescued.is_empty() and rescued.all(guest => guest.ability == :beginner)
}
