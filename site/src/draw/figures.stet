// Where a guest is on the map. The rules only say which link they're on, and from when until when.
// That's sent to the GPU on each tick, and their exact place is worked out from it on each frame.
import math { tau }
import shading { Vec2, direction, floor, noise, random, saturate, sin, smoothstep, vec2 }
import ../map/plan { half_width }
import ../map/resort { Resort }
import ../rules/day { Day }
import ../rules/guests { Guest }
import ../rules/links { village }
import ../world { World }
import ./buildings { hut_offset }
import ./lifts { cable_offset, seat_offset }

pub type Pose = hidden | skiing | in_line | riding | resting | strolling | stranded | walking_home

// How long a guest is still shown once they're home, as they walk off through the village.
const walk_ticks: F32 = 70

// The guest's path is `count` of an Atlas's points, from `first` on. `level` is their ability.
// `seats` is the size of their chair. Their line moves up by `line_pace` seats on this tick, and
// `extra_ahead` is how many more seats are before them than if every chair were of that size.
pub data Figure {
  id: i32,
  level: i32,
  pose: Pose,
  since: F32,
  until: F32,
  first: i32,
  count: i32 = 1,
  place: F32 = 0,
  seats: F32 = 1,
  line_pace: F32 = 0,
  extra_ahead: F32 = 0,
}

// The points of all the junctions and then of all the routes, with where each route's begin.
pub type Atlas { pub readonly points: List<Vec2>, firsts: List<i32> }

pub fn Atlas.new(resort: Resort) -> Atlas {
  var points = resort.junctions.map(spot => spot.at()), firsts = List<i32>()
  for route in resort.routes {
    firsts.push(i32(points.size))
    points.append(route.piece.path.map(spot => spot.at()))
  }

  Atlas { points, firsts }
}

pub fn Atlas.figure(self, world: World, id: Size, guest: Guest) -> Figure {
  var figure = Figure {
    id: i32(id),
    level: i32(Int(guest.ability)),
    pose: pose_of(guest),
    since: F32(guest.since),
    until: F32(guest.until),
    first: i32(guest.junction),
  }

  if guest.activity is :skiing(link) | :in_line(link, _) | :riding(link, _) {
    (figure.first, figure.count) = (@firsts[link], i32(world.resort.routes[link].piece.path.size))
  }

  figure.take_seat(guest, world.day)
  figure
}

fn Figure.take_seat(edit self, guest: Guest, day: Day) {
  (:in_line(lift, seat) | :riding(lift, seat)) = guest.activity else return
  :lift(seats) = day.timetable.links[lift].way else return
  line = day.lines[lift]
  (@place, @seats) = (F32(seat.place), F32(line.seats_on(seat.chair, seats)))
  if guest.activity is :riding(_, _) { return }

  pace = line.seats_on(day.now, seats)
  end = seat.chair + 1
  @line_pace = F32(pace)
  @extra_ahead = F32(line.seats_between(day.now, end, seats) - (end - day.now) * pace)
}

fn pose_of(guest: Guest) -> Pose {
  match guest.activity {
    :expected | :rescued => :hidden
    :resting => if guest.junction == village { :strolling } else { :resting }
    :skiing(_) => :skiing
    :in_line(_, _) => :in_line
    :riding(_, _) => :riding
    :stranded => :stranded
    :home => :walking_home
  }
}

pub fn Figure.is_seen(self, time: F32) -> Bool {
  @pose != :hidden and (@pose != :walking_home or time < @since + walk_ticks)
}

// One of the guest's own numbers, from 0 to 1.
pub fn Figure.quirk(self, which: i32) -> F32 { random(@id *% 8 +% which) }

pub fn Figure.at(self, points: [Vec2], time: F32) -> Vec2 {
  start = @point(points, 0)
  scattered = direction(@quirk(0) * tau) * (@quirk(1).sqrt() * (0.7 + @quirk(2) * 0.5))
  in_village = start + vec2(0, 240) + scattered * vec2(620, 170)
  match @pose {
    :hidden => start
    :skiing => @on_run(points, time)
    :in_line => @in_line(start, @point(points, 1), time)
    :riding => @on_chair(start, @point(points, 1), time)
    :resting =>
      start.mix(start + hut_offset + vec2(25, 40) + scattered * vec2(85, 55), @away(time, 8))
    :strolling => start.mix(in_village, @away(time, 50))
    :stranded => start + scattered * (smoothstep(0, 10, time - @since) * 220)
    :walking_home => start.mix(in_village, saturate((time - @since) / walk_ticks))
  }
}

// A point of the path. Past either end, it's that end.
fn Figure.point(self, points: [Vec2], index: F32) -> Vec2 {
  within = shading.clamp(index, 0, F32(@count) - 1) + F32(@first)
  points[within.to_int_clamped(0, 16_000_000)]
}

fn Figure.progress(self, time: F32) -> F32 { saturate((time - @since) / max(@until - @since, 1)) }

// Rises to 1 as the guest walks away from their junction, and falls in time for them to be back.
fn Figure.away(self, time: F32, ticks: F32) -> F32 {
  smoothstep(0, ticks, min(time - @since, @until - time))
}

pub fn Figure.on_run(self, points: [Vec2], time: F32) -> Vec2 {
  // Skiers go in bursts, and slow down between them.
  stretches = F32(@count) - 1
  bursts = floor(1 + stretches * (0.04 + @quirk(3) * 0.1)) * tau
  along = (@progress(time) + sin(@progress(time) * bursts) / bursts * 0.5) * stretches

  (k, part) = (floor(along), shading.fract(along))
  (behind, ahead) = (@point(points, k), @point(points, k + 1))
  forward =
    (ahead - @point(points, k - 1)).mix(@point(points, k + 2) - behind, part).normalize_or_zero()
  spread = smoothstep(-1, 3, min(along, stretches - along))
  behind.mix(ahead, part) + forward.perpendicular() * (@swerve(along) * spread)
}

// Beginners make wide, slow turns. Experts make tight ones, and stray into the powder beside the
// run.
fn Figure.swerve(self, along: F32) -> F32 {
  seed = shading.fract(@quirk(4) + @since * 0.137) * 90
  level = F32(@level)
  turns = sin(along * (2 + level * 0.8 + @quirk(5)) + seed) * (14 - level * 3)
  drift = noise(vec2(along * 0.08, floor(seed * 9))) + shading.fract(seed * 7) * 1.4 - 1.2
  turns + drift * half_width * (if @level == 3 { 2 } else { 0.85 + level * 0.1 })
}

// A line fans out behind the station, so its area shows how many are in it.
fn Figure.in_line(self, bottom: Vec2, top: Vec2, time: F32) -> Vec2 {
  ahead = max((@until - time) * @line_pace + @extra_ahead, 0)
  angle = ((@place + @quirk(0)) / @seats - 0.5) * 0.62
  bottom
    + (bottom - top).normalize_or_zero().rotate(direction(angle))
      * (ahead.sqrt() * (8.5 + @quirk(1)))
}

fn Figure.on_chair(self, bottom: Vec2, top: Vec2, time: F32) -> Vec2 {
  offset = seat_offset(@place, @seats) + vec2(0, cable_offset)
  bottom.mix(top, @progress(time)) + offset.rotate((top - bottom).normalize_or_zero())
}
