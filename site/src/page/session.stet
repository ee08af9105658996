// The world that the page shows, and how fast its time passes.
import ../map/plan { Plan }
import ../rules/census { Census, Traffic }
import ../rules/clock { hour, opening }
import ../rules/grades { Ability }
import ../run_counts { skiers_by_run }
import ../world { World }
import ./design

// A visit begins once the mountain has filled up.
const first_sight = 10 * hour

// The light is failing by now, even if some guests are still out.
const dusk = 17 * hour

pub table Speed | label: Str | ticks_a_second: F64 {
  slow          | "Slow"     | 2.0
  normal        | "Normal"   | 10.0
  fast          | "Fast"     | 70.0
}

// An empty mountain's time passes this much faster, up to a limit.
const night_haste = 36.0
const fastest_night = 900.0

// What the panels show. Counting every guest on every frame would be a waste, and a blur to read.
pub data Reading {
  time: Int,
  everyone: Census,
  by_ability: List<Census>,
  traffic: List<Traffic>,
  skiers: List<Int>,
}

pub var world = busy_world()
pub var speed = Speed.normal
pub var is_paused = false
pub var reading = reading_of(@world)
var played_until = 0.0

// The runs and signs are lit for whoever stops the clock in the evening or at night.
pub live is_floodlit = @is_paused and (@world.is_asleep() or @world.time >= F64(dusk))

fn busy_world() -> World {
  var opened = World(design.saved.value)
  opened.advance_to(first_sight)
  opened
}

fn reading_of(seen: World) -> Reading {
  Reading {
    time: seen.time.to_int_clamped(),
    everyone: Census.of(seen.day.guests),
    by_ability: Ability.all.map(ability => Census.of(seen.day.guests, ability: ability)),
    traffic: census.traffic(seen.day.guests, seen.resort.routes.size),
    skiers: skiers_by_run(seen),
  }
}

task take_readings {
  loop {
    await sleep(250ms)
    @reading = reading_of(@world)
  }
}

task keep_time {
  var last_frame = await Window.next_frame()
  loop {
    now = await Window.next_frame()

    // A hidden tab gets no frames, so the gap is limited.
    let_time_pass(min(now - last_frame, 100.0) / 1000.0)
    last_frame = now
  }
}

fn let_time_pass(seconds: F64) {
  if @is_paused { return }
  rate = @speed.ticks_a_second
  @world.advance(
    seconds * (if @world.is_asleep() { min(rate * night_haste, fastest_night) } else { rate })
  )
}

// A change can move skiers from one run's card to another's, so they're counted again at once.
pub fn rebuild(plan: Plan) {
  @world.rebuild(plan)
  @reading = reading_of(@world)
}

pub fn open_next_day() {
  @world.start_afresh()
  @world.advance_to(opening)
}

pub fn set_speed(chosen: Speed) { (@speed, @is_paused) = (chosen, false) }

pub fn toggle_pause() { @is_paused = not @is_paused }

pub fn skip_to_next_hour() {
  @world.advance_to((@world.time.to_int_clamped() / hour + 1) * hour)
  @reading = reading_of(@world)
}

// The page stands still while a day is played, so a press that's made then is only heard afterward.
// It's known by its time, which is on the frames' clock.
pub action play_to_evening(pressed_at: F64) {
  skip if running

  if pressed_at < @played_until { return }

  // The button needs a moment to reach the screen, and the day mustn't end by itself meanwhile.
  @is_paused = true
  _ = await Window.next_frame()
  await sleep(50ms)

  // Playing at the start of a frame means that the next one's time is after the card has shown.
  _ = await Window.next_frame()
  @world.play_to_evening()
  (@is_paused, @reading) = (true, reading_of(@world))
  @played_until = await Window.next_frame()
}
