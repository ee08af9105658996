// The world that the page shows, and how fast its time passes.
import ./map/sample { three_valleys }
import ./rules/clock { hour, minute }
import ./world { World }

// A visit begins once the mountain has filled up.
const first_sight = 9 * hour + 45 * minute

pub var world = busy_world()

fn busy_world() -> World {
  var opened = World(three_valleys())
  opened.advance_to(first_sight)
  opened
}

pub fn let_time_pass(seconds: F64) { @world.advance(seconds * F64(minute)) }
