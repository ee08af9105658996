// What the viewer has picked out. Junctions and pieces are known by their places, since their
// numbers change from day to day.
import shading { Vec2, vec2 }
import ../map/paths { Path, Spot }
import ../map/pointing { junction_to_pick, path_to_pick }
import ./camera
import ./session

pub type Focus = junction(Spot) | piece(Path) | guest(Size) | todays_report | evenings_report

var picked: Focus? = none

live resort = session.world.resort

pub live junction: Size? = if @picked is some(:junction(spot)) {
  @resort.junctions_in_use().first_where(id => @resort.junctions[id] == spot)
} else {
  none
}

pub live route: Size? = if @picked is some(:piece(path)) {
  @resort.routes.find_where(it => it.is_standing() and it.piece.path == path)
} else {
  none
}

pub live guest: Size? = if @picked is some(:guest(id)) { id } else { none }

pub live is_on_todays_report = @picked is some(:todays_report)
pub live is_on_evenings_report = @picked is some(:evenings_report)

// The card for something on the right of the window goes on the left, so as not to cover it.
pub live is_on_right = match @picked {
  some(:junction(spot)) => is_right_of_middle(spot)
  some(:piece(path)) => is_right_of_middle(path[0])
  else => false
}

fn is_right_of_middle(spot: Spot) -> Bool {
  camera.shown.to_window(spot.at()).0 > camera.shown.width * 0.6
}

pub fn pick(take chosen: Focus?) { @picked = chosen }

// For a button that picks something. The keyboard goes on from the card that opens.
pub fn open_card(take chosen: Focus) {
  pick(chosen)
  Window.focus("card")
}

pub fn pick_near(at: Vec2) {
  if junction_to_pick(@resort, at, camera.reach) is some(spot) { return pick(:junction(spot)) }
  pick(path_to_pick(@resort, at, camera.reach).map(path => Focus.piece(path)))
}
