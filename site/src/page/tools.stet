// What the pointer and the keyboard do on the map. With any tool, two fingers or another mouse
// button pan it.
import shading { Vec2, vec2 }
import extra/gestures
import widgets/toasts
import ../map/paths { Spot }
import ../map/plan { Piece }
import ../map/pointing { joint_near }
import ../map/sketch { Sketch, flaw_in }
import ./camera
import ./design
import ./focus
import ./session

pub table Tool | label: Str | hint: Str {
  look         | "Look"     | "Signs give the chosen ability's last safe time to head home. Click one, or a lift or a run."
  lift         | "Lift"     | "Drag from one station to the other. The ends snap to junctions and runs."
  run          | "Run"      | "Draw a line downhill. Cross the slope to keep it gentle."
}

pub var tool = Tool.look
var pointers = gestures.Pointers.new()
var drawing: Sketch? = none
var hover: Vec2? = none

// Where the keyboard is pointing, once it has been used to draw.
pub var pen: Vec2? = none

// How many pixels an arrow moves the pen. That's too few to step over a junction's reach.
const pen_step = 12.0

// The piece that would be built if the pointer were let go now.
pub live draft = @drawing.map(it => it.piece(session.world.plan, camera.reach))

// Where a piece that began or ended under the pointer would join the others.
pub live joint = if @tool != :look and @hover is some(at) {
  joint_near(session.world.plan, at, camera.reach)
} else {
  none
}

pub fn pick(chosen: Tool) {
  (@tool, @drawing, @pen) = (chosen, none, none)
  focus.pick(none)
  if chosen != :look { Window.focus("map") }
}

pub fn press(event: PointerEvent) {
  // The map turns off the click that follows a tap, which would have given it the keyboard.
  if event.touch or event.pen { Window.focus("map") }
  if focus.guest is not none { focus.pick(none) }
  @pen = none
  @pointers.press(event)
  draws = @tool != :look and event.button == 0 and @pointers.count() == 1
  @drawing = if draws { Sketch(place_of(event), is_lift: @tool == :lift) } else { none }
}

pub fn move(event: PointerEvent) {
  if @pen is not none and @drawing is not none { return }
  @hover = place_of(event)
  motion = @pointers.move(event)
  if edit @drawing is some(line) {
    line.extend(place_of(event))
  } else if motion is some(moved) {
    camera.follow(moved)
  }
}

pub fn release(event: PointerEvent) {
  if @pointers.lift(event) and @tool == :look { focus.pick_near(place_of(event)) }
  finish()
}

pub fn cancel(event: PointerEvent) {
  @pointers.cancel(event)
  @drawing = none
}

// With a tool that draws, the arrows move the pen, and Enter starts or ends a line. Otherwise the
// keys pan and zoom.
pub fn press_key(event: KeyEvent) {
  is_for_pen = @tool != :look and not (event.ctrl or event.alt or event.meta)
  if is_for_pen and pen_direction(event.key) is some(direction) {
    event.prevent_default()
    at = move_pen(direction)
    if event.key != "Enter" or event.repeat { return }
    if @drawing is none { @drawing = Sketch(at, is_lift: @tool == :lift) } else { finish() }
  } else if gestures.key(event, camera.shown.width, camera.shown.height) is some(motion) {
    camera.follow(motion)
  }
}

table pen_direction(key: Str) -> Vec2? {
  "ArrowLeft"  => vec2(-1, 0)
  "ArrowRight" => vec2(1, 0)
  "ArrowUp"    => vec2(0, -1)
  "ArrowDown"  => vec2(0, 1)
  "Enter"      => Vec2.zero()
  else         => none
}

fn move_pen(direction: Vec2) -> Vec2 {
  from = @pen else camera.shown.to_map(camera.shown.width / 2.0, camera.shown.height / 2.0)
  to = Spot.near(from + direction * F32(pen_step / camera.shown.zoom())).at()
  (@pen, @hover) = (to, to)
  if edit @drawing is some(line) { line.extend(to) }
  camera.move_toward(to, 1.0)
  to
}

fn finish() {
  if @draft is some(piece) { build(piece) }
  @drawing = none
}

fn place_of(event: PointerEvent) -> Vec2 { camera.shown.to_map(event.x, event.y) }

fn build(piece: Piece) {
  var plan = copy session.world.plan
  if flaw_in(piece, plan) is some(flaw) { return toasts.show(flaw.advice, kind: :warning) }
  plan.add(piece)
  design.change_to(plan)
}

pub fn describe(piece: Piece) -> Text {
  length = paths.meters(piece.path).with_commas()
  drop = (piece.start().height() - piece.end().height()).abs().to_fixed(0)
  if piece.lift is some(lift) {
    return "{lift.model.label}, {length} m long, rising {drop} m"
  }

  steepest = paths.slopes(piece.path).max() else 0
  "{piece.grade().label} run, {length} m long, {steepest}% at its steepest"
}
