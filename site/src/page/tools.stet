// What the pointer does on the map. With any tool, two fingers or another mouse button pan it.
import shading { Vec2 }
import extra/gestures
import widgets/toasts
import ../map/paths
import ../map/plan { Piece }
import ../map/sketch { Sketch, flaw_in }
import ./camera
import ./design
import ./focus
import ./session

pub table Tool | label: Str | hint: Str {
  look         | "Look"     | "Signs give the chosen ability's last safe time to head home. Click one, or a lift or a run."
  lift         | "Lift"     | "Drag from one station to the other. The ends snap to junctions and runs."
  run          | "Run"      | "Draw a line downhill. Cross the slope to keep it gentle."
}

pub var tool = Tool.look
var pointers = gestures.Pointers.new()
var drawing: Sketch? = none
var hover: Vec2? = none

// The piece that would be built if the pointer were let go now.
pub live draft = @drawing.map(it => it.piece(session.world.plan, camera.reach))

// Where a piece that began or ended under the pointer would join the others.
pub live joint = if @tool != :look and @hover is some(at) {
  session.world.plan.joint_near(at, camera.reach)
} else {
  none
}

pub fn pick(chosen: Tool) {
  (@tool, @drawing) = (chosen, none)
  focus.pick(none)
}

pub fn press(event: PointerEvent) {
  if focus.guest is not none { focus.pick(none) }
  @pointers.press(event)
  draws = @tool != :look and event.button == 0 and @pointers.count() == 1
  @drawing = if draws { Sketch(place_of(event), is_lift: @tool == :lift) } else { none }
}

pub fn move(event: PointerEvent) {
  @hover = place_of(event)
  motion = @pointers.move(event)
  if edit @drawing is some(line) {
    line.extend(place_of(event))
  } else if motion is some(moved) {
    camera.follow(moved)
  }
}

pub fn release(event: PointerEvent) {
  if @pointers.lift(event) and @tool == :look { focus.pick_near(place_of(event)) }
  if @draft is some(piece) { build(piece) }
  @drawing = none
}

pub fn cancel(event: PointerEvent) {
  @pointers.cancel(event)
  @drawing = none
}

fn place_of(event: PointerEvent) -> Vec2 { camera.shown.to_map(event.x, event.y) }

fn build(piece: Piece) {
  var plan = copy session.world.plan
  if flaw_in(piece, plan) is some(flaw) { return toasts.show(flaw.advice, kind: :warning) }
  plan.add(piece)
  design.change_to(plan)
}

pub fn describe(piece: Piece) -> Text {
  length = paths.meters(piece.path).with_commas()
  drop = (piece.start().height() - piece.end().height()).abs().to_fixed(0)
  if piece.lift is some(lift) {
    return "{lift.model.label}, {length} m long, rising {drop} m"
  }

  steepest = paths.slopes(piece.path).max() else 0
  "{piece.grade().label} run, {length} m long, {steepest}% at its steepest"
}
