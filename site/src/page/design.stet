// The viewer's plan: every change to it is saved in the browser, and can be undone.
import storage
import extra/undo { History }
import ../map/plan { Piece, Plan }
import ../map/sample { three_valleys }
import ./session

// No list can be longer than this, so no step is ever forgotten.
const every_step: Size = 1 << 56

pub var history = History<Plan>.new(max_steps: every_step)

pub live saved = storage.slot("plan", three_valleys(), on.outside_change: adopt_saved())

// Another tab's change is a step like any other, but that tab has already saved it.
fn adopt_saved() {
  if @saved.value == session.world.plan { return }
  @history.record(session.world.plan)
  session.rebuild(@saved.value)
}

pub fn change_to(plan: Plan) {
  if plan == session.world.plan { return }
  @history.record(session.world.plan)
  build(plan)
}

pub fn replace_piece(piece: Piece, replacement: Piece?) {
  pieces = session.world.plan.pieces.filter_map(it => if it == piece { replacement } else { it })
  change_to(Plan { pieces })
}

pub fn go_back() {
  var plan = copy session.world.plan
  if @history.undo(edit plan) { build(plan) }
}

pub fn go_forward() {
  var plan = copy session.world.plan
  if @history.redo(edit plan) { build(plan) }
}

fn build(plan: Plan) {
  session.rebuild(plan)
  @saved.set(plan)
}
