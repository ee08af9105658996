// Changes to a plan, for tests to draw at random. A test that needs only some kinds says so with a
// `where`.
import ../map/plan { Lift, Piece, Plan }
import ../rules/grades { Grade }
import ./plans { with_lift }

// A case's first number picks a piece. `build_to` builds a lift from the village to the top of a
// lift, or to a run, so many points past its middle.
pub type Edit =
  | remove(u8)
  | alter(u8, Lift)
  | post(u8, Grade?)
  | build_to(u8, point: u8)
  | undo
  | restore

pub type ForwardEdit = Edit where it is not :undo

pub type Editor { pub readonly plan: Plan, original: Plan, earlier: List<Plan> = [] }

pub fn Editor.new(plan: Plan) -> Editor { Editor { plan, original: plan } }

pub fn Editor.apply(edit self, change: Edit) { @apply_among(change, _ => true) }

// An edit does nothing if there's no piece for it to pick, or nothing to undo.
pub fn Editor.apply_among(edit self, change: Edit, can_pick: fn(Piece) -> Bool) {
  before = copy @plan
  match change {
    :remove(k) => _ = @plan.pieces.remove(pick(before, k, can_pick) else return)
    :alter(k, lift) => {
      edit piece = @plan.pieces[pick(before, k, can_pick) else return]
      if piece.lift is not none { piece.lift = lift }
    }
    :post(k, grade) => {
      edit piece = @plan.pieces[pick(before, k, can_pick) else return]
      if piece.lift is none { piece.posted = grade }
    }
    :build_to(k, point) => {
      piece = before.pieces[pick(before, k, can_pick) else return]
      on_run = piece.path[(piece.path.size / 2 + Int(point)) % (piece.path.size - 1)]
      @plan = with_lift(before, if piece.lift is none { on_run } else { piece.end() })
    }
    :undo => @plan = @earlier.pop() else return
    :restore => @plan = @original
  }

  if change is not :undo { @earlier.push(before) }
}

fn pick(plan: Plan, number: u8, can_pick: fn(Piece) -> Bool) -> Int? {
  places = List.filled_by(plan.pieces.size, k => k).filter(k => can_pick(plan.pieces[k]))
  if places.is_empty() { none } else { places[Int(number) % places.size] }
}
