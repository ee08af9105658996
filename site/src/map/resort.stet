// A plan as it stands on the mountain today, with its junctions and pieces numbered as the rules
// need them. A number is never reused during a day, since guests may still be on what was removed.
import ../rules/clock { no_time, sweep }
import ../rules/links { Link, Way, village }
import ./paths { Spot }
import ./plan { Piece, Plan, village_spot }

// A route is `standing` while its piece is in the plan. A run that has been split, or joined again,
// is then a `leftover`: its snow is still there, so it stays open for those who were counting on
// it. Anything else that has left the plan is `gone`, and is closed.
pub type Status = standing | leftover | gone

// `piece` is always as its designer last left it.
pub data Route { piece: Piece, link: Link, status: Status = :standing }

pub fn Route.is_standing(self) -> Bool { @status is :standing }
pub fn Route.is_standing_lift(self) -> Bool { @is_standing() and @piece.lift is not none }
pub fn Route.is_standing_run(self) -> Bool { @is_standing() and @piece.lift is none }

pub type Resort { pub readonly junctions: List<Spot>, pub readonly routes: List<Route> = [] }
  // The rules keep a line and its chairs for each number, so no lift may have two.
  claim every later in 0..@routes.size {
    every earlier in 0..later { not are_one_lift(@routes[earlier], @routes[later]) }
  }
  // Two pieces meet at a junction just when they end on the same spot.
  claim @junctions.get(village) == village_spot
  claim every later in 0..@junctions.size {
    every earlier in 0..later { @junctions[earlier] != @junctions[later] }
  }
  claim every route in @routes { route.is_true_to_piece(@junctions) }

// Whether the link that the rules are given is the piece that was drawn.
spec fn Route.is_true_to_piece(self, junctions: [Spot]) -> Bool {
  (link, path) = (@link, @piece.path)
  junctions.get(link.from) == path[0]
    and junctions.get(link.to) == path[path.size - 1]
    and link.meters == paths.meters(path)
    and match @piece.lift {
      some(lift) => link.way == :lift(lift.model.seats)
        and link.closes == (if lift.is_running and @is_standing() { lift.closes } else { no_time })
        and @status != :leftover
      none => link.way is :run(grade)
        and (if @is_standing() { grade == @piece.grade() } else { @piece.can_be_posted(grade) })
        and link.closes == (if @status == :gone { no_time } else { sweep })
    }
}

// Whether just the plan's pieces are standing. If it has two lifts in one place, one of them is.
pub spec fn Resort.shows(self, plan: Plan) -> Bool {
  (every route in @routes { not route.is_standing() or plan.pieces.has(route.piece) })
    and every piece in plan.pieces {
      any route in @routes { route.stands_for(piece) }
    }
    and every route in @routes { route.is_settled_in(plan) }
}

spec fn Route.is_settled_in(self, plan: Plan) -> Bool {
  if @piece.lift is not none or @status == :standing { return true }
  (@status == :leftover) == plan.has_runs_along(@piece.path)
    and @link.way == :run(@piece.grade_if_posted(plan.posted_along(@piece.path)))
}

spec fn Route.stands_for(self, piece: Piece) -> Bool {
  @is_standing() and @piece.path == piece.path and (@piece.lift is none) == (piece.lift is none)
}

spec fn are_one_lift(a: Route, b: Route) -> Bool {
  a.link.way is :lift(_) and b.link.way is :lift(_) and a.piece.path == b.piece.path
}

pub fn Resort.new(plan: Plan) -> Resort {
  claim result.shows(plan)

  var resort = Resort { junctions: [village_spot] }
  resort.adopt(plan)
  resort
}

pub fn Resort.links(self) -> List<Link> { @routes.map(route => route.link) }

pub fn Resort.adopt(edit self, plan: Plan) {
  claim @shows(plan)
  claim @routes.size >= old @routes.size
  claim every id, before in old @routes {
    before.link.may_become(@routes[id].link) and before.piece.path == @routes[id].piece.path
  }

  claim every id, before in old @routes {
    if before.link.way is :lift(_) { are_one_lift(before, @routes[id]) }
  }

  // Everything is taken down, and the plan's pieces are then put up under their old numbers.
  for edit route in @routes { (route.status, route.link.closes) = (:gone, no_time) }

  for at, piece in plan.pieces {
    invariant every done in plan.pieces[..at] {
      any route in @routes { route.stands_for(done) }
    }

    invariant @routes.size >= old @routes.size
    invariant every id, before in old @routes {
      before.link.may_become(@routes[id].link) and before.piece.path == @routes[id].piece.path
    }

    way: Way = if piece.lift is some(lift) { :lift(lift.model.seats) } else { :run(piece.grade()) }
    from = @junction_at(piece.start())
    to = @junction_at(piece.end())
    route = Route {
      piece,
      link: Link { from, to, way, meters: paths.meters(piece.path), closes: closing_time(piece) },
    }

    known = @routes.find_where(it => route.takes_number_of(it))
    if known is some(id) { @routes[id] = route } else { @routes.push(route) }
  }

  spec put_up = @routes
  for id in 0..@routes.size {
    invariant every k, route in put_up { @routes[k] == route or not route.is_standing() }
    invariant every done in 0..id { @routes[done].is_settled_in(plan) }

    edit route = @routes[id]
    if route.piece.lift is none and not route.is_standing() { route.settle_old_run(plan) }
  }
}

// A leftover goes by the grades that are posted along it now, or it would be a way round them.
fn Route.settle_old_run(edit self, plan: Plan) {
  posted = plan.posted_along(@piece.path)
  is_all_there = posted is not none
  (@status, @link.closes) = if is_all_there { (:leftover, sweep) } else { (:gone, no_time) }
  @link.way = :run(@piece.grade_if_posted(posted))
}

// A lift is known by its two stations, whatever chairs it has, and a run by its path, whatever its
// grade.
fn Route.takes_number_of(self, other: Route) -> Bool {
  @piece.path == other.piece.path and match @link.way {
    :lift(_) => other.link.way is :lift(_)
    :run(_) => not other.is_standing() and other.link.way is :run(_)
  }
}

fn closing_time(piece: Piece) -> Int {
  lift = piece.lift else return sweep
  if lift.is_running { lift.closes } else { no_time }
}

fn Resort.junction_at(edit self, spot: Spot) -> Size {
  if @junctions.find(spot) is some(known) { return known }
  @junctions.push(spot)
  @junctions.size - 1
}

pub fn Resort.junctions_in_use(self) -> List<Size> {
  var found = Set<Size>.of([village])
  for route in @routes {
    if not route.is_standing() { continue }
    found.add(route.link.from)
    found.add(route.link.to)
  }

  found.keys()
}
