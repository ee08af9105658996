// A resort as its designer drew it. This is what's saved, and what Undo goes back through.
import json { Json }
import ../rules/clock { hour }
import ../rules/grades { Ability, Grade, can_hold, grade_of_run }
import ../rules/links { Seats }
import ./paths { Path, Spot, slope_between }

pub const village_spot = Spot { x: 3650, y: 3020 }

// A run's snow lies this far to each side of its path, and in places up to `ragged_edge` farther.
pub const half_width: F32 = 36
pub const ragged_edge: F32 = 16

pub table Model | label: Str            | seats: Seats {
  double        | "Double chair"        | 2
  quad          | "Quad chair"          | 4
  six           | "Six-seat chair"      | 6
  eight         | "Eight-seat chair"    | 8
  gondola       | "Twelve-seat gondola" | 12
}

pub type ClosingTime = Int where 10 * hour <= it <= 17 * hour
pub data Lift { model: Model = :six, closes: ClosingTime = 16 * hour, is_running: Bool = true }

// A piece is a lift, whose path has just its two stations, or else a run. `posted` is the grade
// that the designer chose for a run, if they didn't leave it to the slope.
pub data Piece { name: Text, path: Path, lift: Lift? = none, posted: Grade? = none }
pub data Plan { pieces: List<Piece> = [] }

pub Model is Json
pub Lift is Json
pub Piece is Json
pub Plan is Json

pub fn Piece.start(self) -> Spot { @path[0] }
pub fn Piece.end(self) -> Spot { @path[@path.size - 1] }

pub fn Piece.grade(self) -> Grade {
  claim every ability: Ability {
    ability.can_ski(result)
      == (@is_gentle_enough_for(ability) and @is_posted_up_to(ability.hardest))
  }

  @grade_if_posted(@posted)
}

pub fn Piece.grade_if_posted(self, posted: Grade?) -> Grade {
  by_slope = @grade_by_slope()
  if posted is some(grade) and Int(grade) > Int(by_slope) { grade } else { by_slope }
}

// A saved plan could have any grade in it, so one that can't be posted is ignored.
pub fn Piece.posted_grade(self) -> Grade? {
  if @posted is some(grade) and @can_be_posted(grade) { grade } else { none }
}

// An easier grade than the slope's would send guests down a stretch that's too steep for them.
pub fn Piece.can_be_posted(self, grade: Grade) -> Bool {
  claim result
    == every ability: Ability { @is_gentle_enough_for(ability) or not ability.can_ski(grade) }

  Int(grade) >= Int(@grade_by_slope())
}

fn Piece.grade_by_slope(self) -> Grade {
  claim every ability: Ability { ability.can_ski(result) == @is_gentle_enough_for(ability) }

  grade_of_run(paths.slopes(@path))
}

pub fn Piece.is_posted_up_to(self, hardest: Grade) -> Bool {
  if @posted is some(grade) { Int(grade) <= Int(hardest) } else { true }
}

pub spec fn Piece.is_gentle_enough_for(self, ability: Ability) -> Bool {
  every k in 0..@path.size - 1 { can_hold(ability, slope_between(@path[k], @path[k + 1])) }
}

// Whether every stretch of this path is part of some run, however the runs are cut into pieces.
// Those that are posted harder than `hardest` are left out.
pub fn Plan.has_runs_along(self, path: Path, hardest: Grade = :black) -> Bool {
  claim result == every k in 0..path.size - 1 {
    any piece in @pieces {
      piece.goes_along(path[k], path[k + 1]) and piece.is_posted_up_to(hardest)
    }
  }

  // Nearly every path that's asked about is a whole run, and this is much the quicker search.
  if @pieces.any(
    piece => piece.lift is none and piece.path == path and piece.is_posted_up_to(hardest)
  ) {
    return true
  }

  for k in 1..path.size {
    if not @pieces.any(
      piece => piece.is_posted_up_to(hardest) and piece.has_stretch(path[k - 1], path[k])
    ) {
      return false
    }
  }

  true
}

// The hardest grade that's posted along a path, or green if none is. Where runs share a stretch,
// the easiest of them counts. A path that leaves the runs has none.
pub fn Plan.posted_along(self, path: Path) -> Grade? {
  claim every grade: Grade {
    @has_runs_along(path, hardest: grade) == (result is some(posted) and Int(posted) <= Int(grade))
  }

  Grade.all.first_where(grade => @has_runs_along(path, hardest: grade))
}

// Whether this is a run that goes straight from one of these spots to the other.
pub spec fn Piece.goes_along(self, from: Spot, to: Spot) -> Bool {
  @lift is none and any k in 0..@path.size - 1 { @path[k] == from and @path[k + 1] == to }
}

fn Piece.has_stretch(self, from: Spot, to: Spot) -> Bool {
  if @lift is not none { return false }
  for k in 1..@path.size {
    if @path[k - 1] == from and @path[k] == to { return true }
  }

  false
}

// If the piece starts or ends partway down a run, that run becomes two, which are graded
// separately unless it's posted.
pub fn Plan.add(edit self, take piece: Piece) {
  @split_at(piece.start())
  @split_at(piece.end())
  @pieces.push(piece)
}

fn Plan.split_at(edit self, spot: Spot) {
  var lower_halves = List<Piece>()
  for edit piece in @pieces {
    cut = piece.path.find(spot) else continue
    if cut == 0 or cut == piece.path.size - 1 { continue }
    lower_halves.push(Piece { name: piece.name, path: piece.path[cut..], posted: piece.posted })
    piece.path.truncate(cut + 1)
  }

  @pieces.append(lower_halves)
}
