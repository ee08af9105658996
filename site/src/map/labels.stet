// Finds room beside each lift for its name. Sizes are in the window's pixels.
import shading { vec2 }
import ./paths { Spot }
import ./plan { Piece }
import ./resort { Resort }
import ./viewport { Viewport }

// The widest sign is the village's. style.css gives the signs and the names their looks.
const sign_width = 76
const sign_height = 28
const name_height = 16
const letter_width = 7
const name_margins = 12

// A sign's foot is this many meters above its junction, which leaves the station in view.
pub const sign_rise: F32 = 22

// How far a name stands from its lift's cable.
const gap = 7.0

// A name is tried at these shares of the way along the part of its lift that's in the window.
const shares: [F64; 9] = [0.5, 0.6, 0.4, 0.7, 0.3, 0.8, 0.2, 0.9, 0.1]

pub data Box { left: Int, top: Int, width: Int, height: Int }
pub data Label { name: Text, box: Box }
data Cable { x: F64, y: F64, dx: F64, dy: F64 }

// A junction's sign points down at this place.
pub fn sign_foot(junction: Spot, shown: Viewport) -> (F64, F64) {
  shown.to_window(junction.at() - vec2(0, sign_rise))
}

pub fn of_lifts(resort: Resort, shown: Viewport) -> List<Label> {
  window = Box { left: 0, top: 0, width: pixel(shown.width), height: pixel(shown.height) }
  signs = resort.junctions_in_use().map(id => {
    (x, y) = sign_foot(resort.junctions[id], shown)
    Box {
      left: pixel(x) - sign_width / 2,
      top: pixel(y) - sign_height,
      width: sign_width,
      height: sign_height,
    }
  })

  var names = List<Text>(), cables = List<Cable>()
  for route in resort.routes {
    if not route.is_standing_lift() { continue }
    cables.push(Cable.of(route.piece, shown).within(window) else continue)
    names.push(route.piece.name)
  }

  place(names, cables, signs.filter(sign => sign.overlaps(window)), window)
}

fn place(names: [Text], cables: [Cable], signs: [Box], window: Box) -> List<Label> {
  claim every label in result {
    every sign in signs { are_apart(label.box, sign) }
  }

  claim every later in 0..result.size {
    every earlier in 0..later { are_apart(result[later].box, result[earlier].box) }
  }

  var labels = List<Label>()
  for k, name in names {
    free = cables[k].places_for(name).filter(box => {
      window.holds(box)
        and not signs.any(sign => box.overlaps(sign))
        and not labels.any(label => box.overlaps(label.box))
    })

    // A name that touches another lift could be taken for that one's.
    clear = free.first_where(box => cables.all(cable => cable.within(box.grown_by(4)) is none))
    if (clear else free.first()) is some(box) { labels.push(Label { name, box }) }
  }

  labels
}

spec fn are_apart(a: Box, b: Box) -> Bool {
  a.left + a.width <= b.left
    or b.left + b.width <= a.left
    or a.top + a.height <= b.top
    or b.top + b.height <= a.top
}

fn Box.overlaps(self, other: Box) -> Bool {
  -@width < @left - other.left < other.width and -@height < @top - other.top < other.height
}

fn Box.holds(self, inner: Box) -> Bool {
  0 <= inner.left - @left <= @width - inner.width
    and 0 <= inner.top - @top <= @height - inner.height
}

fn Box.grown_by(self, margin: Int) -> Box {
  Box {
    left: @left - margin,
    top: @top - margin,
    width: @width + 2 * margin,
    height: @height + 2 * margin,
  }
}

fn pixel(position: F64) -> Int { position.round().to_int() else panic("not a place") }

fn Cable.of(lift: Piece, shown: Viewport) -> Cable {
  (foot, top) = (shown.to_window(lift.start().at()), shown.to_window(lift.end().at()))
  Cable { x: foot.0, y: foot.1, dx: top.0 - foot.0, dy: top.1 - foot.1 }
}

// The part of the cable that's inside a box, if it has any length.
fn Cable.within(self, box: Box) -> Cable? {
  across = try shares_between(@x, @dx, box.left, box.left + box.width)
  down = try shares_between(@y, @dy, box.top, box.top + box.height)
  (from, to) = (max(across.0, down.0), min(across.1, down.1))
  if from >= to or (@dx == 0.0 and @dy == 0.0) { return none }
  Cable { x: @x + @dx * from, y: @y + @dy * from, dx: @dx * (to - from), dy: @dy * (to - from) }
}

// How far along a move it comes between two edges, and how far along it leaves them.
fn shares_between(start: F64, move: F64, low: Int, high: Int) -> (F64, F64)? {
  if move == 0.0 {
    return if F64(low) <= start <= F64(high) { (0.0, 1.0) } else { none }
  }

  (a, b) = ((F64(low) - start) / move, (F64(high) - start) / move)
  (max(min(a, b), 0.0), min(max(a, b), 1.0))
}

// On either side of the cable, with the best first. The nearest corner of each is `gap` from it.
fn Cable.places_for(self, name: Str) -> List<Box> {
  width = name.char_count() * letter_width + name_margins
  (half_width, half_height) = (F64(width) / 2.0, F64(name_height) / 2.0)
  length = (@dx * @dx + @dy * @dy).sqrt()
  (out_x, out_y) = (-@dy / length, @dx / length)
  reach = gap + out_x.abs() * half_width + out_y.abs() * half_height
  shares.flat_map(share => [reach, -reach].map(aside => Box {
    left: pixel(@x + @dx * share + out_x * aside - half_width),
    top: pixel(@y + @dy * share + out_y * aside - half_height),
    width,
    height: name_height,
  }))
}
