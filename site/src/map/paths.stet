// Lines on the map, and how the ground rises and falls along them.
import fields
import json { Json }
import shading { Vec2, vec2 }
import ./terrain

// A run's path has a point about this often, and the slope of each such stretch is measured.
pub const stretch_meters: F32 = 30

type Across = Int where 0 <= it <= 7200
type Down = Int where 0 <= it <= 3600

// A place in whole meters, so that two paths that meet have exactly the same end.
pub data Spot { x: Across, y: Down }
pub Spot is Json
pub Spot is fields.Fields

pub type Path = List<Spot> where it.size >= 2

pub fn Spot.near(at: Vec2) -> Spot {
  Spot { x: at.x.round().to_int_clamped(0, 7200), y: at.y.round().to_int_clamped(0, 3600) }
}

pub fn Spot.at(self) -> Vec2 { vec2(F32(@x), F32(@y)) }

pub fn Spot.height(self) -> F32 { terrain.height_at(@at()) }

pub fn Spot.distance_to(self, other: Vec2) -> F32 { (@at() - other).length() }

pub fn meters(path: [Spot]) -> Size {
  length(path.map(spot => spot.at())).to_int_clamped(0, 1_000_000)
}

fn length(points: [Vec2]) -> F32 {
  var sum: F32 = 0
  for k in 1..points.size { sum += (points[k] - points[k - 1]).length() }
  sum
}

pub fn distance_to(path: [Spot], at: Vec2) -> F32 {
  var nearest: F32 = 1e9
  for k in 1..path.size {
    nearest = min(nearest, terrain.distance_to_segment(at, path[k - 1].at(), path[k].at()))
  }

  nearest
}

// How steeply each stretch drops.
pub fn slopes(path: Path) -> List<Size> {
  claim result.size == path.size - 1
  claim every k, slope in result { slope == slope_between(path[k], path[k + 1]) }

  heights = path.map(spot => spot.height())
  List.filled_by(path.size - 1, k => {
    percent(heights[k] - heights[k + 1], max(path[k].distance_to(path[k + 1].at()), 1))
  })
}

pub spec fn slope_between(from: Spot, to: Spot) -> Size {
  percent(from.height() - to.height(), max(from.distance_to(to.at()), 1))
}

// A slope is rounded up, so that no run is graded too easy. A climb has none.
fn percent(drop: F32, across: F32) -> Size {
  spec exact = F64(drop) * 100.0 / F64(across)
  claim if 0 <= drop <= 10_000 and 1 <= across <= 10_000 and exact <= 999.0 {
    exact - 0.001 <= F64(result) <= exact + 1.001
  }

  claim if -10_000 <= drop <= 0 and 1 <= across <= 10_000 { result == 0 }

  (drop / across * 100).ceil().to_int_clamped(0, 1000)
}

// How far each point is above the lowest one before it.
pub fn climbs(path: [Spot]) -> List<F32> {
  var lowest: F32 = 1e9
  path.map(spot => {
    height = spot.height()
    lowest = min(lowest, height)
    height - lowest
  })
}

// A smooth path of even stretches that follows these points, and has the same two ends.
pub fn through(points: [Vec2]) -> Path {
  require points.size >= 2

  evenly_spaced(rounded(rounded(rounded(points)))).map(at => Spot.near(at))
}

// Cuts off each corner, as in Chaikin's algorithm.
fn rounded(points: [Vec2]) -> List<Vec2> {
  var cut: List<Vec2> = [points[0]]
  for k in 1..points.size {
    cut.push(points[k - 1].mix(points[k], 0.25))
    cut.push(points[k - 1].mix(points[k], 0.75))
  }

  cut + [points[points.size - 1]]
}

fn evenly_spaced(points: [Vec2]) -> List<Vec2> {
  count = (length(points) / stretch_meters).round().to_int_clamped(1, 100_000)
  gap = length(points) / F32(count)
  var spaced: List<Vec2> = [points[0]], passed: F32 = 0
  for k in 1..points.size {
    step = (points[k] - points[k - 1]).length()
    while spaced.size < count and F32(spaced.size) * gap < passed + step {
      spaced.push(points[k - 1].mix(points[k], (F32(spaced.size) * gap - passed) / step))
    }

    passed += step
  }

  spaced + [points[points.size - 1]]
}

test "a path keeps its ends, and has no long stretch" (a: Spot, b: Spot, c: Spot) {
  path = through([a.at(), b.at(), c.at()])
  expect path[0] == a and path[path.size - 1] == c
  for k in 1..path.size { expect path[k].distance_to(path[k - 1].at()) < 47 }
}

test "a slope is the meters dropped in a hundred, rounded up, and a climb has none" {
  (high, low) = (Spot { x: 3900, y: 1000 }, Spot { x: 3960, y: 1080 })
  expect 0 <= F32(slopes([high, low])[0]) - (high.height() - low.height()) < 1
  expect slopes([low, high]) == [0]
}

// A height that wasn't a number would give a slope of 0, and so a green run.
test "every place on the map has a height, between the valley floor and the highest summit" {
  for x in 0..=7200 by 20 {
    for y in 0..=3600 by 20 { expect 1200 < Spot { x, y }.height() < 2700 }
  }
}
