// How hard a run is, and who can ski it.
import json { Json }

pub table Grade | label: Str {
  green         | "Green"
  blue          | "Blue"
  red           | "Red"
  black         | "Black"
}

pub Grade is Json

// `pace` is how many meters the slowest such guest covers in a tick, with their stops.
pub table Ability | label: Str      | hardest: Grade | pace: Pace {
  beginner        | "Beginners"     | :green         | 12
  intermediate    | "Intermediates" | :blue          | 14
  advanced        | "Advanced"      | :red           | 16
  expert          | "Experts"       | :black         | 18
}

pub type Pace = Int where 1 <= it <= 100

// A slope is a percentage: the meters dropped in a hundred traveled across the map.
pub table grade_of_slope(slope: Size) -> Grade {
  0..=25  => :green
  26..=40 => :blue
  41..=60 => :red
  else    => :black
}

pub fn Ability.can_ski(self, grade: Grade) -> Bool { Int(grade) <= Int(@hardest) }

// Grades a run by the steepest of its stretches.
pub fn grade_of_run(slopes: [Size]) -> Grade {
  // A run is open to just those who could ski every stretch of it.
  claim every ability: Ability {
    ability.can_ski(result) == every slope in slopes { can_hold(ability, slope) }
  }

  grade_of_slope(slopes.max() else 0)
}

pub spec fn can_hold(ability: Ability, slope: Int) -> Bool {
  match ability {
    :beginner => slope <= 25
    :intermediate => slope <= 40
    :advanced => slope <= 60
    :expert => true
  }
}

expect grade_of_run([10, 25, 3]) == :green
expect grade_of_run([10, 61, 3]) == :black
