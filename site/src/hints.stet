// Points the player toward a route, without giving the very aim away.
import ./laying/survey { HalfDegrees }
import ./levels { Level }
import ./stars { Progress }

// An aim, in degrees, that reaches the eye without steering.
pub table winning_aim(level: Level) -> F64 {
  :tap_water       => 80.0
  :round_carafe    => 88.0
  :on_the_rocks    => 30.0
  :grenadine       => 40.0
  :cats_chandelier => 67.0
  :soda            => 75.0
  :glass_bridge    => 71.0
  :proposal        => 72.0
}

// An aim, in degrees, from which the table's special star can be won.
pub table special_aim(level: Level) -> F64 {
  :tap_water       => 73.0
  :round_carafe    => 98.0
  :on_the_rocks    => 32.5
  :grenadine       => -137.0
  :cats_chandelier => 67.0
  :soda            => 80.0
  :glass_bridge    => 62.0
  :proposal        => 85.0
}

// A range of bearings, ten degrees wide.
pub data Hint { from: F64, to: F64, is_for_special: Bool }

// What a player who asks for a hint is told.
pub type Advice = aim_within(Hint) | no_way

pub fn hint_for(level: Level, progress: Progress) -> Hint {
  is_for_special = progress.has(level, :seen) and not progress.has(level, :special)
  aim = if is_for_special { special_aim(level) } else { winning_aim(level) }
  from = ((aim - 1.0) / 5.0).floor() * 5.0
  Hint { from, to: from + 10.0, is_for_special }
}

// For a laid table, where these are the aims that reach the eye.
pub fn hint_among(winning: [HalfDegrees]) -> Hint? {
  claim (result is none) == winning.is_empty()
  claim if result is some(hint) {
    hint.to - hint.from == 10.0
      and -180.0 <= hint.from <= 170.0
      and any half_degrees in winning { hint.from <= F64(half_degrees) / 2.0 <= hint.to }
  }

  half_degrees = try winning.get(winning.size / 2)

  // It stays within the ends of the slider.
  from = ((half_degrees - 2).floor_div(10) * 5).clamp(-180, 170)
  Hint { from: F64(from), to: F64(from + 10), is_for_special: false }
}
