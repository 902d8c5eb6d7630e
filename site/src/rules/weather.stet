// A season's weather, and what it does to the water.
import ./luck
import ./years { YearKind }

pub const deepest_water = 12

// All that the three terraces can have between them in a dry year.
pub const dry_year_water = 10

// Water is measured in centimeters.
pub type Depth = Int where 0 <= it <= deepest_water

// `rise` is how much the water changes by the morning of such a day.
pub table Weather | label: Str | rise: Int {
  fair            | "Fair"     | 0
  hot             | "Hot"      | -2
  rain            | "Rain"     | 3
}

// The first two days are always fair, to give the player time to look round.
pub fn weather_on(seed: u32, day: Int, kind: YearKind) -> Weather {
  claim if kind == :dry { result != :rain }

  if day <= 2 { return :fair }
  var dice = luck.weather_dice(seed, day)
  match dice.below(100) {
    0..=16 => if kind == :dry { :fair } else { :rain }
    17..=41 => :hot
    else => :fair
  }
}

pub fn Weather.depth_after(self, depth: Depth) -> Depth { (depth + @rise).clamp(0, deepest_water) }

expect Weather.rain.depth_after(4) == 7 and Weather.rain.depth_after(11) == 12
expect Weather.hot.depth_after(4) == 2 and Weather.hot.depth_after(1) == 0

test "a dry year has an ordinary one's weather, with fair days for the rainy ones" (seed: u32) {
  for day in 1..=30 {
    usual = weather_on(seed, day, :ordinary)
    expect weather_on(seed, day, :dry) == if usual == :rain { :fair } else { usual }
    expect weather_on(seed, day, :hopper) == usual and weather_on(seed, day, :cold) == usual
  }
}
