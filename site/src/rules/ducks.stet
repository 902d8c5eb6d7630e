// What a duck is, and how it grows.
import ./hillside { Spot, Terrace, nest }
import ./tally { is_tally }
import ./years { YearKind }

pub const brood_size = 4
pub const flock_size = 3 * brood_size
pub const hatching_grams = 50
pub const heaviest_grams = 2400

// A duck floats in `draft` centimeters of water, and has to walk in less. Its two reaches are how
// many plots away it will go for food.
pub table DuckSize | label: Str | draft: Int | swim_reach: Int | walk_reach: Int | meals: Int
    | daily_grams: Int {
  egg       | "egg"        | 0  | 0 | 0 | 0 | 0
  hatchling | "hatchling"  | 2  | 2 | 1 | 2 | 52
  duckling  | "duckling"   | 4  | 2 | 1 | 3 | 84
  youngster | "youngster"  | 7  | 3 | 2 | 4 | 100
  grown     | "grown duck" | 10 | 4 | 2 | 5 | 70
}

pub fn DuckSize.is_at_least(self, other: DuckSize) -> Bool { Int(self) >= Int(other) }

pub fn DuckSize.floats_in(self, depth: Int) -> Bool { depth >= @draft }

pub type DuckGrams = Int where 0 <= it <= heaviest_grams

pub table size_at(grams: DuckGrams) -> DuckSize {
  0          => :egg
  1..=249    => :hatchling
  250..=749  => :duckling
  750..=1399 => :youngster
  else       => :grown
}

// Each terrace has a brood of its own, which is known by the color of its ribbons.
pub table Brood | label: Str | home: Terrace {
  blue          | "Blue"     | :high
  violet        | "Violet"   | :middle
  red           | "Red"      | :low
}

pub type Score = Int where 1 <= it <= 5
pub type Plumage = white | mallard | buff | black
pub type Sex = hen | drake

// What a duck passes on. A 3 is ordinary.
pub data Genes { appetite: Score, gentleness: Score, growth: Score, plumage: Plumage }

pub type Activity = resting | moving | eating

pub data Duck {
  name: Text,
  brood: Brood,
  sex: Sex,
  genes: Genes,
  grams: DuckGrams = 0,
  spot: Spot = nest,
  activity: Activity = :resting,
  busy_turns: Int = 0,  // How long it will be until the duck next decides something.
  is_answering_call: Bool = false,
  knows_grain: Bool = false,
  meals_today: Int = 0,
  pests_eaten: Int = 0,
  rice_spoiled: Int = 0,  // How many times it has flattened a plant or eaten its grain.
}

pub type Flock = List<Duck> where it.size == flock_size

// A bird is known by its position in the flock.
pub type Bird = Int where 0 <= it < flock_size

pub fn Duck.size(self) -> DuckSize { size_at(@grams) }

pub fn Duck.is_within_limits(self) -> Bool {
  is_tally(@busy_turns)
    and is_tally(@meals_today)
    and is_tally(@pests_eaten)
    and is_tally(@rice_spoiled)
}

// It's the bird that it was, however it has grown or moved since, and it has forgotten nothing.
pub spec fn Duck.is_still(self, before: Duck) -> Bool {
  @name == before.name
    and @brood == before.brood
    and @sex == before.sex
    and @genes == before.genes
    and @grams >= before.grams
    and (@knows_grain or not before.knows_grain)
    and @pests_eaten >= before.pests_eaten
    and @rice_spoiled >= before.rice_spoiled
}

pub fn Duck.floats_in(self, depth: Int) -> Bool { @size().floats_in(depth) }

// How many meals it would like today.
pub fn Duck.appetite(self) -> Int { max(1, @size().meals + @genes.appetite - 3) }

pub fn Duck.is_hungry(self) -> Bool { @meals_today < @appetite() }

// What the duck will weigh after a night, if it found this percentage of the meals that it wanted.
// The farmer's bran keeps even an idle duck growing.
pub fn Duck.grams_after_night(self, fullness: Int, kind: YearKind) -> DuckGrams {
  require 0 <= fullness <= 100
  claim result >= @grams

  usual = @size().daily_grams * (60 + fullness * 40 / 100) * (76 + 8 * @genes.growth) / 10_000
  min(@grams + usual * kind.percent_gained / 100, heaviest_grams)
}

pub fn Duck.sleep(edit self, kind: YearKind) {
  @grams = @grams_after_night((@meals_today * 100 / @appetite()).clamp(0, 100), kind)
  @meals_today = 0
  @busy_turns = 0
}

// A new hatchling sets off for wherever its brood has been called.
pub fn Duck.hatch(edit self) {
  if @size() != :egg { return }
  @grams = hatching_grams
  @is_answering_call = true
}
