// A rice plant. Other modules can't write its fields, so the functions here are the only ways that
// it can be harmed, and each of them asks for the size of the duck that's doing it.
import json { Json }
import ./ducks { DuckSize }
import ./weights { Grams }

pub const ripe_age = 22
pub const grain_eater = DuckSize.youngster

const flattened_by_a_step = 20
const eaten_in_a_meal = 10

pub table Stage | label: Str    | shallowest: Int | deepest: Int {
  unplanted     | "Not planted" | 0               | 12
  seedling      | "Seedlings"   | 2               | 5
  tillering     | "Young rice"  | 3               | 8
  tall          | "Tall rice"   | 5               | 12
  heading       | "Green grain" | 3               | 8
  ripe          | "Ripe grain"  | 0               | 12
}

// A plant's age is in days, and is negative until it's planted.
pub fn stage_at(age: Int) -> Stage {
  if age < 0 { return :unplanted }
  match age {
    0..=4 => :seedling
    5..=10 => :tillering
    11..=16 => :tall
    else => if age < ripe_age { :heading } else { :ripe }
  }
}

pub fn Stage.has_grain(self) -> Bool { self is :heading | :ripe }

pub fn Stage.is_growing(self) -> Bool { self is not :unplanted | :ripe }

// The smallest duck that can harm a plant at this stage, if any can.
pub table smallest_danger(stage: Stage) -> DuckSize? {
  :seedling           => :duckling
  :tillering          => :youngster
  :heading or :ripe   => grain_eater
  :unplanted or :tall => none
}

pub fn can_damage(size: DuckSize, stage: Stage) -> Bool {
  size.is_at_least(smallest_danger(stage) else return false)
}

// These are the promises that the page makes to the player, worded without the table.
claim every stage: Stage {
  not can_damage(:egg, stage) and not can_damage(:hatchling, stage)
}

claim every stage: Stage { can_damage(:duckling, stage) == (stage == :seedling) }

claim every stage: Stage {
  can_damage(:youngster, stage) == (stage != :unplanted and stage != :tall)
    and can_damage(:grown, stage) == can_damage(:youngster, stage)
}

pub type Percent = Int where 0 <= it <= 100
pub type Age = Int where -100 <= it <= 100

// `promise` is the grain that the plant has grown enough to bear.
pub type Rice {
  pub readonly age: Age,
  pub readonly promise: Grams = 0,
  pub readonly flattened: Percent = 0,
  pub readonly eaten: Percent = 0,
}
  claim @flattened + @eaten <= 100
  claim @promise.is_within_limits()

pub Rice is Json

pub fn Rice.new(age: Age) -> Rice { Rice { age } }

pub fn Rice.stage(self) -> Stage { stage_at(@age) }

pub fn Rice.damage(self) -> Int { @flattened + @eaten }

pub fn Rice.intact(self) -> Percent { 100 - @damage() }

pub fn Rice.has_grain(self) -> Bool { @stage().has_grain() and @intact() > 0 }

// The plant has been neither harmed nor mended.
pub spec fn Rice.is_as_whole_as(self, before: Rice) -> Bool {
  @flattened == before.flattened and @eaten == before.eaten
}

// A duck of this size treads on the plant. Returns whether that did any harm.
pub fn Rice.tread(edit self, size: DuckSize) -> Bool {
  claim result == (@damage() > old @damage())
  claim if result { can_damage(size, @stage()) } else { identical(self, old self) }
  claim @age == old @age and @promise == old @promise

  if not can_damage(size, @stage()) or @stage().has_grain() or @intact() == 0 { return false }
  @flattened += min(flattened_by_a_step, @intact())
  true
}

// A duck of this size makes a meal of the grain, if it can reach any.
pub fn Rice.peck(edit self, size: DuckSize) {
  claim identical(self, old self) or can_damage(size, @stage())
  claim @age == old @age and @promise == old @promise

  if can_damage(size, @stage()) and @has_grain() { @eaten += min(eaten_in_a_meal, @intact()) }
}

// The plant is a day older, is unharmed since, and has kept all that it had grown.
pub spec fn Rice.is_a_night_on_from(self, before: Rice) -> Bool {
  @age == min(before.age + 1, 100) and @is_as_whole_as(before) and @promise >= before.promise
}

// A night passes. A bad one adds little or nothing, but it never takes anything away.
pub fn Rice.grow(edit self, grams: Grams) {
  claim @is_a_night_on_from(old self)

  if @stage().is_growing() { @promise = @promise.added(max(grams, 0)) }
  @age = min(@age + 1, 100)
}
