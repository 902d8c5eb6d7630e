// One plot of a terrace: a rice plant, the pests around it, and what happens there overnight.
import ./dice { Dice }
import ./hillside { Terrace, plot_count }
import ./rice { Rice }
import ./weather { Depth }
import ./weights { Grams }
import ./years { YearKind }

// What a plant adds to its promise in a night when nothing holds it back.
const nightly_grams: Grams = 50
const manure_grams: Grams = 10
const hopper_grams: Grams = 12
const snail_grams: Grams = 14
const cold_grams: Grams = 35
const grams_per_wrong_centimeter: Grams = 6

pub table Weed | grams_lost: Grams {
  sprout       | 4
  leafy        | 16
  rank         | 32
}

pub data Plot {
  rice: Rice,
  weed: Weed? = none,
  has_hopper: Bool = false,
  has_snail: Bool = false,
  manure: Int = 0,  // How many more nights it will feed the plant.
}

pub type Plots = List<Plot> where it.size == plot_count

// Nothing has turned up here since, unless the rice was already in.
pub spec fn Plot.is_kept_clean_since(self, before: Plot) -> Bool {
  before.rice.age >= 0
    or ((@weed is none or before.weed is not none)
      and (not @has_hopper or before.has_hopper)
      and (not @has_snail or before.has_snail))
}

// The grain that was never grown, by what was to blame.
pub data Setbacks { weeds: Grams = 0, bugs: Grams = 0, water: Grams = 0, cold: Grams = 0 }

pub fn Setbacks.is_within_limits(self) -> Bool {
  @weeds.is_within_limits()
    and @bugs.is_within_limits()
    and @water.is_within_limits()
    and @cold.is_within_limits()
}

pub fn Setbacks.total(self) -> Grams { @weeds + @bugs + @water + @cold }

pub fn Setbacks.add(edit self, other: Setbacks) {
  @weeds = @weeds.added(other.weeds)
  @bugs = @bugs.added(other.bugs)
  @water = @water.added(other.water)
  @cold = @cold.added(other.cold)
}

// What the night is like on a plot's terrace.
pub data Night { terrace: Terrace, day: Int, depth: Depth, kind: YearKind }

// What will hold the plant back tonight. Together they can't cost more than a night's growth.
pub fn Plot.setbacks(self, night: Night) -> Setbacks {
  claim 0 <= result.total() <= nightly_grams

  stage = @rice.stage()
  if not stage.is_growing() { return Setbacks {} }

  wrong_by = max(0, max(stage.shallowest - night.depth, night.depth - stage.deepest))
  bug_grams =
    (if @has_hopper { hopper_grams } else { 0 }) + (if @has_snail { snail_grams } else { 0 })
  cold = if night.day < night.terrace.warm_day(night.kind) { cold_grams } else { 0 }
  water = min(wrong_by * grams_per_wrong_centimeter, nightly_grams - cold)
  weeds = min(@weed?.grams_lost else 0, nightly_grams - cold - water)
  bugs = min(bug_grams, nightly_grams - cold - water - weeds)
  Setbacks { weeds, bugs, water, cold }
}

// Grows the rice and then the pests. Returns what held the rice back.
pub fn Plot.pass_night(edit self, night: Night, edit dice: Dice) -> Setbacks {
  claim @rice.is_a_night_on_from(old @rice)
  claim @is_kept_clean_since(old self)

  (setbacks, is_planted) = (@setbacks(night), @rice.stage() != :unplanted)
  @rice.grow(nightly_grams - setbacks.total() + (if @manure > 0 { manure_grams } else { 0 }))
  @manure = max(@manure - 1, 0)

  // The mud is raked clean for planting, so nothing gets a start on the rice.
  if not is_planted { return setbacks }
  @weed = weed_after_night(@weed, night, edit dice)
  if dice.chance(8 * night.terrace.bugginess / 100 * night.kind.hoppers) { @has_hopper = true }
  if night.depth >= 6 and dice.chance(3) { @has_snail = true }
  setbacks
}

// Deep water smothers weed seeds, though it does nothing to a weed that's already up.
fn weed_after_night(weed: Weed?, night: Night, edit dice: Dice) -> Weed? {
  match weed {
    none => {
      chance = (44 - 3 * night.depth) * night.terrace.weediness / 100
      if dice.chance(chance) { :sprout } else { none }
    }
    some(:sprout) => if dice.chance(55) { :leafy } else { :sprout }
    some(:leafy) => if dice.chance(30) { :rank } else { :leafy }
    some(:rank) => :rank
  }
}
