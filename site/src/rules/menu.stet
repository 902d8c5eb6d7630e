// What a duck may eat, and which of those things it picks.
import ./ducks { Duck, DuckSize }
import ./field { Field }
import ./hillside { PlotIndex, Spot, plot_count, plots_per_terrace, spot_of }
import ./plots { Plot }
import ./rice { grain_eater }

// Ducks feed no more than this many plots from where they were called.
pub const earshot = 3

// `smallest` is the smallest duck that can manage the food.
pub table Food | label: Str     | smallest: DuckSize | appeal: Int {
  sprout       | "weed sprouts" | :hatchling         | 0
  hopper       | "hoppers"      | :hatchling         | 3
  leafy        | "leafy weeds"  | :duckling          | 4
  snail        | "snails"       | :youngster         | 5
  rank         | "rank weeds"   | :youngster         | 6
  grain        | "grain"        | grain_eater        | 12
}

pub data Meal { plot: PlotIndex, food: Food }

pub fn Food.fits(self, size: DuckSize) -> Bool { size.is_at_least(@smallest) }

// Small birds never take on the large weeds, the snails or the grain.
claim every food: Food {
  not food.fits(:egg) and food.fits(:youngster) and food.fits(:grown)
}

claim every food: Food { food.fits(:hatchling) == (food is :sprout | :hopper) }
claim every food: Food { food.fits(:duckling) == (food is :sprout | :hopper | :leafy) }

pub fn Food.is_in(self, plot: Plot) -> Bool {
  match self {
    :sprout => plot.weed == :sprout
    :leafy => plot.weed == :leafy
    :rank => plot.weed == :rank
    :hopper => plot.has_hopper
    :snail => plot.has_snail
    :grain => plot.rice.has_grain()
  }
}

// How many plots away the duck will go for food, from where it is now.
pub fn reach(duck: Duck, field: Field) -> Int {
  size = duck.size()
  if duck.floats_in(field.depth_at(duck.spot)) { size.swim_reach } else { size.walk_reach }
}

// A duck can't reach over a wall, however near the other side is.
pub fn can_reach(duck: Duck, field: Field, spot: Spot) -> Bool {
  spot.area() == duck.spot.area() and duck.spot.distance(spot) <= reach(duck, field)
}

pub fn is_on_menu(duck: Duck, field: Field, call: Spot, meal: Meal) -> Bool {
  claim result == may_choose(duck, field, call, meal)

  meal.food.is_in(field.plots[meal.plot])
    and meal.food.fits(duck.size())
    and can_reach(duck, field, spot_of(meal.plot))
    and call.distance(spot_of(meal.plot)) <= earshot
    and (meal.food != :grain or (duck.knows_grain and not field.is_netted(meal.plot)))
}

// Ducks like large food that's close to them, and close to where they were called. `whim` differs
// from duck to duck, so that a brood doesn't all chase the same weed.
fn temptation(duck: Duck, meal: Meal, call: Spot, whim: Int) -> Int {
  spot = spot_of(meal.plot)
  meal.food.appeal - 4 * duck.spot.distance(spot) - 2 * call.distance(spot) + (meal.plot + whim) % 4
}

// The rule on what a duck may choose, for claims to use. It's worded apart from `is_on_menu` and
// its helpers, so that a slip in those can't change the rule too.
pub spec fn may_choose(duck: Duck, field: Field, call: Spot, meal: Meal) -> Bool {
  (spot, size) = (spot_of(meal.plot), duck.size())
  is_afloat = field.depths[meal.plot / plots_per_terrace] >= size.draft
  meal.food.is_in(field.plots[meal.plot])
    and Int(size) >= Int(meal.food.smallest)
    and spot.area() == duck.spot.area()
    and duck.spot.distance(spot) <= (if is_afloat { size.swim_reach } else { size.walk_reach })
    and call.distance(spot) <= earshot
    and (meal.food != :grain or duck.knows_grain)
    and (meal.food != :grain or not field.fittings.nets[meal.plot / plots_per_terrace])
}

pub fn choose_meal(duck: Duck, field: Field, call: Spot, whim: u8) -> Meal? {
  claim if result is some(meal) { may_choose(duck, field, call, meal) }

  // A duck goes without only if there's nothing for it.
  claim if result is none {
    every meal: Meal { not may_choose(duck, field, call, meal) }
  }

  var best: Meal? = none, best_temptation = 0
  for plot in 0..plot_count {
    invariant if best is none {
      every meal: Meal { meal.plot >= plot or not may_choose(duck, field, call, meal) }
    }

    if not can_reach(duck, field, spot_of(plot)) { continue }
    for food in Food.all {
      meal = Meal { plot, food }
      if not is_on_menu(duck, field, call, meal) { continue }
      score = temptation(duck, meal, call, whim)
      if best is none or score > best_temptation { (best, best_temptation) = (meal, score) }
    }
  }

  best
}
