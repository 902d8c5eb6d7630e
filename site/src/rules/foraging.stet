// One turn in a duck's day: it answers a call, goes after a meal, or potters about.
import ./dice { Dice }
import ./ducks { Duck }
import ./field { Field }
import ./hillside { Spot, columns, plot_count, plots_per_terrace, rows_per_terrace, spot_of }
import ./menu { Food, Meal, choose_meal, may_choose }
import ./plots { Plot }
import ./rice { can_damage }
import ./tally

const turns_to_eat = 2
const nights_of_manure = 3
const chance_to_find_grain = 3

// How far from a call an idle duck strays.
const idle_range = 2

// Whatever has happened to this plot, a duck that was there and was large enough did it.
spec fn is_work_of(duck: Duck, spot: Spot, before: Plot, after: Plot) -> Bool {
  duck.spot == spot
    and (after.rice.is_as_whole_as(before.rice) or can_damage(duck.size(), before.rice.stage()))
    and after.rice.flattened >= before.rice.flattened
    and after.rice.eaten >= before.rice.eaten
    and every food: Food {
      food.is_in(after) == food.is_in(before) or (food.is_in(before) and food.fits(duck.size()))
    }
}

// The duck is hungry, and is neither busy nor still on its way to a call.
spec fn is_seeking_food(duck: Duck, call: Spot) -> Bool {
  has_arrived = duck.spot.area() == call.area() and duck.spot.distance(call) <= 1
  duck.size() != :egg
    and duck.is_hungry()
    and duck.busy_turns <= 0
    and (has_arrived or not duck.is_answering_call)
}

// The duck has come a step nearer to the meal, or it was there already and has eaten.
spec fn went_for(meal: Meal, before: Duck, after: Duck) -> Bool {
  goal = spot_of(meal.plot)
  if before.spot == goal {
    after.spot == goal and after.meals_today == before.meals_today + 1
  } else {
    after.spot.distance(goal) < before.spot.distance(goal)
      and after.meals_today == before.meals_today
  }
}

// One helping of this food has gone from the plot, and no other food has.
spec fn is_eaten(food: Food, before: Plot, after: Plot) -> Bool {
  (after.rice.eaten > before.rice.eaten) == (food == :grain) and every pest: Food {
    pest == :grain or pest.is_in(after) == (pest.is_in(before) and pest != food)
  }
}

spec fn is_uneaten(before: Plot, after: Plot) -> Bool {
  after.rice.eaten == before.rice.eaten
    and every food: Food { food.is_in(after) == food.is_in(before) }
}

// Between these two fields, other ducks may have had their turns too. So a duck has to go for a
// meal only if one is still there afterward, and any that it goes for was there beforehand.
pub spec fn has_foraged(before: Duck, after: Duck, call: Spot, was: Field, now: Field) -> Bool {
  chooser = Duck { ..before, knows_grain: after.knows_grain }
  has_a_choice = is_seeking_food(before, call)
    and any meal: Meal { may_choose(chooser, now, call, meal) }
  (not has_a_choice and after.meals_today == before.meals_today) or any meal: Meal {
    may_choose(chooser, was, call, meal) and went_for(meal, before, after)
  }
}

// A duck that's in the yard doesn't leave while its flag is there too.
pub spec fn stays_in_yard(before: Duck, after: Duck, call: Spot) -> Bool {
  before.spot.area() != :yard or call.area() != :yard or after.spot.area() == :yard
}

// A duck comes onto a terrace only if its flag is there.
pub spec fn enters_by_call(before: Duck, after: Duck, call: Spot) -> Bool {
  area = after.spot.area()
  area is not :paddy(_) or area == before.spot.area() or area == call.area()
}

pub fn take_turn(edit duck: Duck, edit field: Field, call: Spot, whim: u8, edit dice: Dice) {
  proved require duck.is_within_limits() and field.is_within_limits()
  claim duck.is_within_limits() and field.is_within_limits()
  claim duck.is_still(old duck) and duck.grams == old duck.grams
  claim duck.spot.is_a_step_from(old duck.spot)
  claim stays_in_yard(old duck, duck, call)
  claim enters_by_call(old duck, duck, call)
  claim identical(field, Field { ..old field, plots: field.plots })
  claim every i in 0..plot_count {
    spec before = (old field.plots)[i]
    field.plots[i].rice.age == before.rice.age
      and field.plots[i].rice.promise == before.rice.promise
      and (identical(field.plots[i], before)
        or is_work_of(duck, spot_of(i), before, field.plots[i]))
  }

  // A duck that wants food, and has some in reach of where it is, goes for one such meal. No other
  // duck eats. Grain that it discovers in this very turn counts.
  claim {
    spec chooser = Duck { ..old duck, knows_grain: duck.knows_grain }
    if is_seeking_food(old duck, call)
        and any meal: Meal { may_choose(chooser, old field, call, meal) } {
      any meal: Meal {
        may_choose(chooser, old field, call, meal)
          and went_for(meal, old duck, duck)
          and (duck.meals_today == old duck.meals_today
            or is_eaten(meal.food, (old field.plots)[meal.plot], field.plots[meal.plot]))
      }
    } else {
      duck.meals_today == old duck.meals_today
    }
  }

  // Food goes only as a meal.
  claim if duck.meals_today == old duck.meals_today {
    every i in 0..plot_count { is_uneaten((old field.plots)[i], field.plots[i]) }
  }

  // No plant that has its grain is flattened.
  claim every i in 0..plot_count {
    spec was = (old field.plots)[i].rice
    not was.stage().has_grain() or field.plots[i].rice.flattened == was.flattened
  }

  // No grain under a net is eaten.
  claim every i in 0..plot_count {
    not field.fittings.nets[i / plots_per_terrace]
      or field.plots[i].rice.eaten == (old field.plots)[i].rice.eaten
  }

  // The grain is discovered only by a duck that stands in it and is large enough to eat it, and
  // never under a net.
  claim if duck.knows_grain and not old duck.knows_grain {
    Food.grain.fits(duck.size())
      and (old duck.spot).plot() is some(plot)
      and (old field.plots)[plot].rice.has_grain()
      and not field.fittings.nets[plot / plots_per_terrace]
  }

  if duck.size() == :egg { return }
  if duck.busy_turns > 0 {
    duck.busy_turns -= 1
    return
  }

  if duck.spot.area() == call.area() and duck.spot.distance(call) <= 1 {
    duck.is_answering_call = false
  }

  if duck.is_answering_call { return hurry_toward(edit duck, edit field, call, edit dice) }

  notice_grain(edit duck, field, edit dice)
  choice = if duck.is_hungry() { choose_meal(duck, field, call, whim) } else { none }
  meal = choice else return potter(edit duck, edit field, call, edit dice)
  if duck.spot == spot_of(meal.plot) {
    eat(edit duck, edit field.plots[meal.plot], meal.food)
  } else {
    amble_toward(edit duck, edit field, spot_of(meal.plot), edit dice)
  }
}

fn notice_grain(edit duck: Duck, field: Field, edit dice: Dice) {
  plot = duck.spot.plot() else return
  if field.is_netted(plot) { return }
  is_tempting = field.plots[plot].rice.has_grain() and Food.grain.fits(duck.size())
  if is_tempting and dice.chance(chance_to_find_grain) { duck.knows_grain = true }
}

fn eat(edit duck: Duck, edit plot: Plot, food: Food) {
  match food {
    :sprout | :leafy | :rank => plot.weed = none
    :hopper => plot.has_hopper = false
    :snail => plot.has_snail = false
    :grain => plot.rice.peck(duck.size())
  }

  if food == :grain {
    duck.rice_spoiled = tally.added(duck.rice_spoiled, 1)
  } else {
    duck.pests_eaten = tally.added(duck.pests_eaten, 1)
  }

  plot.manure = nights_of_manure
  duck.meals_today += 1
  duck.activity = :eating
  duck.busy_turns = turns_to_eat
}

// With nothing to eat in reach, a duck rests, or drifts about near the call.
fn potter(edit duck: Duck, edit field: Field, call: Spot, edit dice: Dice) {
  goal = Spot {
    column: (call.column + dice.below(2 * idle_range + 1) - idle_range).clamp(1, columns),
    row: (call.row + dice.below(3) - 1).clamp(0, 3 * rows_per_terrace),
  }

  if goal.area() == call.area() and dice.chance(if duck.is_hungry() { 80 } else { 35 }) {
    amble_toward(edit duck, edit field, goal, edit dice)
  } else {
    duck.activity = :resting
    duck.busy_turns = 1
  }
}

// A step takes a foraging duck twice as long if it has to walk.
fn amble_toward(edit duck: Duck, edit field: Field, goal: Spot, edit dice: Dice) {
  hurry_toward(edit duck, edit field, goal, edit dice)
  duck.busy_turns = if duck.floats_in(field.depth_at(duck.spot)) { 0 } else { 1 }
}

fn hurry_toward(edit duck: Duck, edit field: Field, goal: Spot, edit dice: Dice) {
  duck.spot = duck.spot.step_toward(goal)
  duck.activity = :moving
  plot = duck.spot.plot() else return
  if dice.chance(clumsiness(duck, field)) and field.plots[plot].rice.tread(duck.size()) {
    duck.rice_spoiled = tally.added(duck.rice_spoiled, 1)
  }
}

// The percentage of its steps in which a duck comes down on a plant.
fn clumsiness(duck: Duck, field: Field) -> Int {
  ordinary = if duck.floats_in(field.depth_at(duck.spot)) { 20 } else { 70 }
  ordinary * (6 - duck.genes.gentleness) / 3
}
