// One turn in a duck's day: it answers a call, goes after a meal, or potters about.
import ./dice { Dice }
import ./ducks { Duck }
import ./field { Field }
import ./hillside { Spot, columns, plot_count, rows_per_terrace, spot_of }
import ./menu { Food, choose_meal }
import ./plots { Plot }
import ./rice { can_damage }

const turns_to_eat = 2
const nights_of_manure = 3
const chance_to_find_grain = 3

// How far from a call an idle duck strays.
const idle_range = 2

// Whatever has happened to this plot, a duck that was there and was large enough did it.
spec fn is_work_of(duck: Duck, spot: Spot, before: Plot, after: Plot) -> Bool {
  duck.spot == spot
    and (after.rice.damage() == before.rice.damage()
      or can_damage(duck.size(), before.rice.stage()))
    and every food: Food {
      not food.is_in(before) or food.is_in(after) or food.fits(duck.size())
    }
}

pub fn take_turn(edit duck: Duck, edit field: Field, call: Spot, whim: u8, edit dice: Dice) {
  claim duck.name == old duck.name and duck.grams == old duck.grams
  claim duck.spot.distance(old duck.spot) <= 1
  claim every i in 0..plot_count {
    spec before = (old field.plots)[i]
    field.plots[i].rice.age == before.rice.age
      and field.plots[i].rice.promise == before.rice.promise
      and (identical(field.plots[i], before)
        or is_work_of(duck, spot_of(i), before, field.plots[i]))
  }

  if duck.size() == :egg { return }
  if duck.busy_turns > 0 {
    duck.busy_turns -= 1
    return
  }

  if duck.spot.area() == call.area() and duck.spot.distance(call) <= 1 {
    duck.is_answering_call = false
  }

  if duck.is_answering_call { return hurry_toward(edit duck, edit field, call, edit dice) }

  notice_grain(edit duck, field, edit dice)
  choice = if duck.is_hungry() { choose_meal(duck, field, call, whim) } else { none }
  meal = choice else return potter(edit duck, edit field, call, edit dice)
  if duck.spot == spot_of(meal.plot) {
    eat(edit duck, edit field.plots[meal.plot], meal.food)
  } else {
    amble_toward(edit duck, edit field, spot_of(meal.plot), edit dice)
  }
}

fn notice_grain(edit duck: Duck, field: Field, edit dice: Dice) {
  plot = duck.spot.plot() else return
  is_tempting = field.plots[plot].rice.has_grain() and Food.grain.fits(duck.size())
  if is_tempting and dice.chance(chance_to_find_grain) { duck.knows_grain = true }
}

fn eat(edit duck: Duck, edit plot: Plot, food: Food) {
  match food {
    :sprout | :leafy | :rank => plot.weed = none
    :hopper => plot.has_hopper = false
    :snail => plot.has_snail = false
    :grain => plot.rice.peck(duck.size())
  }

  if food == :grain { duck.rice_spoiled += 1 } else { duck.pests_eaten += 1 }
  plot.manure = nights_of_manure
  duck.meals_today += 1
  duck.activity = :eating
  duck.busy_turns = turns_to_eat
}

// With nothing to eat in reach, a duck rests, or drifts about near the call.
fn potter(edit duck: Duck, edit field: Field, call: Spot, edit dice: Dice) {
  goal = Spot {
    column: (call.column + dice.below(2 * idle_range + 1) - idle_range).clamp(1, columns),
    row: (call.row + dice.below(3) - 1).clamp(0, 3 * rows_per_terrace),
  }

  if goal.area() == call.area() and dice.chance(if duck.is_hungry() { 80 } else { 35 }) {
    amble_toward(edit duck, edit field, goal, edit dice)
  } else {
    duck.activity = :resting
    duck.busy_turns = 1
  }
}

// A step takes a foraging duck twice as long if it has to walk.
fn amble_toward(edit duck: Duck, edit field: Field, goal: Spot, edit dice: Dice) {
  hurry_toward(edit duck, edit field, goal, edit dice)
  duck.busy_turns = if duck.floats_in(field.depth_at(duck.spot)) { 0 } else { 1 }
}

fn hurry_toward(edit duck: Duck, edit field: Field, goal: Spot, edit dice: Dice) {
  duck.spot = duck.spot.step_toward(goal)
  duck.activity = :moving
  plot = duck.spot.plot() else return
  if dice.chance(clumsiness(duck, field)) and field.plots[plot].rice.tread(duck.size()) {
    duck.rice_spoiled += 1
  }
}

// The percentage of its steps in which a duck comes down on a plant.
fn clumsiness(duck: Duck, field: Field) -> Int {
  ordinary = if duck.floats_in(field.depth_at(duck.spot)) { 20 } else { 70 }
  ordinary * (6 - duck.genes.gentleness) / 3
}
