import ./ducks { DuckSize, Score }
import ./helpers { at, duck_of, field_of, plot_at }
import ./weather { Depth }

// Runs this many turns. The duck never fills up.
fn forage(edit duck: Duck, edit field: Field, call: Spot, turns: Int, seed: u32 = 3) {
  var dice = Dice { state: seed }
  for _ in 0..turns {
    duck.meals_today = 0
    take_turn(edit duck, edit field, call, 0, edit dice)
  }
}

// Each try has a fresh field, so that the duck doesn't run out of plants to harm.
fn damage_by(size: DuckSize, age: Int, depth: Depth, gentleness: Score = 3) -> Int {
  var damage = 0
  for seed in 0..20 {
    var duck = duck_of(size, at(5, 2)), field = field_of(age, depth)
    duck.genes.gentleness = gentleness
    forage(edit duck, edit field, at(5, 2), 30, seed: u32(seed))
    damage += field.plots.sum(plot => plot.rice.damage())
  }

  damage
}

test "a duck goes to a weed, eats it and leaves manure" {
  var duck = duck_of(:duckling, at(5, 2)), field = field_of(8, 6)
  field.plots[plot_at(7, 2)].weed = :leafy
  forage(edit duck, edit field, at(5, 2), 3)
  expect duck.spot == at(7, 2) and duck.activity == :eating and duck.pests_eaten == 1
  expect field.plots[plot_at(7, 2)].weed is none and field.plots[plot_at(7, 2)].manure == 3
}

// Where a hatchling goes first, with each of twenty dice, if the only food is at `food`.
fn first_steps(from: Spot, call: Spot, food: Spot, depth: Depth) -> List<Spot> {
  List.filled_by(20, seed => {
    var duck = duck_of(:hatchling, from), field = field_of(12, depth)
    field.plots[plot_at(food.column, food.row)].has_hopper = true
    forage(edit duck, edit field, call, 1, seed: u32(seed))
    duck.spot
  })
}

test "a duck's reach is measured from where it is, and not from its flag" {
  // The food is three plots from the flag. It's two from the duck, which can swim but not walk
  // that.
  expect first_steps(at(6, 2), at(5, 2), at(8, 2), 2).all(spot => spot == at(7, 2))
  expect first_steps(at(6, 2), at(5, 2), at(8, 2), 1).any(spot => spot.column < 6)

  // The food is beside the flag, and three plots from the duck, which only potters.
  expect first_steps(at(3, 2), at(5, 2), at(6, 2), 2).any(spot => spot.column == 3)
}

test "a called duck crosses the hillside, and stays where it was called" {
  var duck = duck_of(:hatchling, at(9, 1)), field = field_of(8, 0)
  duck.is_answering_call = true
  forage(edit duck, edit field, at(9, 9), 30)
  expect not duck.is_answering_call and duck.spot.area() == :paddy(:low)
  forage(edit duck, edit field, at(9, 9), 200)
  expect duck.spot.area() == :paddy(:low) and duck.spot.column >= 6
}

test "rice suffers from just the ducks that are too large for it" {
  sizes = DuckSize.all
  expect sizes.map(size => damage_by(size, 2, 0) > 0) == [false, false, true, true, true]
  expect sizes.map(size => damage_by(size, 7, 0) > 0) == [false, false, false, true, true]
  expect sizes.map(size => damage_by(size, 13, 0) > 0) == [false, false, false, false, false]
  expect sizes.map(size => damage_by(size, 19, 0) > 0) == [false, false, false, true, true]
}

test "a duck flattens less when it floats, and when it's gentle" {
  expect damage_by(:duckling, 2, 4) * 2 < damage_by(:duckling, 2, 3)
  expect damage_by(:duckling, 2, 3, gentleness: 5) * 2 < damage_by(:duckling, 2, 3, gentleness: 1)
}

// A grown duck's long stay on the high terrace, which has a net and a weed.
fn under_a_net(age: Int, knows_grain: Bool) -> (Duck, Field) {
  var duck = Duck { ..duck_of(:grown, at(5, 2)), knows_grain }, field = field_of(age, 4)
  field.fittings.nets[0] = true
  field.plots[plot_at(6, 2)].weed = :rank
  forage(edit duck, edit field, at(5, 2), 1000)
  (duck, field)
}

test "a duck weeds under a net, and neither discovers nor eats the grain" {
  knows_grain = each(false, true)
  (duck, field) = under_a_net(each(17, 22), knows_grain)
  expect duck.knows_grain == knows_grain and duck.pests_eaten == 1 and duck.rice_spoiled == 0
  expect field.plots.all(plot => plot.rice.damage() == 0)
}

test "a net doesn't stop a duck flattening seedlings or young rice" {
  (_, field) = under_a_net(each(2, 7), false)
  expect field.plots.any(plot => plot.rice.flattened > 0)
}
