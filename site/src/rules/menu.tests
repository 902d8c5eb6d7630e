import ./helpers { at, duck_of, field_of, plot_at }
import ./rice { Rice }

fn choice(size: DuckSize, field: Field, spot: Spot = at(5, 2)) -> Food? {
  choose_meal(duck_of(size, spot), field, spot, 0)?.food
}

test "a larger duck can tackle a larger weed" {
  var field = field_of(12, 12)
  for (weed, expected) in [
    (plots.Weed.sprout, [false, true, true, true, true]),
    (plots.Weed.leafy, [false, false, true, true, true]),
    (plots.Weed.rank, [false, false, false, true, true]),
  ] {
    field.plots[plot_at(5, 2)].weed = weed
    expect DuckSize.all.map(size => choice(size, field) is not none) == expected
  }
}

test "a youngster swims three plots for a meal, but walks only two" {
  var field = field_of(12, 7)
  field.plots[plot_at(8, 2)].has_snail = true
  expect choice(:youngster, field) == :snail
  expect choice(:youngster, field, at(4, 2)) is none

  field.depths[0] = 6
  expect choice(:youngster, field) is none
  expect choice(:youngster, field, at(6, 2)) == :snail
}

test "a duck doesn't stray far from the call, even for food in reach" {
  var field = field_of(12, 12)
  field.plots[plot_at(7, 2)].weed = :rank
  duck = duck_of(:grown, at(6, 2))
  expect choose_meal(duck, field, at(4, 2), 0)?.food == :rank
  expect choose_meal(duck, field, at(3, 2), 0) is none
}

test "food just over a wall is out of reach" {
  var field = field_of(12, 12)
  field.plots[plot_at(1, 4)].has_hopper = true
  expect choice(:grown, field, at(1, 3)) is none
  expect choice(:grown, field, at(0, 4)) is none
  expect choice(:grown, field, at(1, 5)) == :hopper
}

test "a duck that has discovered the grain likes it better than weeds" {
  var field = field_of(18, 12), duck = duck_of(:youngster, at(5, 2))
  field.plots[plot_at(5, 2)].weed = :rank
  expect choose_meal(duck, field, duck.spot, 0)?.food == :rank
  duck.knows_grain = true
  expect choose_meal(duck, field, duck.spot, 0)?.food == :grain
}

fn foods_in(plot: Plot) -> List<Food> { Food.all.filter(food => food.is_in(plot)) }

// The claims share `is_in` with the code, so they can't notice a slip in it.
test "a plot offers just the foods that are in it" {
  bare = Plot { rice: Rice(16) }
  expect foods_in(bare).is_empty()
  expect foods_in(Plot { ..bare, weed: :sprout }) == [:sprout]
  expect foods_in(Plot { ..bare, weed: :leafy, has_hopper: true }) == [:hopper, :leafy]
  expect foods_in(Plot { ..bare, weed: :rank, has_snail: true }) == [:snail, :rank]

  var in_ear = Plot { rice: Rice(17) }
  for _ in 0..9 { in_ear.rice.peck(:grown) }
  expect foods_in(in_ear) == [:grain]
  in_ear.rice.peck(:grown)
  expect foods_in(in_ear).is_empty()
}
