import ./ducks { Duck }
import ./helpers { at, duck_of, field_of, ordinary_eggs, plot_at }
import ./plan { first_plan }

// A first morning on which the red brood are these birds.
fn season_of_reds(reds: [Duck]) -> Season {
  var flock = ordinary_eggs()
  for i, duck in reds { flock[8 + i] = duck }
  Season(first_plan, flock, 1)
}

test "a brood is described by its largest birds" {
  mixed =
    season_of_reds([DuckSize.duckling, :youngster, :duckling, :duckling].map(size => duck_of(size)))
  expect describe_brood(mixed, :red) == "1 youngster, 3 smaller"
  expect describe_brood(mixed, :blue) == "hatches on day 8"
  expect describe_brood(season_of_reds(List.filled(4, duck_of(:grown))), :red) == "4 grown ducks"
}

test "a plot's description says who can eat what's there" {
  var field = field_of(2, 4)
  edit plot = field.plots[plot_at(3, 5)]
  plot.weed = :leafy
  plot.has_hopper = true
  _ = plot.rice.tread(:duckling)
  expect describe_spot(field, at(3, 5))
    == "Seedlings · 20% flattened · hoppers (any duck) · leafy weeds (ducklings and up)"
  expect describe_spot(field, at(4, 5)) == "Seedlings"
}

test "a duck's description gives its reach in the water that it's in" {
  duck = duck_of(:grown, at(5, 5))
  expect describe_duck(duck, field_of(2, 10))
    == "Mochi, a grown duck of 1,600 g · swims up to 4 plots for food"
  expect describe_duck(Duck { ..duck, knows_grain: true }, field_of(2, 9))
    == "Mochi, a grown duck of 1,600 g · walks up to 2 plots for food · knows about the grain"
  expect describe_duck(duck_of(:duckling, at(6, 0)), field_of(2, 9))
    == "Mochi, a duckling of 400 g · not on a terrace"
}
