import json
import test_tabs { BrowserTab }
import ../art/layout { place }
import ../art/puppets { station }
import ../helpers { color_at, open_saved, open_season, point_at }
import ../rules/farm { Farm }
import ../rules/helpers as fixtures { at, farm_with, plot_at, with_field }

with test_tabs

fn brightness(tab: BrowserTab, point: Point) -> Int {
  (r, g, b) = color_at(tab, point)
  r + g + b
}

test "a weed is painted in its own plot, and no other" {
  season = Farm(1).glimpse(1)
  var field = copy season.field
  field.plots[plot_at(8, 5)].weed = :rank
  tab = open_saved(farm_with(with_field(season, json.encode(field))))
  is_dark = [at(8, 5), at(7, 5), at(8, 6), at(8, 2)].map(
    spot => brightness(tab, place(spot).plus(0.0, -3.0)) < 280
  )
  expect is_dark == [true, false, false, false]
}

test "each duck is painted where the rules have it" {
  season = Farm(1).glimpse(2)
  tab = open_saved(farm_with(season))
  for bird in 8..12 {
    // Every hatchling is some shade of yellow, and nothing else on the water is.
    (r, _, b) = color_at(tab, station(season.flock[bird], bird).plus(0.0, -4.0))
    expect r > b + 40
  }
}

test "pointing lights up the plots that ducks called there would feed in" {
  tab = open_season()
  spots = [at(5, 1), at(6, 1), at(2, 4)]
  before = spots.map(spot => brightness(tab, place(spot).plus(10.0, 0.0)))
  point_at(tab, place(at(2, 3)))
  after = spots.map(spot => brightness(tab, place(spot).plus(10.0, 0.0)))
  expect [0, 1, 2].map(i => after[i] > before[i] + 30) == [true, false, false]
}
