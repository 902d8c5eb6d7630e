fn harvested() -> Farm {
  var farm = Farm { seed: 1 }
  farm.start_season()
  if edit farm.season is some(season) {
    while not season.is_over() { season.advance() }
  }

  farm
}

test "a year ends only once, and only with a pair to breed from" {
  var farm = harvested()
  birds = farm.eggs().map(breeding.parent_of)
  farm.start_next_year(birds[..1])
  expect farm.phase() == :harvest and farm.year() == 1

  farm.start_next_year(birds[..2])
  farm.start_next_year(birds[2..4])
  expect farm.phase() == :planning and farm.year() == 2
  expect farm.stock.parents().map(parent => parent.name) == ["Mochi", "Yuzu"]
}

test "each of four ducks that are chosen is kept, and five are too many" {
  var farm = harvested()
  birds = farm.eggs().map(breeding.parent_of)
  farm.start_next_year(birds[..5])
  expect farm.phase() == :harvest and farm.stock == founders()

  farm.start_next_year([11, 4, 1, 6].map(bird => birds[bird]))
  expect farm.stock.parents() == [4, 6, 11, 1].map(bird => birds[bird])
}

test "starting a season twice doesn't start it over" {
  var farm = harvested()
  farm.start_season()
  expect farm.phase() == :harvest
}

test "a glimpse shows the day that's asked for" {
  season = Farm { seed: 1 }.glimpse(6)
  expect season.day == 6 and season.flock.count(duck => duck.size() == :egg) == 4
}
