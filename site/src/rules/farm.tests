fn harvested() -> Farm {
  var farm = Farm { seed: 1 }
  farm.start_season()
  if edit farm.season is some(season) {
    while not season.is_over() { season.advance() }
  }

  farm
}

fn keep(edit farm: Farm, birds: [Bird]) {
  for bird in 0..flock_size { farm.choose(bird, birds.has(bird)) }
  farm.start_next_year()
}

test "a year ends only once, and only with a pair to breed from" {
  var farm = harvested()
  keep(edit farm, [0])
  expect farm.phase() == :harvest and farm.year() == 1

  keep(edit farm, [0, 1])
  keep(edit farm, [2, 3])
  expect farm.phase() == :planning and farm.year() == 2
  expect farm.stock.parents().map(parent => parent.name) == ["Mochi", "Yuzu"]
  expect not farm.is_chosen.has(true)
}

test "each of four ducks that are chosen is kept, and five are too many" {
  var farm = harvested()
  birds = farm.eggs().map(parent_of)
  keep(edit farm, [0, 1, 2, 3, 4])
  expect farm.phase() == :harvest and farm.stock == founders()

  keep(edit farm, [11, 4, 1, 6])
  expect farm.stock.parents() == [4, 6, 1, 11].map(bird => birds[bird])
}

test "starting a season twice doesn't start it over" {
  var farm = harvested()
  farm.start_season()
  expect farm.phase() == :harvest
}

test "a glimpse shows the day that's asked for" {
  season = Farm { seed: 1 }.glimpse(6)
  expect season.day == 6 and season.flock.count(duck => duck.size() == :egg) == 4
}
