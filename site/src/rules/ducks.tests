import ./helpers { duck_of }

fn nights_to_reach(size: DuckSize, meals: Int, growth: Score = 3) -> Int {
  var duck = duck_of(:egg), nights = 0
  duck.genes.growth = growth
  duck.hatch()
  while duck.size() != size {
    duck.meals_today = meals
    duck.sleep(:ordinary)
    nights += 1
  }

  nights
}

test "a well fed duck passes through each size" {
  expect nights_to_reach(:duckling, 9) == 4
  expect nights_to_reach(:youngster, 9) == 10
  expect nights_to_reach(:grown, 9) == 17
}

test "hunger and breeding change how fast it grows" {
  expect nights_to_reach(:duckling, 0) == 7
  expect nights_to_reach(:youngster, 9, growth: 5) == 9
  expect nights_to_reach(:youngster, 9, growth: 1) == 12
}

test "in a cold year a duck gains 60% of what it usually would, rounded down" {
  expect YearKind.all.map(kind => duck_of(:hatchling).grams_after_night(100, kind) - 100)
    == [52, 52, 31, 52]

  var duck = duck_of(each(DuckSize.hatchling, :duckling, :youngster, :grown))
  duck.genes.growth = each(1, 2, 3, 4, 5)
  for fullness in 0..=100 {
    usual = duck.grams_after_night(fullness, :ordinary) - duck.grams
    expect duck.grams_after_night(fullness, :cold) - duck.grams == usual * 6 / 10
  }
}

test "an egg doesn't grow, and a duck doesn't hatch twice" {
  var egg = duck_of(:egg), duck = duck_of(:grown)
  egg.sleep(:ordinary)
  duck.hatch()
  expect egg.grams == 0 and duck.grams == 1600
}

expect duck_of(:duckling).floats_in(4) and not duck_of(:duckling).floats_in(3)

// The claims take a duck's size from `size`, so they can't notice a slip in it.
test "each size begins and ends at its own weight" {
  sizes =
    [0, 1, 249, 250, 749, 750, 1399, 1400].map(grams => Duck { ..duck_of(:egg), grams }.size())
  expect sizes
    == [:egg, :hatchling, :hatchling, :duckling, :duckling, :youngster, :youngster, :grown]
}

test "a duck is hungry until it has had its day's meals, and again in the morning" {
  var duck = Duck { ..duck_of(:duckling), meals_today: 2 }
  expect duck.is_hungry()
  duck.meals_today = 3
  expect not duck.is_hungry()
  duck.genes.appetite = 4
  expect duck.is_hungry()

  duck = Duck { ..duck_of(:hatchling), meals_today: 1 }
  duck.genes.appetite = 1
  expect not duck.is_hungry()
  duck.sleep(:ordinary)
  expect duck.is_hungry()
}
