import ./helpers { duck_of }

fn nights_to_reach(size: DuckSize, meals: Int, growth: Score = 3) -> Int {
  var duck = duck_of(:egg), nights = 0
  duck.genes.growth = growth
  duck.hatch()
  while duck.size() != size {
    duck.meals_today = meals
    duck.sleep()
    nights += 1
  }

  nights
}

test "a well fed duck passes through each size" {
  expect nights_to_reach(:duckling, 9) == 4
  expect nights_to_reach(:youngster, 9) == 10
  expect nights_to_reach(:grown, 9) == 17
}

test "hunger and breeding change how fast it grows" {
  expect nights_to_reach(:duckling, 0) == 7
  expect nights_to_reach(:youngster, 9, growth: 5) == 9
  expect nights_to_reach(:youngster, 9, growth: 1) == 12
}

test "an egg doesn't grow, and a duck doesn't hatch twice" {
  var egg = duck_of(:egg), duck = duck_of(:grown)
  egg.sleep()
  duck.hatch()
  expect egg.grams == 0 and duck.grams == 1600
}

expect duck_of(:duckling).floats_in(4) and not duck_of(:duckling).floats_in(3)
