import ./helpers { field_of }

// A plant that has gained 50 g on each of this many nights since it was planted.
fn grown_for(nights: Int) -> Rice {
  var rice = Rice(0)
  for _ in 0..nights { rice.grow(50) }
  rice
}

test "flattened and eaten shares come off a plant's grain" {
  var rice = Rice(0)
  _ = rice.tread(:grown)
  for _ in 0..22 { rice.grow(50) }
  rice.peck(:grown)
  rice.peck(:grown)
  rice.peck(:grown)
  expect reap_plant(rice) == Crop { reaped: 550, flattened: 220, eaten: 330 }
}

expect reap_plant(grown_for(22)) == Crop { reaped: 1100 }
expect reap_plant(grown_for(20)) == Crop { reaped: 700, green: 300 }
expect reap_plant(grown_for(10)) == Crop { green: 500 }

test "the harvest is the sum of its terraces" {
  var field = field_of(0, 4)
  field.plots[29].rice = grown_for(22)
  field.plots[30].rice = grown_for(20)
  field.plots[89].rice = grown_for(22)
  expect Terrace.all.map(terrace => reap(field, terrace).reaped) == [1100, 700, 1100]
  expect "{weigh(field)}" == "2.9"
  expect worst_trouble(field) == :green

  field.setbacks[0].water = 200
  field.setbacks[2].water = 200
  expect worst_trouble(field) == :water

  // Only each terrace's tally has a limit, and not their sum.
  field.setbacks = [Setbacks { weeds: 400_000, bugs: 500_000 }; 3]
  expect worst_trouble(field) == :bugs
}

expect [Kilograms(49.9), 50, 74.9, 75, 95].map(grade_of) == [:lean, :fair, :fair, :fine, :bumper]
