const mild = Night { terrace: :low, day: 3, depth: 4 }

fn gain(plot: Plot, night: Night) -> Int {
  var grown = copy plot, dice = Dice { state: 1 }
  _ = grown.pass_night(night, edit dice)
  grown.rice.promise - plot.rice.promise
}

test "each trouble costs a seedling some of its night's growth" {
  seedling = Plot { rice: Rice(1) }
  expect gain(seedling, mild) == 50
  expect gain(Plot { ..seedling, weed: :leafy }, mild) == 34
  expect gain(Plot { ..seedling, has_hopper: true, has_snail: true }, mild) == 24
  expect gain(seedling, Night { ..mild, depth: 8 }) == 32
  expect gain(seedling, Night { ..mild, depth: 0 }) == 38
  expect gain(seedling, Night { ..mild, terrace: :middle }) == 15
  expect gain(seedling, Night { ..mild, terrace: :middle, day: 4 }) == 50
}

test "manure feeds the plant" { expect gain(Plot { rice: Rice(1), manure: 1 }, mild) == 60 }

test "every trouble at once stops a plant, and takes nothing from it" {
  plot = Plot { rice: Rice(1), weed: :rank, has_hopper: true }
  expect gain(plot, Night { terrace: :high, day: 1, depth: 12 }) == 0
}

fn sprouts_in(depth: Depth, age: rice.Age) -> Int {
  var dice = Dice { state: 5 }, sprouts = 0
  for _ in 0..1000 {
    var plot = Plot { rice: Rice(age) }
    _ = plot.pass_night(Night { ..mild, depth }, edit dice)
    if plot.weed is not none { sprouts += 1 }
  }

  sprouts
}

test "deep water smothers weeds, and none grow before planting" {
  expect sprouts_in(12, 3) * 3 < sprouts_in(0, 3)
  expect sprouts_in(0, -5) == 0
}
