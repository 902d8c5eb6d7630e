const mild = Night { terrace: :low, day: 3, depth: 4, kind: :ordinary }

fn gain(plot: Plot, night: Night) -> Grams {
  var grown = copy plot, dice = Dice { state: 1 }
  _ = grown.pass_night(night, edit dice)
  grown.rice.promise - plot.rice.promise
}

test "each trouble costs a seedling some of its night's growth" {
  seedling = Plot { rice: Rice(1) }
  expect gain(seedling, mild) == 50
  expect gain(Plot { ..seedling, weed: :leafy }, mild) == 34
  expect gain(Plot { ..seedling, has_hopper: true, has_snail: true }, mild) == 24
  expect gain(seedling, Night { ..mild, depth: 8 }) == 32
  expect gain(seedling, Night { ..mild, depth: 0 }) == 38
  expect gain(seedling, Night { ..mild, terrace: :middle }) == 15
  expect gain(seedling, Night { ..mild, terrace: :middle, day: 4 }) == 50
}

test "manure feeds the plant" { expect gain(Plot { rice: Rice(1), manure: 1 }, mild) == 60 }

test "every trouble at once stops a plant, and takes nothing from it" {
  plot = Plot { rice: Rice(1), weed: :rank, has_hopper: true }
  expect gain(plot, Night { ..mild, terrace: :high, day: 1, depth: 12 }) == 0
}

fn sprouts_in(depth: Depth, age: rice.Age) -> Int {
  var dice = Dice { state: 5 }, sprouts = 0
  for _ in 0..1000 {
    var plot = Plot { rice: Rice(age) }
    _ = plot.pass_night(Night { ..mild, depth }, edit dice)
    if plot.weed is not none { sprouts += 1 }
  }

  sprouts
}

test "deep water smothers weeds, and none grow before planting" {
  expect sprouts_in(12, 3) * 3 < sprouts_in(0, 3)
  expect sprouts_in(0, -5) == 0
}

test "in a cold year each terrace warms a day later" {
  (terrace, warm_day) = each((Terrace.high, 8), (Terrace.middle, 5), (Terrace.low, 2))
  nights = [warm_day - 1, warm_day].map(day => Night { ..mild, terrace, day, kind: :cold })
  expect nights.map(night => gain(Plot { rice: Rice(1) }, night)) == [15, 50]
}

test "hoppers come six times as often in a hopper year, and as usual in the others" {
  (terrace, percent) = each((Terrace.high, 6), (Terrace.middle, 12), (Terrace.low, 7))
  for kind in YearKind.all {
    var dice = Dice { state: 5 }, hoppers = 0
    for _ in 0..10_000 {
      var plot = Plot { rice: Rice(3) }
      _ = plot.pass_night(Night { ..mild, terrace, kind }, edit dice)
      if plot.has_hopper { hoppers += 1 }
    }

    expect (hoppers - 100 * percent * (if kind == :hopper { 6 } else { 1 })).abs() < 100
  }
}
