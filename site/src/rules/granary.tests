import json

test "a winter eats 40 kg and 5 for each duck, or all that there is" {
  var granary = Granary(), left = List<Kilograms>()
  for (harvest, ducks) in [(Kilograms(94.1), 2), (30.7, 4), (30.7, 3), (0, 2), (50.1, 2)] {
    granary.winter(:ordinary, harvest, ducks)
    left.push(granary.rice())
  }

  expect left == [44.1, 14.8, 0, 0, 0.1]
  expect granary.entries.map(entry => entry.food) == [50, 60, 45.5, 0, 50]
}

test "a granary may hold more than any one number in a save can, and is still read back" {
  var granary = Granary()
  for _ in 0..3 { granary.winter(:dry, 100_000, 2) }
  expect granary.rice() == 299_850 and json.try_decode<Granary>(json.encode(granary)) == granary
}

test "a save isn't read if its granary ever held less than nothing" {
  var granary = Granary()
  for harvest in [Kilograms(50), 90] { granary.winter(:cold, harvest, 2) }
  overdrawn = json.encode(granary).replace(`"harvest":500`, `"harvest":499`)
  expect json.try_decode<Granary>(overdrawn) is none
}

fn granary_of(rice: Kilograms) -> Granary {
  var granary = Granary()
  granary.winter(:ordinary, rice + 50, 2)
  granary
}

test "what can't be bought has its reason" {
  expect Granary().refusal(:gate, :low) == :too_dear(30)
  expect granary_of(59.9).refusal(:net, :low) == :too_dear(0.1)

  var granary = granary_of(120)
  for terrace in Terrace.all { granary.buy(:net, terrace) }
  expect granary.rice() == 0 and granary.fittings().nets == [true, true, false]
  expect Terrace.all.map(terrace => granary.refusal(:net, terrace))
    == [:already_bought, :already_bought, :no_more_nets]
}

test "a save isn't read if it has paid for a gate twice, has three nets or has overspent" {
  var granary = granary_of(200)
  granary.buy(:gate, :low)
  granary.winter(:dry, 50, 2)
  for terrace in [Terrace.high, :middle] { granary.buy(:net, terrace) }
  (right, wrong) = each(
    (`"gates":[false,false,false]`, `"gates":[false,false,true]`),
    (
      `"gates":[false,false,true],"nets":[false,false,false]`,
      `"gates":[false,false,false],"nets":[false,false,true]`,
    ),
    (`"gates":[false,false,false]`, `"gates":[true,true,false]`),
  )
  expect json.try_decode<Granary>(json.encode(granary)) == granary
  expect json.try_decode<Granary>(json.encode(granary).replace(right, wrong)) is none
}

// The purse counts in tenths of a kilogram.
type Reaping = Int where 0 <= it <= 1500
type Kept = Int where 2 <= it <= 4
type Deal = winter(Reaping, Kept) | buy(Ware, Terrace) | undo(Ware, Terrace)

test "the granary matches a plain purse, and its save is always read back" (deals: [Deal; 40]) {
  set_time_limit(120s)
  var granary = Granary(), purse = 0
  var owned = List<(Ware, Terrace)>(), returnable = List<(Ware, Terrace)>()
  for deal in deals {
    match deal {
      :winter(harvest, ducks) => {
        granary.winter(:cold, Kilograms.units(harvest), ducks)
        purse = max(0, purse + harvest - 400 - 50 * ducks)
        returnable.clear()
      }
      :buy(ware, terrace) => {
        granary.buy(ware, terrace)
        price = if ware == :gate { 300 } else { 600 }
        is_sold_out = ware == :net and owned.count(it => it.0 == :net) == 2
        if purse >= price and not is_sold_out and not owned.has((ware, terrace)) {
          purse -= price
          owned.push((ware, terrace))
          returnable.push((ware, terrace))
        }
      }
      :undo(ware, terrace) => {
        granary.undo(ware, terrace)
        if returnable.has((ware, terrace)) {
          purse += if ware == :gate { 300 } else { 600 }
          owned.retain(it => it != (ware, terrace))
          returnable.retain(it => it != (ware, terrace))
        }
      }
    }

    expect granary.rice().units == purse
    for ware in Ware.all {
      expect Terrace.all.all(it => granary.fittings().has(ware, it) == owned.has((ware, it)))
    }
  }

  expect json.try_decode<Granary>(json.encode(granary)) == granary
}
