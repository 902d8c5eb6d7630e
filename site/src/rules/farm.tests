import json

fn harvested() -> Farm {
  var farm = Farm { seed: 1 }
  farm.start_season()
  if edit farm.season is some(season) {
    while not season.is_over() { season.advance() }
  }

  farm
}

fn keep(edit farm: Farm, birds: [Bird]) {
  for bird in 0..flock_size { farm.choose(bird, birds.has(bird)) }
  farm.start_next_year()
}

test "a year ends only once, and only with a pair to breed from" {
  var farm = harvested()
  keep(edit farm, [0])
  expect farm.phase() == :harvest and farm.year() == 1

  keep(edit farm, [0, 1])
  keep(edit farm, [2, 3])
  expect farm.phase() == :planning and farm.year() == 2
  expect farm.stock.parents().map(parent => parent.name) == ["Mochi", "Yuzu"]
  expect not farm.is_chosen.has(true)
}

test "each of four ducks that are chosen is kept, and five are too many" {
  var farm = harvested()
  birds = farm.eggs().map(parent_of)
  keep(edit farm, [0, 1, 2, 3, 4])
  expect farm.phase() == :harvest and farm.stock == founders()

  keep(edit farm, [11, 4, 1, 6])
  expect farm.stock.parents() == [4, 6, 1, 11].map(bird => birds[bird])
}

test "year 1 is ordinary, and each later one is as foretold, hard, and unlike the last" {
  var farm = harvested(), kinds: List<YearKind> = [farm.kind]
  ended = json.encode(farm.season).replace(json.encode(farm.season?.field.depths), "[0,0,0]")
  for year in 1..=20 {
    foretold = farm.next_kind()
    keep(edit farm, if year % 2 == 0 { [0, 1] } else { [2, 5, 7] })
    expect farm.kind == foretold and farm.kind != kinds[year - 1]
    kinds.push(farm.kind)
    farm.season = json.decode<Season>(ended.replace("ordinary", farm.kind.name))
  }

  expect kinds[0] == :ordinary and kinds.count(kind => kind == :ordinary) == 1
  expect YearKind.all.all(kind => kinds.has(kind))
}

test "no day of a dry year or its glimpse has rain" (seed: u32) {
  set_time_limit(120s)
  var farm = Farm { seed, kind: :dry }
  glimpse = farm.glimpse(1)
  farm.start_season()
  for day in 1..=season_days {
    expect glimpse.weather(day) != :rain and farm.season?.weather(day) is some(:fair | :hot)
  }
}

test "the market shuts as the season starts, and what was bought is there for good" {
  var farm = Farm { seed: 1 }
  farm.granary.winter(:ordinary, 200, 2)
  farm.buy(:net, :middle)
  bought = Fittings { nets: [false, true, false] }
  expect farm.glimpse(1).field.fittings == bought

  farm.start_season()
  while farm.phase() == :growing { farm.tend(:skip_to_evening) }
  ended = copy farm
  farm.buy(:gate, :low)
  farm.undo(:net, :middle)
  expect farm == ended and farm.season?.field.fittings == bought

  keep(edit farm, [0, 1])
  farm.undo(:net, :middle)
  expect farm.phase() == :planning and farm.fittings() == bought
}

test "starting a season twice doesn't start it over" {
  var farm = harvested()
  farm.start_season()
  expect farm.phase() == :harvest
}

test "a glimpse shows the day that's asked for" {
  season = Farm { seed: 1 }.glimpse(6)
  expect season.day == 6 and season.flock.count(duck => duck.size() == :egg) == 4
}

fn minded_depths(kind: YearKind, day: Day) -> [Depth; 3] {
  var season = Season(first_plan, Farm { seed: 1 }.eggs(), 1, kind: kind)
  for _ in 0..day { season.advance_to_dusk() }
  mind_water(edit season)
  season.field.depths
}

test "a glimpse gives the rice as much water as it likes, and shares a dry year's by need" {
  expect [1, 7, 12].map(day => minded_depths(:ordinary, day)) == [[8, 8, 5], [5, 5, 8], [8, 8, 8]]
  expect [7, 12, 24].map(day => minded_depths(:dry, day)) == [[4, 3, 3], [3, 3, 4], [4, 3, 3]]
}

// Where each number is in a save, with the name of the field that it belongs to.
fn numbers_in(save: Str) -> List<(Text, Int, Int)> {
  var found = List<(Text, Int, Int)>(), start = 0
  for i in 1..save.size {
    if save[i].is_digit() and not save[i - 1].is_digit() { start = i }
    if save[i - 1].is_digit() and not save[i].is_digit() {
      name_end = save[..start].find_last('"') else panic("a number has no name")
      name_start = save[..name_end].find_last('"') else panic("a name has no start")
      found.push(("{save[name_start + 1..name_end]}", start, i))
    }
  }

  found
}

// It names no weight or tally, so it also covers one that's added later.
test "a save isn't read if any number but its luck is over 1,000,000, or any but an age is below 0" {
  set_time_limit(120s)
  var farm = Farm { ..harvested(), early_harvests: [40, 61] }
  farm.granary.winter(:cold, 94.1, 2)
  save = json.encode(farm)
  numbers = numbers_in(save).filter(((name, _, _)) => name is not "seed" | "weather_seed" | "state")
  expect numbers.size > 600 and json.try_decode<Farm>(save) is not none

  var let_in = Set<Text>()
  for (name, start, end) in numbers {
    for number in [if name == "age" { -101 } else { -1 }, 1_000_001] {
      edited = "{save[..start]}{number}{save[end..]}"
      if json.try_decode<Farm>(edited) is not none { let_in.add(name) }
    }
  }

  expect let_in == Set<Text>()
}

// The farm after a reload.
fn reread(farm: Farm) -> Farm? { json.try_decode<Farm>(json.encode(farm)) }

test "a save whose tallies are all at the limit plays on into the next year, and is always read back" {
  set_time_limit(120s)
  var farm = Farm { seed: 1, early_harvests: [40] }
  farm.start_season()
  var save = json.encode(farm)
  for (name, start, end) in reverse numbers_in(save) {
    if name is "busy_turns" | "meals_today" | "pests_eaten" | "rice_spoiled" | "promise" | "manure"
        | "weeds" | "bugs" | "water" | "cold" | "harvests" {
      save = "{save[..start]}1000000{save[end..]}"
    }
  }

  farm = json.decode<Farm>(save)
  while farm.phase() == :growing {
    farm.tend(:skip_to_evening)
    expect reread(farm) == farm
  }

  season = farm.season else panic("the year isn't over")
  expect season.field.plots.all(plot => plot.rice.promise == 1_000_000)
  expect season.flock.all(duck => duck.pests_eaten == 1_000_000 and duck.rice_spoiled == 1_000_000)
  keep(edit farm, [0, 1])
  expect farm.year() == 3 and reread(farm) == farm
}

test "whatever is planned and ordered, the save is read back" (
  plan: Plan,
  seed: u32,
  kind: YearKind,
  orders: [Order; 8],
) {
  set_time_limit(120s)
  var farm = Farm { seed, kind, plan }
  farm.start_season()
  for order in orders {
    for _ in 0..4 { farm.tend(:skip_to_evening) }
    farm.tend(order)
    expect reread(farm) == farm
  }

  keep(edit farm, [0, 1])
  expect farm.year() == 2 and reread(farm) == farm
}
