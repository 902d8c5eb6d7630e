import json
import ./harvest
import ./helpers { at, dawn, ducks_of, noon, ordinary_eggs, play_to, season_at, with_spots }
import ./plan { first_plan }
import ./survey { survey }

fn places(season: Season) -> List<Text> {
  count = season.head_count else return []
  count.groups.map(group => "{group.roost.name} {group.birds.size}")
}

test "each brood hatches on its day, and goes to its own terrace" {
  expect places(season_at(1, dusk)) == ["egg 12"]
  expect places(season_at(2, dusk)) == ["egg 8", "low 4"]
  expect places(season_at(4, dusk)) == ["egg 8", "low 4"]
  expect places(season_at(5, dusk)) == ["egg 4", "middle 4", "low 4"]
  expect places(season_at(8, dusk)) == ["high 4", "middle 4", "low 4"]
}

test "a brood can hatch on the first morning" {
  var plan = copy first_plan
  plan.dates[0].hatching = 1
  expect places(season_at(1, dusk, plan: plan)) == ["egg 8", "high 4"]
}

test "a terrace is clean on the day that it's planted" {
  season = season_at(4, dusk)
  expect season.plan.on(:middle).planting == 4
  expect season.field.plots_of(:middle).count(plot => plot.weed is not none or plot.has_hopper) == 0
}

test "a call moves one brood, and leaves the others" {
  var season = season_at(8, dusk)
  season.call(:violet, hillside.pond)
  season.advance_to_dusk()
  expect places(season) == ["yard 4", "high 4", "low 4"]
}

test "a call to the footpath is a call to the plot beside it, and loses no bird" {
  var season = season_at(8, dusk)
  season.call(:blue, at(0, 8))
  expect season.call_of(:blue) == at(1, 8)
  season.advance_to_dusk()
  expect places(season) == ["middle 4", "low 8"]
  expect season.flock.map(duck => duck.name) == ordinary_eggs().map(egg => egg.name)
}

test "birds that dusk catches on the footpath are counted there" {
  var season = season_at(1, dusk)
  season.call(:red, hillside.nest)
  play_to(edit season, 2, dusk - 8)
  season.call(:red, at(5, 9))
  season.advance_to_dusk()
  expect places(season) == ["egg 8", "footpath 4"]
}

fn spots_of(season: Season, brood: Brood) -> List<Spot> {
  ducks_of(season, brood).map(duck => duck.spot)
}

test "a brood that's strung out along its way is carried whole, and stays in the yard" {
  var season = with_spots(season_at(10, noon), :red, [at(1, 8), at(0, 6), at(0, 3), at(1, 2)])
  season.call(:red, Terrace.high.center())
  before = copy season
  season.carry_off(:low)
  expect spots_of(season, :red) == [pond; 4] and season.flock[..8] == before.flock[..8]
  expect season.calls == [Terrace.high.center(), Terrace.middle.center(), pond]
  for _ in 0..2 * turns_per_day {
    season.advance()
    expect spots_of(season, :red).all(spot => spot.area() == :yard)
  }
}

test "a brood that's only called to a terrace, or is passing it on the footpath, isn't carried" {
  var season = with_spots(season_at(10, noon), :red, [at(1, 8), at(0, 6), at(0, 5), at(0, 4)])
  season.call(:red, Terrace.middle.center())
  before = copy season
  season.carry_off(:middle)
  expect season.flock[8..] == before.flock[8..] and season.call_of(:red) == Terrace.middle.center()
  expect spots_of(season, :violet) == [pond; 4]
}

test "eggs that were called to a terrace aren't carried off it, and walk there when they hatch" {
  var season = season_at(6, noon)
  season.call(:blue, Terrace.middle.center())
  season.carry_off(:middle)
  expect season.calls == [Terrace.middle.center(), pond, Terrace.low.center()]
  expect spots_of(season, :blue) == [hillside.nest; 4] and spots_of(season, :violet) == [pond; 4]
  for _ in 6..=8 { season.advance_to_dusk() }
  expect season.day == 8 and places(season) == ["yard 4", "middle 4", "low 4"]
  expect spots_of(season, :blue).all(spot => spot.area() == :paddy(:middle))
}

test "a duck that's carried from its meal keeps its figures, and eats grain again once it's called" {
  var season = with_spots(season_at(19, noon), :red, [at(5, 8)])
  season.flock[8] = Duck {
    ..season.flock[8],
    grams: 1300,
    knows_grain: true,
    pests_eaten: 31,
    rice_spoiled: 2,
    meals_today: 1,
    activity: :eating,
    busy_turns: 2,
  }

  expect season.field.stage(:low) == :heading and season.broods_on(:low) == [:red]
  field = copy season.field
  season.carry_off(:low)
  duck = copy season.flock[8]
  expect (duck.grams, duck.pests_eaten, duck.rice_spoiled, duck.meals_today) == (1300, 31, 2, 1)
  expect duck.knows_grain and duck.activity == :resting and season.field == field

  play_to(edit season, 20, dawn)
  expect season.field.plots_of(:low).map(plot => plot.rice.eaten)
    == field.plots_of(:low).map(plot => plot.rice.eaten)

  season.call(:red, Terrace.low.center())
  var way = [season.flock[8].spot.area()].list()
  while season.day < 22 {
    season.advance()
    area = season.flock[8].spot.area()
    if way.last() != area { way.push(area) }
  }

  expect way == [:yard, :footpath, :paddy(:low)] and season.flock[8].rice_spoiled > 2
}

test "a carry after dusk has the flock counted again, and one by day leaves last evening's count" {
  var season = season_at(8, dusk)
  season.carry_off(:middle)
  expect places(season) == ["yard 4", "high 4", "low 4"]
  expect json.try_decode<Season>(json.encode(season)) == season

  play_to(edit season, 9, dawn)
  season.carry_off(:low)
  expect places(season) == ["yard 4", "high 4", "low 4"] and spots_of(season, :red) == [pond; 4]
}

test "a player who carries the ducks off as soon as they're a danger loses no plant" {
  set_time_limit(120s)
  var plan = copy first_plan
  plan.dates[1].hatching = 3
  for seed in 1..=30 {
    var season = Season(plan, ordinary_eggs(), u32(seed))
    while season.day < 10 {
      if survey(season, :middle).alert == :trampling { season.carry_off(:middle) }
      season.advance()
    }

    expect season.field.plots_of(:middle).all(plot => plot.rice.damage() == 0)

    // With seed 4, the brood is still too small to do harm when the seedlings become young rice.
    expect (season.call_of(:violet) == pond) == (seed != 4)
  }
}

test "a duck that's called in can tread on a plant before there's an urgent warning to carry it at" {
  set_time_limit(120s)
  var losses = 0
  for seed in 1..=10 {
    var season = season_at(11, dawn, seed: u32(seed))
    season.call(:red, Terrace.high.center())
    while survey(season, :high).alert == :called_in { season.advance() }
    expect survey(season, :high).alert == :trampling
    if season.field.plots_of(:high).any(plot => plot.rice.damage() > 0) { losses += 1 }
  }

  expect losses > 0
}

test "a season ends after its last evening, and then stands still" {
  var season = season_at(30, dusk)
  expect season.day == 30 and not season.is_over()
  season.advance_to_dusk()
  ended = copy season
  season.advance()
  expect season.is_over() and season == ended
}

test "skipping from evening to evening gives the same season as waiting" {
  set_time_limit(120s)
  var skipped = season_at(1, dusk), waited = season_at(1, dusk)
  while not skipped.is_over() {
    skipped.advance_to_dusk()
    for _ in 0..turns_per_day { waited.advance() }
    expect skipped == waited
  }
}

type Order = call(Brood, Spot) | water(Terrace, Depth) | carry_off(Terrace) | wait

test "whatever the player does, every evening counts all twelve birds" (
  plan: Plan,
  seed: u32,
  orders: [Order; 6],
) {
  set_time_limit(120s)
  var season = Season(plan, ordinary_eggs(), seed)
  for order in orders {
    match order {
      :call(brood, spot) => season.call(brood, spot)
      :water(terrace, depth) => season.set_depth(terrace, depth)
      :carry_off(terrace) => season.carry_off(terrace)
      :wait => {}
    }

    season.advance_to_dusk()
    expect season.head_count?.roll().sorted() == [0, 1, 2, 3, 4, 5, 6, 7, 8, 9, 10, 11]
  }
}

// An evening whose next day has this weather.
fn eve_of(weather: Weather, take season: Season) -> Season {
  season.advance_to_dusk()
  while season.weather(season.day + 1) != weather or season.day == 1 {
    if season.is_over() { panic("that weather never comes") }
    season.advance_to_dusk()
  }

  season
}

test "a dry year's terraces start at 3 cm, and each stops at what the others have left" {
  var season = eve_of(:hot, Season(first_plan, ordinary_eggs(), 1, kind: :dry))
  expect season.field.depths == [3, 3, 3] and season.spare_water() == 1
  season.set_depth(:low, 12)
  expect season.field.depths == [3, 3, 4] and season.spare_water() == 0
  season.set_depth(:high, 0)
  season.set_depth(:low, 12)
  expect season.field.depths == [0, 3, 7]
  season.advance_to_dusk()
  expect season.field.depths == [0, 1, 5] and season.spare_water() == 4
}

test "the weather leaves the water behind a gate alone, and the player can still set it" {
  (weather, ungated) = each((Weather.rain, 8), (Weather.hot, 3))
  fittings = Fittings { gates: [false, false, true] }
  var season =
    eve_of(weather, Season(first_plan, ordinary_eggs(), 1, kind: :cold, fittings: fittings))
  for terrace in Terrace.all { season.set_depth(terrace, 5) }
  season.advance_to_dusk()
  expect season.field.depths == [ungated, ungated, 5]
  season.set_depth(:low, 9)
  expect season.field.depth(:low) == 9
}

test "a save isn't read if grain under a net has been eaten" {
  season = season_at(30, dusk)
  expect harvest.reap(season.field, :low).eaten > 0
  saved = json.encode(season).replace(`"nets":[false,false,false]`, `"nets":[false,false,true]`)
  expect json.try_decode<Season>(saved) is none
}

test "a dry year's save isn't read if it has more than 10 cm of water" {
  saved = json.encode(Season(first_plan, ordinary_eggs(), 1, kind: :dry))
  expect ["[3,3,4]", "[3,4,4]"].map(
    depths => json.try_decode<Season>(saved.replace("[3,3,3]", depths)) is not none
  ) == [true, false]
}

test "a season that's saved at any turn of the day is read back as it was" {
  var season = season_at(4, dusk)
  season.call(:red, hillside.pond)
  for _ in 0..=turns_per_day {
    expect json.try_decode<Season>(json.encode(season)) == season
    season.advance()
  }
}

test "a save isn't read if its count misses a bird, repeats one or misplaces one" {
  saved = json.encode(season_at(2, dusk))
  (right, wrong) = each(
    ("[8,9,10,11]", "[8,9,10]"),
    ("[8,9,10,11]", "[7,8,9,10,11]"),
    (`"roost":"low"`, `"roost":"yard"`),
  )
  expect json.try_decode<Season>(saved) is not none
  expect json.try_decode<Season>(saved.replace(right, wrong)) is none
}
