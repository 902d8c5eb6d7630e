import json
import ./breeding { founders }
import ./ducks { Brood, DuckSize, DuckGrams }
import ./fittings { Fittings }
import ./helpers { at, duck_of, field_of, plot_at, with_field }
import ./hillside { Spot }
import ./plan { Day, Plan, first_plan }
import ./weather
import ./years { YearKind }

// These ducks are red, so their flag is on the low terrace. The rest of the flock are eggs.
fn season_on(field: Field, ducks: [Duck], day: Day = 1, kind: YearKind = :ordinary) -> Season {
  flock = List.filled_by(flock_size, bird => ducks.get(bird) else duck_of(:egg))
  saved = json.encode(with_field(Season(first_plan, flock, 1, kind: kind), json.encode(field)))
  json.decode<Season>(saved.replace(`"day":1,`, "\"day\":{day},"))
}

fn alert_with(size: DuckSize, field: Field) -> Alert? {
  survey(season_on(field, [duck_of(size, at(5, 5))]), :middle).alert
}

test "a survey counts just its own terrace" {
  var field = field_of(2, 4)
  field.plots[plot_at(1, 4)].weed = :sprout
  field.plots[plot_at(10, 6)].weed = :rank
  field.plots[plot_at(10, 6)].has_snail = true
  field.plots[plot_at(10, 6)].has_hopper = true
  field.plots[plot_at(2, 6)].has_hopper = true
  field.plots[plot_at(10, 3)].weed = :rank
  _ = field.plots[plot_at(1, 4)].rice.tread(:grown)
  flock = [
    duck_of(:hatchling, at(1, 4)), duck_of(:duckling, at(2, 4)), duck_of(:grown, at(1, 6)),
    duck_of(:grown, at(0, 5)),
  ]
  expect survey(season_on(field, flock), :middle) == Survey {
    stage: :seedling,
    weeds: 2,
    bugs: 3,
    percent_unharmed: 99,
    swimming: 2,
    wading: 1,
    alert: :trampling,
  }
}

test "each trouble has its alert" {
  expect alert_with(:hatchling, field_of(2, 4)) is none
  expect alert_with(:youngster, field_of(17, 4)) == :raiding
  expect alert_with(:youngster, field_of(16, 6)) == :grain_coming
  expect alert_with(:duckling, field_of(16, 6)) is none
  expect alert_with(:hatchling, field_of(2, 6)) == :too_deep
  expect alert_with(:hatchling, field_of(2, 1)) == :too_shallow

  var weedy = field_of(7, 5)
  for column in 1..=6 { weedy.plots[plot_at(column, 5)].weed = :leafy }
  expect alert_with(:hatchling, weedy) == :outgrown and alert_with(:duckling, weedy) is none
}

fn alert_at(grams: DuckGrams, field: Field, kind: YearKind = :ordinary) -> Alert? {
  survey(season_on(field, [Duck { ..duck_of(:egg, at(5, 5)), grams }], kind: kind), :middle).alert
}

test "tomorrow's caution goes by a full night's growth, and by tomorrow's stage" {
  expect alert_at(198, field_of(2, 4)) == :harm_coming
  expect alert_at(198, field_of(2, 9)) == :harm_coming
  expect alert_at(197, field_of(2, 4)) is none and alert_at(197, field_of(2, 9)) == :too_deep
  expect alert_at(198, field_of(4, 4)) is none

  // These are the eves of planting and of the grain.
  expect alert_at(400, field_of(-1, 4)) == :harm_coming and alert_at(400, field_of(-2, 4)) is none
  expect [665, 666, 750].map(grams => alert_at(grams, field_of(16, 6)))
    == [none, :harm_coming, :grain_coming]
}

test "in a cold year, tomorrow's caution goes by a cold night's growth" {
  expect [218, 219].map(grams => alert_at(grams, field_of(2, 4), kind: :cold))
    == [none, :harm_coming]
}

fn netted(age: Int, depth: weather.Depth) -> Field {
  Field { ..field_of(age, depth), fittings: Fittings { nets: [false, true, false] } }
}

test "nothing warns about grain under a net, but its other warnings stay" {
  for age in [16, 17, 22] {
    expect [666, 750, 2400].all(grams => alert_at(grams, netted(age, 6)) is none)
  }

  expect alert_at(900, netted(17, 9)) == :too_deep
  expect alert_at(400, netted(2, 4)) == :trampling and alert_at(900, netted(7, 4)) == :trampling
  expect alert_at(198, netted(2, 4)) == :harm_coming
}

test "a duck counts where it is and where its flag is, except on the last day" {
  (field, duck) = (field_of(18, 4), Duck { ..duck_of(:egg, at(5, 5)), grams: 749 })
  alerts = [29, 30].map(
    day => Terrace.all.map(terrace => survey(season_on(field, [duck], day: day), terrace).alert)
  )
  expect alerts == [[none, :harm_coming, :harm_coming], [none, none, none]]
}

// A red duck in the yard, whose flag is on the low terrace, at this turn of day 1.
fn low_alert(size: DuckSize, field: Field, turn: Int) -> Alert? {
  var season = season_on(field, [Duck { ..duck_of(size), busy_turns: 99 }])
  for _ in 0..turn { season.advance() }
  survey(season, :low).alert
}

test "the caution about called ducks goes by today's size and stage, and lasts until dusk" {
  expect [0, 23, 24, 31].map(turn => low_alert(:duckling, field_of(4, 4), turn))
    == [:called_in, :called_in, none, none]
  expect [23, 24].map(turn => low_alert(:duckling, field_of(3, 9), turn))
    == [:called_in, :harm_coming]
  expect DuckSize.all.map(size => low_alert(size, field_of(10, 4), 0))
    == [none, none, none, :called_in, :called_in]

  nets = Fittings { nets: [false, false, true] }
  expect [4, 17, 22].map(age => low_alert(:grown, Field { ..field_of(age, 4), fittings: nets }, 0))
    == [:called_in, none, none]
}

fn damage_on(season: Season, terrace: Terrace) -> Int {
  season.field.plots_of(terrace).sum(plot => plot.rice.damage())
}

test "whatever the plan and the calls, a terrace warns on the evening before its rice is harmed" (
  plan: Plan,
  seed: u32,
  kind: YearKind,
  fittings: Fittings,
  calls: [(Brood, Spot); 7],
) {
  set_time_limit(120s)
  var season = Season(plan, founders().lay_eggs(1, seed), seed, kind: kind, fittings: fittings)
  season.advance_to_dusk()
  while season.day < 30 {
    if season.day % 4 == 0 {
      season.call(calls[season.day / 4 - 1].0, calls[season.day / 4 - 1].1)
    }

    evening = copy season
    season.advance_to_dusk()
    for terrace in Terrace.all {
      // A duck that's called past a terrace keeps to the footpath, so it can harm no other.
      if damage_on(season, terrace) > damage_on(evening, terrace) {
        alert = survey(evening, terrace).alert
        expect alert is some(:trampling | :raiding | :grain_coming | :harm_coming)
      }
    }
  }
}

test "whatever the plan and the calls, a terrace warns in the turn before its rice is harmed" (
  plan: Plan,
  seed: u32,
  kind: YearKind,
  fittings: Fittings,
  calls: [(Brood, Spot); 30],
) {
  set_time_limit(120s)
  var season = Season(plan, founders().lay_eggs(1, seed), seed, kind: kind, fittings: fittings)
  while not season.is_over() {
    if season.turn == season.day % 12 {
      season.call(calls[season.day - 1].0, calls[season.day - 1].1)
    }

    before = copy season
    season.advance()
    for terrace in Terrace.all {
      if damage_on(season, terrace) > damage_on(before, terrace) {
        expect survey(before, terrace).alert is some(:trampling | :raiding | :called_in)
      }
    }
  }
}
