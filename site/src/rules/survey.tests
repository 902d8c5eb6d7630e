import ./ducks { Brood, DuckSize }
import ./breeding { founders }
import ./helpers { at, duck_of, field_of, plot_at }
import ./hillside { Spot }
import ./plan { Plan }

fn alert_with(size: DuckSize, field: Field) -> Alert? {
  survey(field, [duck_of(size, at(5, 5))], :middle).alert
}

test "a survey counts just its own terrace" {
  var field = field_of(2, 4)
  field.plots[plot_at(1, 4)].weed = :sprout
  field.plots[plot_at(10, 6)].weed = :rank
  field.plots[plot_at(10, 6)].has_snail = true
  field.plots[plot_at(10, 6)].has_hopper = true
  field.plots[plot_at(2, 6)].has_hopper = true
  field.plots[plot_at(10, 3)].weed = :rank
  _ = field.plots[plot_at(1, 4)].rice.tread(:grown)
  flock = [
    duck_of(:hatchling, at(1, 4)), duck_of(:duckling, at(2, 4)), duck_of(:grown, at(1, 6)),
    duck_of(:grown, at(0, 5)),
  ]
  expect survey(field, flock, :middle) == Survey {
    stage: :seedling,
    weeds: 2,
    bugs: 3,
    percent_unharmed: 99,
    swimming: 2,
    wading: 1,
    alert: :trampling,
  }
}

test "each trouble has its alert" {
  expect alert_with(:hatchling, field_of(2, 4)) is none
  expect alert_with(:youngster, field_of(17, 4)) == :raiding
  expect alert_with(:youngster, field_of(16, 6)) == :grain_coming
  expect alert_with(:duckling, field_of(16, 6)) is none
  expect alert_with(:hatchling, field_of(2, 6)) == :too_deep
  expect alert_with(:hatchling, field_of(2, 1)) == :too_shallow

  var weedy = field_of(7, 5)
  for column in 1..=6 { weedy.plots[plot_at(column, 5)].weed = :leafy }
  expect alert_with(:hatchling, weedy) == :outgrown and alert_with(:duckling, weedy) is none
}

fn damage_on(season: Season, terrace: Terrace) -> Int {
  season.field.plots_of(terrace).sum(plot => plot.rice.damage())
}

test "whatever the plan and the calls, a terrace warns on the evening before its rice is harmed" (
  plan: Plan,
  seed: u32,
  calls: [(Brood, Spot); 7],
) {
  set_time_limit(120s)
  var season = Season(plan, founders().lay_eggs(1, seed), seed)
  season.advance_to_dusk()
  while season.day < 30 {
    if season.day % 4 == 0 {
      season.call(calls[season.day / 4 - 1].0, calls[season.day / 4 - 1].1)
    }

    evening = copy season
    season.advance_to_dusk()
    for terrace in Terrace.all {
      // A duck that's called past a terrace keeps to the footpath, so it can harm no other.
      if damage_on(season, terrace) > damage_on(evening, terrace) {
        alert = survey(evening.field, evening.flock, terrace).alert
        expect alert is some(:trampling | :raiding | :grain_coming)
      }
    }
  }
}
