import ./breeding { founders }
import ./helpers { ordinary_eggs }
import ./plan { HatchingDay, Plan, PlantingDay }
import ./season { Season }

const bare = Fittings {}

fn warnings_for(
  terrace: Terrace,
  planting: PlantingDay,
  hatching: HatchingDay,
  kind: YearKind = :ordinary,
) -> List<Text> {
  dates = Dates { planting, hatching }
  warnings(terrace, dates, outlooks(terrace, dates, ordinary_eggs(), kind, bare), kind)
}

test "an ordinary brood that hatches the day after planting is safe until the grain comes" {
  days = outlooks(:low, Dates { planting: 2, hatching: 3 }, ordinary_eggs(), :ordinary, bare)
  expect days.filter(day => day.is_risky).map(day => day.day) == List.filled_by(12, i => 19 + i)
  expect first_raid(days) == 19
  expect [1, 2, 5, 6].map(i => days[i].size) == [:egg, :hatchling, :hatchling, :duckling]
}

test "each poor choice has its warning" {
  expect warnings_for(:high, 8, 11).is_empty() and warnings_for(:high, 7, 8).is_empty()
  expect warnings_for(:low, 3, 2) == ["The ducks may flatten the rice on 4 days."]
  expect warnings_for(:low, 1, 5) == ["The weeds will outgrow the ducks."]
  expect warnings_for(:high, 6, 7) == ["The seedlings will start in the cold."]
  expect warnings_for(:high, 9, 10) == ["The grain won't ripen in time."]
}

test "a cold year's warnings come sooner, and its ducks reach each size later" {
  expect warnings_for(:middle, 5, 6, kind: :cold) == ["The weeds will outgrow the ducks."]
  expect warnings_for(:middle, 5, 5, kind: :cold).is_empty()
  expect warnings_for(:low, 1, 1, kind: :cold) == ["The seedlings will start in the cold."]
  expect [YearKind.ordinary, :hopper, :dry].all(
    kind => warnings_for(:low, 1, 4, kind: kind).is_empty()
  )

  days = outlooks(:low, Dates { planting: 1, hatching: 1 }, ordinary_eggs(), :cold, bare)
  expect [6, 7, 16, 17].map(i => days[i].size) == [:hatchling, :duckling, :duckling, :youngster]
}

expect first_raid(
  outlooks(:low, Dates { planting: 1, hatching: 24 }, ordinary_eggs(), :ordinary, bare)
) is none

test "a net takes the risk from its own terrace's grain, and from no younger rice" {
  (dates, netted) = (Dates { planting: 3, hatching: 2 }, Fittings { nets: [false, false, true] })
  days = outlooks(:low, dates, ordinary_eggs(), :ordinary, netted)
  expect days.filter(day => day.is_risky).map(day => day.day) == [6, 7, 12, 13]
  expect first_raid(days) is none
  expect first_raid(outlooks(:middle, dates, ordinary_eggs(), :ordinary, netted)) == 20
}

test "a real season has the almanac's rice, and no duck larger than it says" {
  set_time_limit(120s)
  dates = Dates { planting: each(1, 12), hatching: each(1, 9) }
  (eggs, kind) = (founders().lay_eggs(1, 3), each(YearKind.ordinary, :cold))
  var season = Season(Plan { dates: [dates; 3] }, copy eggs, 3, kind: kind)
  for day in 0..season_days {
    season.advance_to_dusk()
    for duck in season.flock {
      outlook = outlooks(duck.brood.home, dates, eggs, kind, bare)[day]
      expect outlook.size.is_at_least(duck.size())
        and (outlook.size == :egg) == (duck.size() == :egg)
      expect outlook.stage == season.field.stage(duck.brood.home)
    }
  }
}
