// What a pair of dates means for a terrace, day by day.
import ./ducks { Duck, DuckSize }
import ./fittings { Fittings }
import ./hillside { Terrace }
import ./plan { Dates, season_days }
import ./rice { Stage, ripe_age, stage_at }
import ./years { YearKind }

// Ducks that hatch this long after planting never catch up with the weeds.
fn too_long_after_planting(kind: YearKind) -> Int {
  if kind == :cold { 1 } else { 4 }
}

// `size` is the largest that any duck of the terrace's own brood could be by this day, and the day
// is risky if that duck could harm the rice.
pub data Outlook { key day: Int, stage: Stage, size: DuckSize, is_risky: Bool }

pub fn outlooks(
  terrace: Terrace,
  dates: Dates,
  eggs: [Duck],
  kind: YearKind,
  fittings: Fittings,
) -> List<Outlook> {
  var brood = eggs.filter(duck => duck.brood.home == terrace), days = List<Outlook>()
  for day in 1..=season_days {
    for edit duck in brood {
      duck.grams = duck.grams_after_night(100, kind)
      if day == dates.hatching { duck.hatch() }
    }

    size = brood.map(duck => duck.size()).max_by(it => Int(it)) else :egg
    stage = stage_at(day - dates.planting)
    days.push(Outlook { day, stage, size, is_risky: fittings.allows_harm(terrace, size, stage) })
  }

  days
}

// What's wrong with these dates, if anything.
pub fn warnings(terrace: Terrace, dates: Dates, days: [Outlook], kind: YearKind) -> List<Text> {
  var found = List<Text>()
  trampling_days = days.count(day => day.is_risky and not day.stage.has_grain())
  if trampling_days > 0 {
    found.push("The ducks may flatten the rice on {trampling_days.with_noun("day", "days")}.")
  }

  if dates.hatching - dates.planting >= too_long_after_planting(kind) {
    found.push("The weeds will outgrow the ducks.")
  }

  if dates.planting < terrace.warm_day(kind) { found.push("The seedlings will start in the cold.") }
  if dates.planting + ripe_age > season_days { found.push("The grain won't ripen in time.") }
  found
}

// The first day on which the brood could eat the terrace's grain.
pub fn first_raid(days: [Outlook]) -> Int? {
  days.first_where(day => day.is_risky and day.stage.has_grain())?.day
}
