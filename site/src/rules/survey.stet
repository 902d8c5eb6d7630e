// How things stand on a terrace, and what most needs the player's attention there.
import ./ducks { Duck, DuckSize, flock_size, size_at }
import ./field { Field }
import ./hillside { PlotIndex, Terrace, plots_per_terrace, terrace_of }
import ./menu { Food }
import ./plan { season_days }
import ./rice { Stage, can_damage, stage_at }
import ./season { Season, dusk }

// A few weeds that are too large for the ducks aren't worth a warning.
const weeds_worth_a_warning = 6

pub table Alert | is_urgent: Bool | text: Str {
  trampling     | true            | "Ducks here are large enough to flatten this rice."
  raiding       | true            | "Ducks here are large enough to eat the grain."
  called_in     | false           | "Ducks called here are large enough to harm this rice."
  grain_coming  | false           | "The grain comes tomorrow. Move the large ducks."
  harm_coming   | false           | "Tomorrow the ducks may harm this rice."
  too_deep      | false           | "The water is too deep for this rice."
  too_shallow   | false           | "The water is too shallow for this rice."
  outgrown      | false           | "Many weeds are too large for the ducks here."
}

spec fn Alert.is_about_ducks(self) -> Bool {
  self is :trampling | :raiding | :called_in | :grain_coming | :harm_coming
}

pub data Survey {
  stage: Stage,
  weeds: Int,
  bugs: Int,
  percent_unharmed: Int,
  swimming: Int,
  wading: Int,
  alert: Alert?,
}

// A duck of this size could harm this stage of the terrace's rice, which isn't grain under a net.
spec fn is_threat(size: DuckSize, stage: Stage, season: Season, terrace: Terrace) -> Bool {
  is_out_of_reach = season.field.fittings.nets[Int(terrace)] and stage is :heading | :ripe
  can_damage(size, stage) and not is_out_of_reach
}

pub fn survey(season: Season, terrace: Terrace) -> Survey {
  // The warning is urgent just when a duck on this terrace could harm its rice.
  spec is_urgent = any duck in season.flock {
    duck.spot.area() == :paddy(terrace)
      and is_threat(duck.size(), season.field.stage(terrace), season, terrace)
  }

  claim (result.alert?.is_urgent else false) == is_urgent

  // Next, until dusk, comes any duck that's called there and could harm the rice today.
  spec is_called_in = season.turn < dusk and any duck in season.flock {
    season.call_of(duck.brood).area() == :paddy(terrace)
      and is_threat(duck.size(), season.field.stage(terrace), season, terrace)
  }

  claim (result.alert == :called_in) == (not is_urgent and is_called_in)

  // Then comes tomorrow's grain, for the ducks there that are large enough already.
  spec tomorrow = stage_at(season.field.plots[terrace.first_plot()].rice.age + 1)
  spec is_grain_coming = tomorrow.has_grain() and any duck in season.flock {
    duck.spot.area() == :paddy(terrace) and is_threat(duck.size(), tomorrow, season, terrace)
  }

  claim (result.alert == :grain_coming) == (not is_urgent and not is_called_in and is_grain_coming)

  // After that comes any duck there, or called there, that a full day's meals would make large
  // enough.
  spec is_harm_coming = season.day < 30 and any duck in season.flock {
    (duck.spot.area() == :paddy(terrace) or season.call_of(duck.brood).area() == :paddy(terrace))
      and is_threat(size_at(duck.grams_after_night(100, season.kind)), tomorrow, season, terrace)
  }

  claim (result.alert == :harm_coming)
    == (not is_urgent and not is_called_in and not is_grain_coming and is_harm_coming)

  // From the eve of its coming, nothing warns about grain that's under a net.
  claim if season.field.fittings.nets[Int(terrace)] and tomorrow.has_grain() {
    not (result.alert?.is_about_ducks() else false)
  }

  field = season.field
  plots = field.plots_of(terrace)
  present = season.flock.filter(duck => duck.spot.area() == :paddy(terrace))
  swimming = present.count(duck => duck.floats_in(field.depth(terrace)))
  Survey {
    stage: field.stage(terrace),
    weeds: plots.count(plot => plot.weed is not none),
    bugs: plots.count(plot => plot.has_hopper) + plots.count(plot => plot.has_snail),
    percent_unharmed: plots.sum(plot => Int(plot.rice.intact())) / plots_per_terrace,
    swimming,
    wading: present.size - swimming,
    alert: alert_for(season, present, terrace),
  }
}

// No harm comes unannounced. If a duck that spent the night on a terrace wakes large enough for its
// rice, and no net is in its way, the terrace was warning of the ducks until that morning.
pub proof fn warns_before_harm(night: Season, terrace: Terrace) {
  claim if night.next() is some(morning) and morning.day > night.day {
    every bird in 0..flock_size {
      if night.flock[bird].spot.area() == :paddy(terrace)
          and is_threat(
            morning.flock[bird].size(),
            morning.field.stage(terrace),
            morning,
            terrace,
          ) {
        survey(night, terrace).alert is some(alert) and alert.is_about_ducks()
      }
    }
  }
}

// Nor does any come by surprise. In the turn before a plant is harmed, its terrace was saying that
// ducks there, or called there, are large enough. That takes the plant to be as old as the rest of
// its terrace, which is planted all at once.
pub proof fn warns_in_the_turn_before_harm(season: Season, plot: PlotIndex) {
  spec terrace = terrace_of(plot)
  spec rice = season.field.plots[plot].rice
  claim if season.next() is some(later)
      and later.field.plots[plot].rice.damage() > rice.damage()
      and rice.stage() == season.field.stage(terrace) {
    survey(season, terrace).alert is some(:trampling | :raiding | :called_in)
  }
}

// `present` is the ducks that are on the terrace.
fn alert_for(season: Season, present: [Duck], terrace: Terrace) -> Alert? {
  // There's an urgent alert just when a duck there could harm the rice.
  claim (result?.is_urgent else false)
    == present.any(duck => is_threat(duck.size(), season.field.stage(terrace), season, terrace))

  field = season.field
  (stage, depth) = (field.stage(terrace), field.depth(terrace))
  if present.any(duck => field.fittings.allows_harm(terrace, duck.size(), stage)) {
    return if stage.has_grain() { :raiding } else { :trampling }
  }

  called = season.flock.filter(duck => season.call_of(duck.brood).area() == :paddy(terrace))
  if not season.is_evening()
      and called.any(duck => field.fittings.allows_harm(terrace, duck.size(), stage)) {
    return :called_in
  }

  tomorrow = stage_at(field.plots[terrace.first_plot()].rice.age + 1)
  if tomorrow.has_grain()
      and present.any(duck => field.fittings.allows_harm(terrace, duck.size(), tomorrow)) {
    return :grain_coming
  }

  if season.day < season_days and may_be_harmed(season, terrace, tomorrow) { return :harm_coming }
  if depth > stage.deepest { return :too_deep }
  if depth < stage.shallowest { return :too_shallow }
  if stage.is_growing() and weeds_too_large(field, present, terrace) >= weeds_worth_a_warning {
    return :outgrown
  }

  none
}

// Whether a duck that's on the terrace, or is called there, could wake large enough for this stage.
fn may_be_harmed(season: Season, terrace: Terrace, tomorrow: Stage) -> Bool {
  season.flock.any(duck => {
    is_expected =
      duck.spot.area() == :paddy(terrace) or season.call_of(duck.brood).area() == :paddy(terrace)
    size = size_at(duck.grams_after_night(100, season.kind))
    is_expected and season.field.fittings.allows_harm(terrace, size, tomorrow)
  })
}

fn weeds_too_large(field: Field, present: [Duck], terrace: Terrace) -> Int {
  if present.is_empty() { return 0 }
  too_large =
    [Food.leafy, Food.rank].filter(food => not present.any(duck => food.fits(duck.size())))
  field.plots_of(terrace).count(plot => too_large.any(food => food.is_in(plot)))
}
