// How things stand on a terrace, and what most needs the player's attention there.
import ./ducks { Duck, DuckSize, flock_size, size_at }
import ./field { Field }
import ./hillside { PlotIndex, Terrace, plots_per_terrace, terrace_of }
import ./menu { Food }
import ./plan { season_days }
import ./rice { Stage, can_damage, stage_at }
import ./season { Season, dusk }

// A few weeds that are too large for the ducks aren't worth a warning.
const weeds_worth_a_warning = 6

// A terrace shows one warning at a time, and it's the first of these that's due.
pub table Alert | is_urgent: Bool | text: Str {
  trampling     | true            | "Ducks here are large enough to flatten this rice."
  raiding       | true            | "Ducks here are large enough to eat the grain."
  called_in     | false           | "Ducks called here are large enough to harm this rice."
  grain_coming  | false           | "The grain comes tomorrow. Move the large ducks."
  harm_coming   | false           | "Tomorrow the ducks may harm this rice."
  too_deep      | false           | "The water is too deep for this rice."
  too_shallow   | false           | "The water is too shallow for this rice."
  outgrown      | false           | "Many weeds are too large for the ducks here."
}

fn alert_for(season: Season, terrace: Terrace, sizes: Sizes) -> Alert? {
  field = season.field
  (today, depth) = (field.stage(terrace), field.depth(terrace))
  tomorrow = stage_at(field.plots[terrace.first_plot()].rice.age + 1)
  Alert.all.first_where(alert => match alert {
    :trampling => not today.has_grain() and could_harm(sizes.present, today, field, terrace)
    :raiding => today.has_grain() and could_harm(sizes.present, today, field, terrace)
    :called_in => not season.is_evening() and could_harm(sizes.called, today, field, terrace)
    :grain_coming => tomorrow.has_grain() and could_harm(sizes.present, tomorrow, field, terrace)
    :harm_coming => season.day < season_days and could_harm(sizes.fed, tomorrow, field, terrace)
    :too_deep => depth > today.deepest
    :too_shallow => depth < today.shallowest
    :outgrown => today.is_growing() and are_weeds_too_large(sizes.present, field, terrace)
  })
}

// The sizes of the ducks that a terrace's warnings are about.
data Sizes {
  present: List<DuckSize>,  // Those that are on the terrace.
  called: List<DuckSize>,   // Those whose flag is on it.
  fed: List<DuckSize>,      // Both of those, as they'd wake tomorrow if they ate their fill.
}

fn sizes_for(season: Season, terrace: Terrace) -> Sizes {
  present = season.flock.filter(duck => duck.spot.area() == :paddy(terrace))
  has_flag_here = season.calls.map(spot => spot.area() == :paddy(terrace))
  called = season.flock.filter(duck => has_flag_here[Int(duck.brood)])
  Sizes {
    present: present.map(duck => duck.size()),
    called: called.map(duck => duck.size()),
    fed: (present + called).map(duck => size_at(duck.grams_after_night(100, season.kind))),
  }
}

fn could_harm(sizes: [DuckSize], stage: Stage, field: Field, terrace: Terrace) -> Bool {
  sizes.any(size => field.fittings.allows_harm(terrace, size, stage))
}

// There are ducks, and many of the terrace's weeds are too large for all of them.
fn are_weeds_too_large(sizes: [DuckSize], field: Field, terrace: Terrace) -> Bool {
  if sizes.is_empty() { return false }
  too_large = [Food.leafy, Food.rank].filter(food => not sizes.any(size => food.fits(size)))
  weeds = field.plots_of(terrace).count(plot => too_large.any(food => food.is_in(plot)))
  weeds >= weeds_worth_a_warning
}

pub data Survey {
  stage: Stage,
  weeds: Int,
  bugs: Int,
  percent_unharmed: Int,
  swimming: Int,
  wading: Int,
  alert: Alert?,
}

spec fn Alert.is_about_ducks(self) -> Bool {
  self is :trampling | :raiding | :called_in | :grain_coming | :harm_coming
}

// A duck of this size could harm this stage of the terrace's rice, which isn't grain under a net.
// It's worded apart from `could_harm`, so that a slip in that can't change the claims too.
spec fn is_threat(size: DuckSize, stage: Stage, season: Season, terrace: Terrace) -> Bool {
  is_out_of_reach = season.field.fittings.nets[Int(terrace)] and stage is :heading | :ripe
  can_damage(size, stage) and not is_out_of_reach
}

pub fn survey(season: Season, terrace: Terrace) -> Survey {
  // The warning is urgent just when a duck on this terrace could harm its rice.
  spec is_urgent = any duck in season.flock {
    duck.spot.area() == :paddy(terrace)
      and is_threat(duck.size(), season.field.stage(terrace), season, terrace)
  }

  claim (result.alert?.is_urgent else false) == is_urgent

  // Next, until dusk, comes any duck that's called there and could harm the rice today.
  spec is_called_in = season.turn < dusk and any duck in season.flock {
    season.call_of(duck.brood).area() == :paddy(terrace)
      and is_threat(duck.size(), season.field.stage(terrace), season, terrace)
  }

  claim (result.alert == :called_in) == (not is_urgent and is_called_in)

  // Then comes tomorrow's grain, for the ducks there that are large enough already.
  spec tomorrow = stage_at(season.field.plots[terrace.first_plot()].rice.age + 1)
  spec is_grain_coming = tomorrow.has_grain() and any duck in season.flock {
    duck.spot.area() == :paddy(terrace) and is_threat(duck.size(), tomorrow, season, terrace)
  }

  claim (result.alert == :grain_coming) == (not is_urgent and not is_called_in and is_grain_coming)

  // After that comes any duck there, or called there, that a full day's meals would make large
  // enough.
  spec is_harm_coming = season.day < 30 and any duck in season.flock {
    (duck.spot.area() == :paddy(terrace) or season.call_of(duck.brood).area() == :paddy(terrace))
      and is_threat(size_at(duck.grams_after_night(100, season.kind)), tomorrow, season, terrace)
  }

  claim (result.alert == :harm_coming)
    == (not is_urgent and not is_called_in and not is_grain_coming and is_harm_coming)

  // From the eve of its coming, nothing warns about grain that's under a net.
  claim if season.field.fittings.nets[Int(terrace)] and tomorrow.has_grain() {
    not (result.alert?.is_about_ducks() else false)
  }

  field = season.field
  plots = field.plots_of(terrace)
  sizes = sizes_for(season, terrace)
  swimming = sizes.present.count(size => size.floats_in(field.depth(terrace)))
  Survey {
    stage: field.stage(terrace),
    weeds: plots.count(plot => plot.weed is not none),
    bugs: plots.count(plot => plot.has_hopper) + plots.count(plot => plot.has_snail),
    percent_unharmed: plots.sum(plot => Int(plot.rice.intact())) / plots_per_terrace,
    swimming,
    wading: sizes.present.size - swimming,
    alert: alert_for(season, terrace, sizes),
  }
}

// If a duck that spent the night on a terrace wakes large enough for its rice, and no net is in its
// way, the terrace was warning of the ducks until that morning.
pub proof fn warns_at_night_before_ducks_outgrow_rice(night: Season, terrace: Terrace) {
  claim if night.next() is some(morning) and morning.day > night.day {
    every bird in 0..flock_size {
      if night.flock[bird].spot.area() == :paddy(terrace)
          and is_threat(
            morning.flock[bird].size(),
            morning.field.stage(terrace),
            morning,
            terrace,
          ) {
        survey(night, terrace).alert is some(alert) and alert.is_about_ducks()
      }
    }
  }
}

// In the turn before a plant is harmed, its terrace was saying that ducks there, or called there,
// are large enough. That takes the plant to be as old as the rest of its terrace, which is planted
// all at once.
pub proof fn warns_in_the_turn_before_any_harm(season: Season, plot: PlotIndex) {
  spec terrace = terrace_of(plot)
  spec rice = season.field.plots[plot].rice
  claim if season.next() is some(later)
      and later.field.plots[plot].rice.damage() > rice.damage()
      and rice.stage() == season.field.stage(terrace) {
    survey(season, terrace).alert is some(:trampling | :raiding | :called_in)
  }
}
