// The farm from year to year: plan, grow, harvest, choose the parents, and plan again.
import json { Json }
import ./breeding { Parent, Stock, founders }
import ./ducks { Flock }
import ./harvest
import ./hillside { Terrace }
import ./plan { Day, Plan, first_plan }
import ./season { Season, dusk }

pub data Farm {
  seed: u32,
  stock: Stock = founders(),
  plan: Plan = first_plan,
  season: Season? = none,    // There's none while the player is planning.
  harvests: List<Int> = [],  // Each past year's, in tenths of a kilogram.
}

pub Farm is Json

pub type Phase = planning | growing | harvest

pub fn Farm.year(self) -> Int { @harvests.size + 1 }

pub fn Farm.phase(self) -> Phase {
  season = @season else return :planning
  if season.is_over() { :harvest } else { :growing }
}

pub fn Farm.eggs(self) -> Flock { @stock.lay_eggs(@year(), @seed) }

pub fn Farm.start_season(edit self) {
  if @season is none { @season = Season(@plan, @eggs(), @seed) }
}

// How the plan might look at noon on this day, if the player only minded the water. It has luck
// and weather of its own, so that it gives nothing away.
pub fn Farm.glimpse(self, day: Day) -> Season {
  var season = Season(@plan, @eggs(), @seed +% 1)
  while season.day < day or season.turn < dusk / 2 {
    for terrace in Terrace.all {
      season.set_depth(terrace, min(season.field.stage(terrace).deepest, 8))
    }

    season.advance()
  }

  season
}

// Records the harvest, and winters these ducks. It does nothing unless they're a stock that can
// breed.
pub fn Farm.start_next_year(edit self, kept: [Parent]) {
  claim if (old self).phase() != :harvest { identical(self, old self) }

  if @phase() != :harvest { return }
  season = @season else return
  @stock = Stock.keep(kept) else return
  @harvests.push(harvest.weigh(season.field))
  @season = none
  @seed = @seed *% 1_664_525 +% 1_013_904_223
}
