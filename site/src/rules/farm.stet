// The farm from year to year: plan, grow, harvest, choose the parents, and plan again.
import json { Json }
import ./breeding { Parent, Stock, can_winter, founders }
import ./ducks { Flock }
import ./harvest
import ./hillside { Terrace }
import ./plan { Day, Plan, first_plan, season_days }
import ./season { Season, dusk, turns_per_day }

pub data Farm {
  seed: u32,
  stock: Stock = founders(),
  plan: Plan = first_plan,
  season: Season? = none,    // There's none while the player is planning.
  harvests: List<Int> = [],  // Each past year's, in tenths of a kilogram.
}

pub Farm is Json

pub type Phase = planning | growing | harvest

pub fn Farm.year(self) -> Int { @harvests.size + 1 }

pub fn Farm.phase(self) -> Phase {
  claim (result == :planning) == (@season is none)
  claim (result == :harvest) == (@season?.day == season_days and @season?.turn == turns_per_day)

  season = @season else return :planning
  if season.is_over() { :harvest } else { :growing }
}

pub fn Farm.eggs(self) -> Flock { @stock.lay_eggs(@year(), @seed) }

pub fn Farm.start_season(edit self) {
  claim identical(self, Farm { ..old self, season: @season })
  claim if old @season is not none { identical(self, old self) }

  // A new season follows the plan, and its birds are the young of the ducks that were kept.
  claim if old @season is none {
    @season is some(season)
      and season.day == 1
      and season.turn == 0
      and season.plan == @plan
      and every duck in season.flock { @stock.could_pass_on(duck.genes) }
  }

  if @season is none { @season = Season(@plan, @eggs(), @seed) }
}

// How the plan might look at noon on this day, if the player only minded the water. It has luck
// and weather of its own, so that it gives nothing away.
pub fn Farm.glimpse(self, day: Day) -> Season {
  var season = Season(@plan, @eggs(), @seed +% 1)
  while season.day < day or season.turn < dusk / 2 {
    for terrace in Terrace.all {
      season.set_depth(terrace, min(season.field.stage(terrace).deepest, 8))
    }

    season.advance()
  }

  season
}

// Records the harvest, and winters these ducks. It does nothing unless they're a stock that can
// breed.
pub fn Farm.start_next_year(edit self, kept: [Parent]) {
  spec may_go_on = (old self).phase() == :harvest and can_winter(kept)
  claim if not may_go_on { identical(self, old self) }
  claim if may_go_on { is_permutation(@stock.hens + @stock.drakes, kept) }
  claim if may_go_on and old @season is some(season) {
    @season is none and @harvests == old @harvests + [harvest.weigh(season.field)]
  }

  if @phase() != :harvest { return }
  season = @season else return
  @stock = Stock.keep(kept) else return
  @harvests.push(harvest.weigh(season.field))
  @season = none
  @seed = @seed *% 1_664_525 +% 1_013_904_223
}
