// The farm from year to year: plan, grow, harvest, choose the parents, and plan again.
import json { Json }
import ./book { Line, write_book }
import ./breeding { Parent, Stock, can_winter, founders, parent_of }
import ./ducks { Bird, Brood, Flock, flock_size }
import ./fittings { Fittings, Ware }
import ./granary { Granary }
import ./harvest
import ./hillside { Spot, Terrace }
import ./luck
import ./plan { Dates, Day, Plan, first_plan, season_days }
import ./season { Season, dusk, turns_per_day }
import ./weather { Depth }
import ./weights { Kilograms }
import ./years { YearKind }

// Other modules can't write its fields, so the methods here are the only ways to change a farm.
pub type Farm {
  pub readonly seed: u32,                   // This year's. luck.stet has what comes of it.
  pub readonly kind: YearKind = :ordinary,  // This year's.
  pub readonly stock: Stock = founders(),
  pub readonly plan: Plan = first_plan,
  pub readonly season: Season? = none,  // There's none while the player is planning.
  // The harvests that an older save had before there was a granary.
  early_harvests: List<Kilograms> = [],
  pub readonly granary: Granary = Granary(),
  pub readonly is_chosen: [Bool; flock_size] = [false; flock_size],  // Who's ticked at the harvest.
}
  claim @early_harvests.all(it => it.is_within_limits())
  claim if @season is some(season) {
    season.kind == @kind and season.field.fittings == @granary.fittings()
  }
  // Nothing that's done in a year changes its kind, or the one that's foretold.
  claim every pub method except [start_next_year] {
    @kind == old @kind and @next_kind() == (old self).next_kind()
  }
  // Only the end of a year changes the breeding stock or the record of harvests.
  claim every pub method except [start_next_year] {
    @stock == old @stock and @harvests() == (old self).harvests()
  }
  // Otherwise only the market changes the granary.
  claim every pub method except [start_next_year, buy, undo] { @granary == old @granary }
  // Once a season has started with a gate or a net, it's there for good.
  claim every pub method {
    every ware: Ware {
      every terrace: Terrace {
        not (old self).has_for_good(ware, terrace) or @has_for_good(ware, terrace)
      }
    }
  }
  // Until then, a season that has begun keeps its birds and its rice.
  claim every pub method except [start_next_year] {
    if old @season is some(before) { @season is some(season) and season.carries_on(before) }
  }

pub Farm is Json { early_harvests as "harvests" }

pub type Phase = planning | growing | harvest

// What can happen while a season is being played.
pub type Order =
  | wait
  | skip_to_evening
  | water(Terrace, Depth)
  | call(List<Brood>, Spot)
  | carry_off(Terrace)

pub fn Farm.new(seed: u32) -> Farm {
  claim result.year() == 1 and result.kind == :ordinary and result.granary.rice() == 0

  Farm { seed }
}

// Each past year's.
pub fn Farm.harvests(self) -> List<Kilograms> {
  @early_harvests + @granary.entries.map(entry => entry.harvest)
}

pub fn Farm.book(self) -> List<Line> { write_book(@early_harvests, @granary) }

pub fn Farm.year(self) -> Int { @early_harvests.size + @granary.entries.size + 1 }

pub fn Farm.next_kind(self) -> YearKind { @kind.next(@seed) }

pub fn Farm.phase(self) -> Phase {
  claim (result == :planning) == (@season is none)
  claim (result == :harvest) == (@season?.day == season_days and @season?.turn == turns_per_day)

  season = @season else return :planning
  if season.is_over() { :harvest } else { :growing }
}

pub fn Farm.eggs(self) -> Flock { @stock.lay_eggs(@year(), @seed) }

pub fn Farm.set_dates(edit self, terrace: Terrace, dates: Dates) {
  claim identical(self, Farm { ..old self, plan: @plan })
  claim every other: Terrace {
    @plan.on(other) == if other == terrace { dates } else { (old @plan).on(other) }
  }

  @plan.dates[Int(terrace)] = dates
}

pub fn Farm.fittings(self) -> Fittings { @granary.fittings() }

pub fn Farm.can_undo(self, ware: Ware, terrace: Terrace) -> Bool {
  claim if result { @season is none }

  @phase() == :planning and @granary.newest_fittings().has(ware, terrace)
}

spec fn Farm.has_for_good(self, ware: Ware, terrace: Terrace) -> Bool {
  @fittings().has(ware, terrace) and not @can_undo(ware, terrace)
}

// The market is open only while planning.
pub fn Farm.buy(edit self, ware: Ware, terrace: Terrace) {
  claim identical(self, Farm { ..old self, granary: @granary })
  claim if @season is none and (old @granary).refusal(ware, terrace) is none {
    @can_undo(ware, terrace)
      and @granary.rice() == (old @granary).rice() - ware.price
      and @granary.differs_only_by(old @granary, ware, terrace)
  } else {
    identical(self, old self)
  }

  if @phase() == :planning { @granary.buy(ware, terrace) }
}

pub fn Farm.undo(edit self, ware: Ware, terrace: Terrace) {
  claim identical(self, Farm { ..old self, granary: @granary })
  claim if (old self).can_undo(ware, terrace) {
    not @fittings().has(ware, terrace)
      and @granary.rice() == (old @granary).rice() + ware.price
      and @granary.differs_only_by(old @granary, ware, terrace)
  } else {
    identical(self, old self)
  }

  if @can_undo(ware, terrace) { @granary.undo(ware, terrace) }
}

pub fn Farm.start_season(edit self) {
  claim identical(self, Farm { ..old self, season: @season })
  claim if old @season is not none { identical(self, old self) }

  // A new season follows the plan and starts from nothing, and its birds are the young of the ducks
  // that were kept.
  claim if old @season is none {
    @season is some(season)
      and season.day == 1
      and season.turn == 0
      and season.plan == @plan
      and season.field.plots.all(plot => plot.rice.damage() == 0 and plot.rice.promise == 0)
      and every duck in season.flock {
        @stock.could_pass_on(duck.genes)
          and not duck.knows_grain
          and duck.size() == if @plan.on(duck.brood.home).hatching == 1 { :hatchling } else { :egg }
      }
  }

  if @season is none {
    @season = Season(@plan, @eggs(), @seed, kind: @kind, fittings: @fittings())
  }
}

// It does nothing before a season has begun, or once it's over.
pub fn Farm.tend(edit self, order: Order) {
  claim identical(self, Farm { ..old self, season: @season })
  claim if (old self).phase() != :growing { identical(self, old self) }

  if edit @season is some(season) and not season.is_over() {
    match order {
      :wait => season.advance()
      :skip_to_evening => season.advance_to_dusk()
      :water(terrace, depth) => season.set_depth(terrace, depth)
      :call(broods, spot) => for brood in broods { season.call(brood, spot) }
      :carry_off(terrace) => season.carry_off(terrace)
    }
  }
}

// How the plan might look at noon on this day, if the player only minded the water.
pub fn Farm.glimpse(self, day: Day) -> Season {
  var season = Season(@plan, @eggs(), luck.glimpse_seed(@seed), kind: @kind, fittings: @fittings())
  while season.day < day or season.turn < dusk / 2 {
    if season.turn == 0 { mind_water(edit season) }
    season.advance()
  }

  season
}

// Water may be short, so it's poured a centimeter at a time: first what each terrace's rice needs,
// and then what it likes.
fn mind_water(edit season: Season) {
  for terrace in Terrace.all { season.set_depth(terrace, 0) }
  stages = Terrace.all.map(terrace => season.field.stage(terrace))
  for goals in [stages.map(stage => stage.shallowest), stages.map(stage => stage.deepest)] {
    for depth in 1..=8 {
      for terrace in Terrace.all {
        if season.field.depth(terrace) < depth <= goals[Int(terrace)] {
          season.set_depth(terrace, depth)
        }
      }
    }
  }
}

// Ticks a bird as one of next year's parents, or unticks it.
pub fn Farm.choose(edit self, bird: Bird, is_chosen: Bool) {
  claim identical(self, Farm { ..old self, is_chosen: @is_chosen })
  claim every other in 0..flock_size {
    @is_chosen[other]
      == if other == bird and @phase() == :harvest { is_chosen } else { (old @is_chosen)[other] }
  }

  if @phase() == :harvest { @is_chosen[bird] = is_chosen }
}

pub fn Farm.chosen_parents(self) -> List<Parent> {
  // They're the birds of this season's flock that are ticked, each of them once.
  claim if @season is some(season) {
    result.size == @is_chosen.count(it => it) and every bird in 0..flock_size {
      not @is_chosen[bird]
        or result[@is_chosen[..bird].count(it => it)] == parent_of(season.flock[bird])
    }
  }

  season = @season else return []
  var parents = List<Parent>()
  for bird, duck in season.flock {
    if @is_chosen[bird] { parents.push(parent_of(duck)) }
  }

  parents
}

// The granary as going on would leave it, with the ducks that are ticked now.
pub fn Farm.granary_after_winter(self) -> Granary {
  var granary = copy @granary
  season = @season else return granary
  granary.winter(@kind, harvest.weigh(season.field), @chosen_parents().size)
  granary
}

// Stores the harvest, and winters the chosen ducks. It does nothing unless they're a stock that
// can breed.
pub fn Farm.start_next_year(edit self) {
  spec kept = (old self).chosen_parents()
  spec may_go_on = (old self).phase() == :harvest and can_winter(kept)
  claim if not may_go_on { identical(self, old self) }
  claim if may_go_on { is_permutation(@stock.hens + @stock.drakes, kept) }
  claim if may_go_on and old @season is some(season) {
    @season is none and @harvests() == (old self).harvests() + [harvest.weigh(season.field)]
  }

  // The harvest goes in, and 40 kg of food and 5 for each duck come out, or else all there is.
  claim if may_go_on and old @season is some(season) {
    @granary.rice()
      == max((old @granary).rice() + harvest.weigh(season.field) - 40 - Kilograms(5) * kept.size, 0)
  }

  // That's what the harvest's page showed, and it's recorded under the year that has ended.
  claim if may_go_on { @granary == (old self).granary_after_winter() }
  claim if may_go_on { @granary.entries.last()?.kind == old @kind }

  // It's the year that was foretold, whoever is kept.
  claim if may_go_on {
    @kind == (old self).next_kind() and @kind != :ordinary and @kind != old @kind
  }

  // Next year's flock starts with nobody ticked.
  claim if may_go_on { not @is_chosen.has(true) }

  if @phase() != :harvest { return }
  @stock = Stock.keep(@chosen_parents()) else return
  @granary = @granary_after_winter()
  @season = none
  @kind = @next_kind()
  @is_chosen = [false; flock_size]
  @seed = luck.next_year_seed(@seed)
}
