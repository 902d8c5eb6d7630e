// A season, from the first morning to the last evening. It moves a turn at a time, and the player
// can only set the water, call the ducks and carry them to the yard.
import json { Json }
import ./dice { Dice }
import ./ducks { Brood, Duck, Flock, flock_size, hatching_grams }
import ./field { Field }
import ./fittings { Fittings }
import ./foraging { take_turn }
import ./head_count { HeadCount }
import ./hillside { Spot, Terrace, plot_count, plots_per_terrace, pond, terrace_of }
import ./luck
import ./plan { Day, Plan, season_days }
import ./season_spec {
  birds_grow_overnight, birds_stay_put, birds_take_turns, clock_ticks, gates_hold_water,
  is_eaten_only_by, is_harmed_only_by, is_same_flock, is_same_rice, rice_ages_overnight,
}
import ./weather { Depth, Weather, dry_year_water, weather_on }
import ./years { YearKind }

// The ducks are up for the turns before dusk. They're counted at dusk, and the rest is night.
pub const dusk = 24
pub const turns_per_day = 32

pub type Turn = Int where 0 <= it <= turns_per_day

pub type Season {
  pub readonly plan: Plan,
  pub readonly kind: YearKind = :ordinary,
  pub readonly day: Day = 1,
  pub readonly turn: Turn = 0,
  pub readonly flock: Flock,
  pub readonly field: Field,
  pub readonly calls: [Spot; 3],               // Where each brood was last called to.
  pub readonly head_count: HeadCount? = none,  // The latest evening's.
  weather_seed: u32,
  dice: Dice,
}
  // From dusk until morning there's a head count, and it has every bird where it really is.
  claim if @turn >= dusk { @head_count is some(count) and count.is_true_of(@flock) }
  // Every weight and tally is within the limits of a save.
  claim @flock.all(duck => duck.is_within_limits()) and @field.is_within_limits()
  // In a dry year the three depths never add up to more than 10 cm.
  claim if @kind == :dry { @field.depths[0] + @field.depths[1] + @field.depths[2] <= 10 }
  // No grain under a net is ever eaten.
  claim every i in 0..plot_count {
    not @field.fittings.nets[i / plots_per_terrace] or @field.plots[i].rice.eaten == 0
  }
  claim every pub method {
    @plan == old @plan and @kind == old @kind and @field.fittings == old @field.fittings
  }
  // No bird is ever lost, or swapped for another.
  claim every pub method { is_same_flock(old @flock, @flock) }
  // Nothing takes back what a plant has already grown, or mends its damage.
  claim every pub method { is_same_rice(old @field, @field) }
  // By the end of a skip the duck may have moved on, so a skip claims to be a run of turns instead.
  claim every pub method except [advance_to_dusk] { is_harmed_only_by(@flock, old @field, @field) }
  // No weed or bug gets a start on the rice.
  claim every pub method except [advance_to_dusk] {
    every i in 0..plot_count { @field.plots[i].is_kept_clean_since((old @field.plots)[i]) }
  }

// It has the same dates, kind, fittings and birds, and its rice has kept its growth and its damage.
pub spec fn Season.carries_on(self, before: Season) -> Bool {
  @plan == before.plan
    and @kind == before.kind
    and @field.fittings == before.field.fittings
    and is_same_flock(before.flock, @flock)
    and is_same_rice(before.field, @field)
}

pub Season is Json

pub fn Season.new(
  plan: Plan,
  take eggs: Flock,
  seed: u32,
  kind: YearKind = :ordinary,
  fittings: Fittings = Fittings {},
) -> Season {
  require eggs.all(egg => egg.is_within_limits())
  claim result.day == 1 and result.turn == 0 and result.plan == plan
  claim result.kind == kind and result.field.fittings == fittings
  claim is_same_flock(eggs, result.flock)

  // The only eggs to have hatched are those that were planned for the first day.
  claim every bird in 0..flock_size {
    spec egg = eggs[bird]
    result.flock[bird].grams
      == if egg.grams == 0 and plan.on(egg.brood.home).hatching == 1 {
        hatching_grams
      } else {
        egg.grams
      }
  }

  // Every plot starts clean.
  claim every plot in result.field.plots {
    plot.weed is none and not plot.has_hopper and not plot.has_snail
  }

  // Every plant starts unharmed, and is planted on its own terrace's day.
  claim every i in 0..plot_count {
    spec rice = result.field.plots[i].rice
    rice.flattened == 0
      and rice.eaten == 0
      and rice.promise == 0
      and rice.age == 1 - plan.on(terrace_of(i)).planting
  }

  var season = Season {
    plan,
    kind,
    flock: eggs,
    field: Field(
      [plan.on(:high).planting, plan.on(:middle).planting, plan.on(:low).planting],
      kind,
      fittings,
    ),
    calls: [Terrace.high.center(), Terrace.middle.center(), Terrace.low.center()],
    weather_seed: seed,
    dice: luck.season_dice(seed),
  }

  season.hatch_eggs()
  season
}

pub fn Season.weather(self, day: Int) -> Weather { weather_on(@weather_seed, day, @kind) }

pub fn Season.is_over(self) -> Bool { @day == season_days and @turn == turns_per_day }

pub fn Season.is_evening(self) -> Bool { @turn >= dusk }

pub fn Season.has_hatched(self, brood: Brood) -> Bool { @day >= @plan.on(brood.home).hatching }

pub fn Season.call_of(self, brood: Brood) -> Spot { @calls[Int(brood)] }

// The centimeters that no terrace is using, if this year's water is short.
pub fn Season.spare_water(self) -> Int? {
  if @kind == :dry { dry_year_water - @field.total_depth() } else { none }
}

// In a dry year, the water stops at what the other terraces have left.
pub fn Season.set_depth(edit self, terrace: Terrace, depth: Depth) {
  spec elsewhere = (old @field).total_depth() - (old @field).depth(terrace)
  claim @field.depth(terrace) == if @kind == :dry { min(depth, 10 - elsewhere) } else { depth }
  claim every other: Terrace {
    other == terrace or @field.depth(other) == (old @field).depth(other)
  }

  claim identical(self, Season { ..old self, field: Field { ..old @field, depths: @field.depths } })

  @field.depths[Int(terrace)] = if @spare_water() is some(spare) {
    min(depth, @field.depth(terrace) + spare)
  } else {
    depth
  }
}

// A brood that's still in the egg remembers the call, and goes there when it hatches.
pub fn Season.call(edit self, brood: Brood, spot: Spot) {
  claim @call_of(brood).row == spot.row and @call_of(brood).column == max(spot.column, 1)
  claim every other: Brood {
    other == brood or @call_of(other) == (old self).call_of(other)
  }

  // That brood's ducks set off, and nothing else about any bird changes.
  claim every bird in 0..flock_size {
    spec was = (old @flock)[bird]
    identical(
      @flock[bird],
      if was.brood == brood { Duck { ..was, is_answering_call: true } } else { was },
    )
  }

  claim identical(self, Season { ..old self, calls: @calls, flock: @flock })

  // Nobody can feed on the footpath, so a call there is a call to the row beside it.
  @calls[Int(brood)] = Spot { column: max(spot.column, 1), row: spot.row }
  for edit duck in @flock {
    if duck.brood == brood { duck.is_answering_call = true }
  }
}

// Some duck of this brood is on the terrace, and an egg doesn't count.
spec fn has_duck_on(flock: Flock, brood: Brood, terrace: Terrace) -> Bool {
  any duck in flock {
    duck.brood == brood and duck.grams > 0 and duck.spot.area() == :paddy(terrace)
  }
}

pub fn Season.broods_on(self, terrace: Terrace) -> List<Brood> {
  claim every brood: Brood { result.has(brood) == has_duck_on(@flock, brood, terrace) }

  Brood.all.filter(brood => @flock.any(duck => {
    duck.brood == brood and duck.size() != :egg and duck.spot.area() == :paddy(terrace)
  }))
}

// Sets down at the pond every brood that has a duck on this terrace, along with its flag.
pub fn Season.carry_off(edit self, terrace: Terrace) {
  // Those broods go whole, apart from any eggs, and no other bird or flag moves. A carried duck is
  // only set down, so it isn't fed, and keeps its weight, its tallies and what it knows of the
  // grain.
  claim every bird in 0..flock_size {
    spec was = (old @flock)[bird]
    if was.grams > 0 and has_duck_on(old @flock, was.brood, terrace) {
      identical(@flock[bird], Duck {
        ..was,
        spot: pond,
        activity: :resting,
        is_answering_call: false,
      })
    } else {
      identical(@flock[bird], was)
    }
  }

  claim every brood: Brood {
    @call_of(brood)
      == if has_duck_on(old @flock, brood, terrace) { pond } else { (old self).call_of(brood) }
  }

  // No duck is left behind to tread on the rice.
  claim every duck in @flock { duck.size() == :egg or duck.spot.area() != :paddy(terrace) }

  // It harms no plant, takes no food, no time and no luck, and by day leaves last evening's count.
  claim identical(self, Season {
    ..old self,
    flock: @flock,
    calls: @calls,
    head_count: @head_count,
  })

  claim @turn >= dusk or identical(@head_count, old @head_count)

  carried = @broods_on(terrace)
  for i, brood in Brood.all {
    if carried.has(brood) { @calls[i] = pond }
  }

  for edit duck in @flock {
    if carried.has(duck.brood) and duck.size() != :egg {
      duck.spot = pond
      duck.activity = :resting
      duck.is_answering_call = false
    }
  }

  // The evening's count has to have every bird where it really is.
  if @turn >= dusk { @head_count = HeadCount(@flock) }
}

pub fn Season.advance(edit self) {
  claim clock_ticks(old self, self)

  // By day the ducks move and feed. From dusk on they sleep, and the field waits for the morning.
  claim if old @turn < dusk {
    birds_take_turns(old self, self, flock_size) and is_eaten_only_by(@flock, old @field, @field)
  } else {
    birds_stay_put(old @flock, @flock) and (@day != old @day or identical(@field, old @field))
  }

  claim birds_grow_overnight(old self, self) and rice_ages_overnight(old self, self)

  // The flags stay where the player put them, and so does the water until the weather changes.
  claim @calls == old @calls
  claim gates_hold_water(old @field, @field)
  claim if @day == old @day { @field.depths == old @field.depths }

  // The count stands until the next dusk.
  claim @turn == dusk or identical(@head_count, old @head_count)

  if @is_over() { return }
  if @turn < dusk { @move_flock() }
  if @turn == dusk - 1 { @settle_flock() }
  @turn = min(@turn + 1, turns_per_day)
  if @turn == turns_per_day and @day < season_days { @start_next_day() }
}

// The season a turn later. To a proof, it's none if that turn would panic.
pub fn Season.next(self) -> Season? {
  var later = copy self
  later.advance()
  later
}

spec fn Season.after_turns(self, turns: Int) -> Season? {
  if turns <= 0 { self } else { (try @after_turns(turns - 1)).next() }
}

// The turns from now to the next dusk, or to the end of the season if there are no more.
spec fn Season.turns_to_skip(self) -> Int {
  if @turn < dusk { return dusk - @turn }
  max(turns_per_day - @turn, 1) + (if @day < season_days { dusk } else { 0 })
}

// Runs on to the next head count, or from the last one to the end of the season.
pub fn Season.advance_to_dusk(edit self) {
  // Skipping gives just the season that waiting would, so each of its turns keeps a turn's rules.
  claim identical((old self).after_turns((old self).turns_to_skip()), some(self))
  claim @turn == dusk or @is_over()
  claim terminates

  @advance()
  spec var turns = 1
  while @turn != dusk and not @is_over() {
    decreases (old self).turns_to_skip() - turns
    invariant turns >= 1 and identical((old self).after_turns(turns), some(self))
    invariant (old self).turns_to_skip()
      == turns + (if @turn == dusk or @is_over() { 0 } else { @turns_to_skip() })

    @advance()
    spec turns += 1
  }
}

// The next three are the parts of a turn. The proof of `advance` knows their loops only by their
// claims, so each has to say its share of a turn's rules again.
fn Season.move_flock(edit self) {
  proved require @turn < dusk
  claim is_same_flock(old @flock, @flock) and is_same_rice(old @field, @field)
  claim birds_take_turns(old self, self, flock_size)
  claim birds_grow_overnight(old self, self) and rice_ages_overnight(old self, self)
  claim is_harmed_only_by(@flock, old @field, @field)
  claim is_eaten_only_by(@flock, old @field, @field)

  // No plant that has its grain is flattened.
  claim every i in 0..plot_count {
    spec was = (old @field.plots)[i].rice
    not was.stage().has_grain() or @field.plots[i].rice.flattened == was.flattened
  }

  for bird in 0..flock_size {
    // The proof needs those claims once more, of the birds that have had their turns so far.
    invariant birds_take_turns(old self, self, bird)
    invariant is_harmed_only_by(@flock[..bird], old @field, @field)
    invariant is_eaten_only_by(@flock[..bird], old @field, @field)
    invariant every later in bird..flock_size { identical(@flock[later], (old @flock)[later]) }

    call = @call_of(@flock[bird].brood)
    take_turn(edit @flock[bird], edit @field, call, u8(bird), edit @dice)
  }
}

fn Season.settle_flock(edit self) {
  claim @head_count is some(count) and count.is_true_of(@flock)
  claim every bird in 0..flock_size {
    identical(@flock[bird], Duck { ..(old @flock)[bird], activity: :resting })
  }

  for edit duck in @flock { duck.activity = :resting }
  @head_count = HeadCount(@flock)
}

fn Season.start_next_day(edit self) {
  require @day < season_days
  claim @day == old @day + 1 and @turn == 0
  claim is_same_flock(old @flock, @flock) and is_same_rice(old @field, @field)
  claim birds_stay_put(old @flock, @flock)
  claim every bird in 0..flock_size {
    spec was = (old @flock)[bird]
    if was.size() == :egg {
      @flock[bird].grams
        == if @plan.on(was.brood.home).hatching == @day { hatching_grams } else { 0 }
    } else {
      @flock[bird].grams <= was.grams_after_night(100, @kind)
    }
  }

  claim every i in 0..plot_count {
    @field.plots[i].rice.is_a_night_on_from((old @field.plots)[i].rice)
  }

  claim every i in 0..plot_count { @field.plots[i].is_kept_clean_since((old @field.plots)[i]) }

  // `advance` claims this too, and without it here that takes a long search to prove.
  claim gates_hold_water(old @field, @field)

  tomorrow = @weather(@day + 1)
  @field.pass_night(@day, @kind, tomorrow, edit @dice)
  for edit duck in @flock { duck.sleep(@kind) }
  @day += 1
  @turn = 0
  @hatch_eggs()
}

fn Season.hatch_eggs(edit self) {
  proved require @turn == 0

  for edit duck in @flock {
    if @plan.on(duck.brood.home).hatching == @day { duck.hatch() }
  }
}
