// A season, from the first morning to the last evening. It moves a turn at a time, and the player
// can only set the water and call the ducks.
import json { Json }
import ./dice { Dice }
import ./ducks { Brood, Flock, flock_size }
import ./field { Field }
import ./foraging { take_turn }
import ./head_count { HeadCount, roost_of }
import ./hillside { Spot, Terrace, plot_count, spot_of }
import ./plan { Day, Plan, season_days }
import ./rice { can_damage }
import ./weather { Depth, Weather, weather_on }

// The ducks are up for the turns before dusk. They're counted at dusk, and the rest is night.
pub const dusk = 24
pub const turns_per_day = 32

pub type Turn = Int where 0 <= it <= turns_per_day

pub type Season {
  pub readonly plan: Plan,
  pub readonly day: Day = 1,
  pub readonly turn: Turn = 0,
  pub readonly flock: Flock,
  pub readonly field: Field,
  pub readonly calls: [Spot; 3],               // Where each brood was last called to.
  pub readonly head_count: HeadCount? = none,  // The latest evening's.
  weather_seed: u32,
  dice: Dice,
}

pub Season is Json

pub fn Season.new(plan: Plan, take eggs: Flock, seed: u32) -> Season {
  var season = Season {
    plan,
    flock: eggs,
    field: Field([plan.on(:high).planting, plan.on(:middle).planting, plan.on(:low).planting]),
    calls: [Terrace.high.center(), Terrace.middle.center(), Terrace.low.center()],
    weather_seed: seed,
    dice: Dice { state: seed },
  }

  season.hatch_eggs()
  season
}

pub fn Season.weather(self, day: Int) -> Weather { weather_on(@weather_seed, day) }

pub fn Season.is_over(self) -> Bool { @day == season_days and @turn == turns_per_day }

pub fn Season.is_evening(self) -> Bool { @turn >= dusk }

pub fn Season.has_hatched(self, brood: Brood) -> Bool { @day >= @plan.on(brood.home).hatching }

pub fn Season.call_of(self, brood: Brood) -> Spot { @calls[Int(brood)] }

pub fn Season.set_depth(edit self, terrace: Terrace, depth: Depth) {
  claim @field.depth(terrace) == depth
  claim identical(@field.plots, old @field.plots) and identical(@flock, old @flock)

  @field.depths[Int(terrace)] = depth
}

// A brood that's still in the egg remembers the call, and goes there when it hatches.
pub fn Season.call(edit self, brood: Brood, spot: Spot) {
  claim identical(@field, old @field)

  // Nobody can feed on the footpath, so a call there is a call to the row beside it.
  @calls[Int(brood)] = Spot { column: max(spot.column, 1), row: spot.row }
  for edit duck in @flock {
    if duck.brood == brood { duck.is_answering_call = true }
  }
}

pub fn Season.advance(edit self) {
  // Rice is damaged only by a duck that's at the plant, and is large enough for its stage.
  claim every i in 0..plot_count {
    spec before = (old @field.plots)[i].rice
    @field.plots[i].rice.damage() == before.damage() or any duck in @flock {
      duck.spot == spot_of(i) and can_damage(duck.size(), before.stage())
    }
  }

  // Nothing takes back what a plant has already grown.
  claim every i in 0..plot_count {
    @field.plots[i].rice.promise >= (old @field.plots)[i].rice.promise
  }

  // No bird is ever lost, or swapped for another.
  claim every bird in 0..flock_size { @flock[bird].name == (old @flock)[bird].name }

  // Every dusk has a fresh head count.
  claim if old @turn == dusk - 1 {
    @head_count is some(count) and every group in count.groups {
      every bird in group.birds { roost_of(@flock[bird]) == group.roost }
    }
  }

  if @is_over() { return }
  if @turn < dusk { @move_flock() }
  @turn = min(@turn + 1, turns_per_day)
  if @turn == dusk { @settle_flock() }
  if @turn == turns_per_day and @day < season_days { @start_next_day() }
}

// Runs on to the next head count, or from the last one to the end of the season.
pub fn Season.advance_to_dusk(edit self) {
  @advance()
  while @turn != dusk and not @is_over() { @advance() }
}

fn Season.move_flock(edit self) {
  for bird in 0..flock_size {
    call = @call_of(@flock[bird].brood)
    take_turn(edit @flock[bird], edit @field, call, u8(bird), edit @dice)
  }
}

fn Season.settle_flock(edit self) {
  for edit duck in @flock { duck.activity = :resting }
  @head_count = HeadCount(@flock)
}

fn Season.start_next_day(edit self) {
  require @day < season_days

  tomorrow = @weather(@day + 1)
  @field.pass_night(@day, tomorrow, edit @dice)
  for edit duck in @flock { duck.sleep() }
  @day += 1
  @turn = 0
  @hatch_eggs()
}

fn Season.hatch_eggs(edit self) {
  for edit duck in @flock {
    if @plan.on(duck.brood.home).hatching == @day { duck.hatch() }
  }
}
