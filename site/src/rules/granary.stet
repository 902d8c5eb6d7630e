// The granary, and the market where it's spent. It keeps only what went in and out each year, so
// neither its rice nor the farm's fittings can disagree with that.
import json { Json }
import ./ducks { flock_size }
import ./fittings { Fittings, Ware, most_nets }
import ./hillside { Terrace }
import ./weights { Kilograms }
import ./years { YearKind }

pub const household_food: Kilograms = 40
pub const food_per_duck: Kilograms = 5

// A past year, and the winter after it.
pub data Entry {
  kind: YearKind,
  harvest: Kilograms,
  food: Kilograms,
  bought: Fittings = Fittings {},
}

pub Entry is Json

pub fn Entry.gain(self) -> Kilograms { @harvest - @food - @bought.cost() }

fn times_bought(entries: [Entry], ware: Ware, terrace: Terrace) -> Int {
  entries.count(entry => entry.bought.has(ware, terrace))
}

fn fittings_from(entries: [Entry]) -> Fittings {
  claim every ware: Ware {
    every terrace: Terrace {
      result.has(ware, terrace) == (times_bought(entries, ware, terrace) > 0)
    }
  }

  Fittings { gates: terraces_with(entries, :gate), nets: terraces_with(entries, :net) }
}

fn terraces_with(entries: [Entry], ware: Ware) -> [Bool; 3] {
  [
    times_bought(entries, ware, :high) > 0,
    times_bought(entries, ware, :middle) > 0,
    times_bought(entries, ware, :low) > 0,
  ]
}

// `short_by` is how much more rice it would take.
pub type Refusal = already_bought | no_more_nets | too_dear(short_by: Kilograms)

pub type Granary { pub readonly entries: List<Entry> = [] }
  claim @entries.all(entry => entry.harvest.is_within_limits() and entry.food.is_within_limits())
  // It has never held less than nothing.
  claim every years in 0..=@entries.size { @entries[..years].sum(entry => entry.gain()) >= 0 }
  // Nothing is paid for twice, and only two terraces can have nets.
  claim every ware: Ware {
    every terrace: Terrace { times_bought(@entries, ware, terrace) <= 1 }
  }
  claim any terrace: Terrace { times_bought(@entries, :net, terrace) == 0 }

// A save has just the entries, which are checked in one pass as they're read.
pub Granary is StandIn {
  fn stand_in(self) -> List<Entry> { copy @entries }

  fn from_stand_in(take entries: List<Entry>) -> Granary? {
    var rice: Kilograms = 0
    for at, entry in entries {
      invariant rice == entries[..at].sum(it => it.gain())
      invariant every years in 0..=at { entries[..years].sum(it => it.gain()) >= 0 }

      if not (entry.harvest.is_within_limits() and entry.food.is_within_limits()) { return none }
      rice += entry.gain()
      if rice < 0 { return none }
    }

    for terrace in Terrace.all {
      if Ware.all.any(ware => times_bought(entries, ware, terrace) > 1) { return none }
    }

    if fittings_from(entries).count(:net) > most_nets { return none }
    Granary { entries }
  }
}

pub fn Granary.new() -> Granary {
  claim result.entries.is_empty()

  Granary {}
}

pub fn Granary.rice(self) -> Kilograms {
  // It holds exactly the harvests put in, less the food and the spending, and never less than
  // nothing.
  claim result
    == @entries.sum(entry => entry.harvest)
      - @entries.sum(entry => entry.food)
      - @entries.sum(entry => entry.bought.cost())
  claim result >= 0

  @entries.sum(entry => entry.gain())
}

// What a winter would eat after this harvest. If there's too little, that's all there is.
pub fn Granary.food_for(self, harvest: Kilograms, ducks: Int) -> Kilograms {
  require 0 <= ducks <= flock_size and harvest.is_within_limits()
  claim result == min(40 + Kilograms(5) * ducks, @rice() + harvest)

  min(household_food + food_per_duck * ducks, @rice() + harvest)
}

// Puts a harvest in, and takes out the winter's food.
pub fn Granary.winter(edit self, kind: YearKind, harvest: Kilograms, ducks: Int) {
  require 0 <= ducks <= flock_size and harvest.is_within_limits()
  claim @entries
    == old @entries + [Entry { kind, harvest, food: (old self).food_for(harvest, ducks) }]
  claim @rice() == max((old self).rice() + harvest - 40 - Kilograms(5) * ducks, 0)
  claim @fittings() == (old self).fittings()

  @entries.push(Entry { kind, harvest, food: @food_for(harvest, ducks) })
}

// All that has been bought, in any winter.
pub fn Granary.fittings(self) -> Fittings { fittings_from(@entries) }

// What has been bought since the latest harvest.
pub fn Granary.newest_fittings(self) -> Fittings { @entries.last()?.bought else Fittings {} }

// Why this can't be bought, if it can't. More rice wouldn't get a third net, so that comes first.
pub fn Granary.refusal(self, ware: Ware, terrace: Terrace) -> Refusal? {
  claim (result is none)
    == (not @fittings().has(ware, terrace)
      and (ware == :gate or @fittings().nets.count(it => it) < 2)
      and @rice() >= (if ware == :gate { 30 } else { 60 }))

  owned = @fittings()
  if owned.has(ware, terrace) { return :already_bought }
  if ware == :net and owned.count(:net) >= most_nets { return :no_more_nets }
  if @rice() < ware.price { return :too_dear(ware.price - @rice()) }
  none
}

// It's the same granary, but for this one thing, which was bought or given back this winter.
pub spec fn Granary.differs_only_by(self, before: Granary, ware: Ware, terrace: Terrace) -> Bool {
  @entries.size == before.entries.size
    and @entries[..@entries.size - 1] == before.entries[..@entries.size - 1]
    and @entries.last() is some(latest)
    and before.entries.last() is some(was)
    and latest == Entry { ..was, bought: latest.bought }
    and every other: Ware {
      every place: Terrace {
        (latest.bought.has(other, place) != was.bought.has(other, place))
          == (other == ware and place == terrace)
      }
    }
}

pub fn Granary.buy(edit self, ware: Ware, terrace: Terrace) {
  claim if (old self).refusal(ware, terrace) is none {
    @fittings().has(ware, terrace)
      and @rice() == (old self).rice() - ware.price
      and @differs_only_by(old self, ware, terrace)
  } else {
    identical(self, old self)
  }

  if @refusal(ware, terrace) is not none { return }
  spec latest = @entries.size - 1
  @entries[@entries.size - 1].bought.set(ware, terrace, true)
  prove @entries[latest].gain() == (old @entries)[latest].gain() - ware.price
  prove @entries.sum(entry => entry.gain()) == (old self).rice() - ware.price
  prove every years in 0..=latest { identical(@entries[..years], (old @entries)[..years]) }
}

// Gives back something that was bought this winter, for its full price.
pub fn Granary.undo(edit self, ware: Ware, terrace: Terrace) {
  claim if (old self).newest_fittings().has(ware, terrace) {
    not @fittings().has(ware, terrace)
      and @rice() == (old self).rice() + ware.price
      and @differs_only_by(old self, ware, terrace)
  } else {
    identical(self, old self)
  }

  if not @newest_fittings().has(ware, terrace) { return }
  @entries[@entries.size - 1].bought.set(ware, terrace, false)
}
