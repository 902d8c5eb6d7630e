// The granary. It keeps only what went in and out each year, so what it holds can't disagree with
// that. Every weight here is in tenths of a kilogram.
import json { Json }
import ./ducks { flock_size }
import ./tally { is_tally }
import ./years { YearKind }

pub const household_food = 400
pub const food_per_duck = 50

// A past year, and the winter after it.
pub data Entry { kind: YearKind, harvest: Int, food: Int }

pub Entry is Json

fn Entry.gain(self) -> Int { @harvest - @food }

pub type Granary { pub readonly entries: List<Entry> = [] }
  claim @entries.all(entry => is_tally(entry.harvest) and is_tally(entry.food))
  // It has never held less than nothing.
  claim every years in 0..=@entries.size { @entries[..years].sum(entry => entry.gain()) >= 0 }

// A save has just the entries, which are checked in one pass as they're read.
pub Granary is StandIn {
  fn stand_in(self) -> List<Entry> { copy @entries }

  fn from_stand_in(take entries: List<Entry>) -> Granary? {
    var rice = 0
    for at, entry in entries {
      invariant rice == entries[..at].sum(it => it.gain())
      invariant every years in 0..=at { entries[..years].sum(it => it.gain()) >= 0 }

      if not (is_tally(entry.harvest) and is_tally(entry.food)) { return none }
      rice += entry.gain()
      if rice < 0 { return none }
    }

    Granary { entries }
  }
}

pub fn Granary.new() -> Granary {
  claim result.entries.is_empty()

  Granary {}
}

pub fn Granary.rice(self) -> Int {
  // It holds exactly the harvests put in, less the food, and never less than nothing.
  claim result == @entries.sum(entry => entry.harvest) - @entries.sum(entry => entry.food)
  claim result >= 0

  @entries.sum(entry => entry.gain())
}

// What a winter would eat after this harvest. If there's too little, that's all there is.
pub fn Granary.food_for(self, harvest: Int, ducks: Int) -> Int {
  require 0 <= ducks <= flock_size and is_tally(harvest)
  claim result == min(400 + 50 * ducks, @rice() + harvest)

  min(household_food + food_per_duck * ducks, @rice() + harvest)
}

// Puts a harvest in, and takes out the winter's food.
pub fn Granary.winter(edit self, kind: YearKind, harvest: Int, ducks: Int) {
  require 0 <= ducks <= flock_size and is_tally(harvest)
  claim @entries
    == old @entries + [Entry { kind, harvest, food: (old self).food_for(harvest, ducks) }]
  claim @rice() == max((old self).rice() + harvest - 400 - 50 * ducks, 0)

  @entries.push(Entry { kind, harvest, food: @food_for(harvest, ducks) })
}
