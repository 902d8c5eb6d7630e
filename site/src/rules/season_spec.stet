// What the claims in season.stet mean: how a season may differ from one moment to a later one.
// None of this runs, and it's worded apart from the code that it checks.
import ./ducks { Duck, Flock, flock_size }
import ./field { Field }
import ./foraging { enters_by_call, has_foraged, stays_in_yard }
import ./hillside { plot_count, spot_of }
import ./menu { Food }
import ./plan { season_days }
import ./rice { can_damage }
import ./season { Season, dusk, turns_per_day }

// It's exactly one turn later, and a season that's over stands still.
pub spec fn clock_ticks(before: Season, after: Season) -> Bool {
  if before.is_over() {
    identical(after, before)
  } else if before.turn + 1 < turns_per_day or before.day == season_days {
    after.day == before.day and after.turn == before.turn + 1
  } else {
    after.day == before.day + 1 and after.turn == 0
  }
}

// Each of the first `count` birds has moved a step at most, has stayed in the yard if its flag is
// there, and has come onto no terrace that it wasn't called to. It has foraged by its own size, its
// own reach and its own brood's flag.
pub spec fn birds_take_turns(before: Season, after: Season, count: Int) -> Bool {
  every bird in 0..count {
    (was, now) = (before.flock[bird], after.flock[bird])
    call = after.call_of(now.brood)
    now.spot.is_a_step_from(was.spot)
      and stays_in_yard(was, now, call)
      and enters_by_call(was, now, call)
      and has_foraged(was, now, call, before.field, after.field)
  }
}

pub spec fn birds_stay_put(before: Flock, after: Flock) -> Bool {
  every bird in 0..flock_size { after[bird].spot == before[bird].spot }
}

// Birds grow only as the day changes, and by no more than a full day's meals would make them. An
// egg becomes a hatchling on just its own day.
pub spec fn birds_grow_overnight(before: Season, after: Season) -> Bool {
  every bird in 0..flock_size {
    (was, now) = (before.flock[bird], after.flock[bird])
    if after.day == before.day {
      now.grams == was.grams
    } else if was.size() == :egg {
      now.size()
        == if after.plan.on(was.brood.home).hatching == after.day { :hatchling } else { :egg }
    } else {
      now.size() != :egg and now.grams <= was.grams_after_night(100, after.kind)
    }
  }
}

// Plants age only as the day changes.
pub spec fn rice_ages_overnight(before: Season, after: Season) -> Bool {
  every i in 0..plot_count {
    age = before.field.plots[i].rice.age
    after.field.plots[i].rice.age == if after.day == before.day { age } else { min(age + 1, 100) }
  }
}

pub spec fn gates_hold_water(before: Field, after: Field) -> Bool {
  every i in 0..3 {
    not after.fittings.gates[i] or after.depths[i] == before.depths[i]
  }
}

pub spec fn is_same_flock(before: Flock, after: Flock) -> Bool {
  every bird in 0..flock_size { after[bird].is_still(before[bird]) }
}

pub spec fn is_same_rice(before: Field, after: Field) -> Bool {
  every i in 0..plot_count {
    (was, now) = (before.plots[i].rice, after.plots[i].rice)
    now.age >= was.age
      and now.promise >= was.promise
      and now.flattened >= was.flattened
      and now.eaten >= was.eaten
  }
}

// Rice is damaged only by a duck that's at the plant, and is large enough for its stage.
pub spec fn is_harmed_only_by(flock: [Duck], before: Field, after: Field) -> Bool {
  every i in 0..plot_count {
    was = before.plots[i].rice
    after.plots[i].rice.is_as_whole_as(was) or any duck in flock {
      duck.spot == spot_of(i) and can_damage(duck.size(), was.stage())
    }
  }
}

// Food goes only from a plot where there's a duck that it fits, and none appears.
pub spec fn is_eaten_only_by(flock: [Duck], before: Field, after: Field) -> Bool {
  every i in 0..plot_count {
    every food: Food {
      food.is_in(after.plots[i]) == food.is_in(before.plots[i])
        or (food.is_in(before.plots[i])
          and any duck in flock { duck.spot == spot_of(i) and food.fits(duck.size()) })
    }
  }
}
