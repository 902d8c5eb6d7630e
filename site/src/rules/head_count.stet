// The evening head count.
import json { Json }
import ./ducks { Bird, Duck, Flock, flock_size }

pub table Roost | label: Str {
  egg           | "Still in the egg"
  yard          | "Yard"
  footpath      | "Footpath"
  high          | "High terrace"
  middle        | "Middle terrace"
  low           | "Low terrace"
}

pub fn roost_of(duck: Duck) -> Roost {
  if duck.size() == :egg { return :egg }
  match duck.spot.area() {
    :yard => :yard
    :footpath => :footpath
    :paddy(:high) => :high
    :paddy(:middle) => :middle
    :paddy(:low) => :low
  }
}

pub data Group { key roost: Roost, birds: List<Bird> }

pub fn Group.times_counted(self, bird: Int) -> Int { @birds.count(other => other == bird) }

pub type HeadCount { pub readonly groups: List<Group> }
  // Every bird is counted exactly once.
  claim every bird in 0..flock_size { @groups.sum(group => group.times_counted(bird)) == 1 }

pub HeadCount is Json

pub spec fn HeadCount.is_true_of(self, flock: Flock) -> Bool {
  every group in @groups {
    every bird in group.birds { roost_of(flock[bird]) == group.roost }
  }
}

// Counts the flock a place at a time, and leaves out the places where nobody is.
pub fn HeadCount.new(flock: Flock) -> HeadCount {
  claim result.is_true_of(flock)
  claim every group in result.groups { not group.birds.is_empty() }

  // No place is listed twice.
  claim every i in 1..result.groups.size {
    Int(result.groups[i - 1].roost) < Int(result.groups[i].roost)
  }

  var groups = List<Group>()
  for done, roost in Roost.all {
    invariant every bird in 0..flock_size {
      groups.sum(group => group.times_counted(bird))
        == (if Int(roost_of(flock[bird])) < done { 1 } else { 0 })
    }

    group = Group { roost, birds: birds_at(roost, flock) }
    if not group.birds.is_empty() { groups.push(group) }
  }

  HeadCount { groups }
}

fn birds_at(roost: Roost, flock: Flock) -> List<Bird> {
  claim every bird in result { roost_of(flock[bird]) == roost }
  claim every bird in 0..flock_size {
    result.count(other => other == bird) == (if roost_of(flock[bird]) == roost { 1 } else { 0 })
  }

  var birds = List<Bird>()
  for bird in 0..flock_size {
    invariant every each_bird in 0..flock_size {
      birds.count(other => other == each_bird)
        == (if each_bird < bird and roost_of(flock[each_bird]) == roost { 1 } else { 0 })
    }

    if roost_of(flock[bird]) == roost { birds.push(bird) }
  }

  birds
}

// The birds, in the order that they were counted.
pub fn HeadCount.roll(self) -> List<Bird> {
  claim every bird in 0..flock_size { result.count(other => other == bird) == 1 }
  claim result.size == flock_size

  birds = @groups.flat_map(group => group.birds)
  prove every bird in 0..flock_size { birds.count(other => other == bird) == 1 } by {
    counts_add_up(@groups, bird)
  }

  proof once_each_below(birds, flock_size)
  birds
}

proof fn counts_add_up(groups: [Group], bird: Bird) {
  claim groups.flat_map(group => group.birds).count(other => other == bird)
    == groups.sum(group => group.times_counted(bird))

  if groups.size > 0 { counts_add_up(groups[..groups.size - 1], bird) }
}

proof fn once_each_below(birds: [Bird], limit: Int) {
  require 0 <= limit <= flock_size
  require every bird in 0..flock_size { birds.count(other => other == bird) == 1 }
  claim birds.count(bird => bird < limit) == limit

  if limit > 0 {
    once_each_below(birds, limit - 1)
    split_count(birds, limit - 1)
  }
}

proof fn split_count(birds: [Bird], last: Int) {
  claim birds.count(bird => bird < last + 1)
    == birds.count(bird => bird < last) + birds.count(bird => bird == last)
}
