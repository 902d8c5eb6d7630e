// The evening head count.
import json { Json }
import ./ducks { Bird, Duck, Flock, flock_size }

pub table Roost | label: Str {
  egg           | "Still in the egg"
  yard          | "Yard"
  footpath      | "Footpath"
  high          | "High terrace"
  middle        | "Middle terrace"
  low           | "Low terrace"
}

pub fn roost_of(duck: Duck) -> Roost {
  if duck.size() == :egg { return :egg }
  match duck.spot.area() {
    :yard => :yard
    :footpath => :footpath
    :paddy(:high) => :high
    :paddy(:middle) => :middle
    :paddy(:low) => :low
  }
}

pub data Group { key roost: Roost, birds: List<Bird> }

pub fn Group.times_counted(self, bird: Int) -> Int { @birds.count(other => other == bird) }

pub type HeadCount { pub readonly groups: List<Group> }
  // Every bird is counted exactly once.
  claim every bird in 0..flock_size { @groups.sum(group => group.times_counted(bird)) == 1 }

pub HeadCount is Json

// Counts the flock a place at a time, and leaves out the places where nobody is.
pub fn HeadCount.new(flock: Flock) -> HeadCount {
  claim every group in result.groups {
    not group.birds.is_empty()
      and every bird in group.birds { roost_of(flock[bird]) == group.roost }
  }

  var groups = List<Group>()
  for done, roost in Roost.all {
    invariant every bird in 0..flock_size {
      groups.sum(group => group.times_counted(bird))
        == (if Int(roost_of(flock[bird])) < done { 1 } else { 0 })
    }

    group = Group { roost, birds: birds_at(roost, flock) }
    if not group.birds.is_empty() { groups.push(group) }
  }

  HeadCount { groups }
}

fn birds_at(roost: Roost, flock: Flock) -> List<Bird> {
  claim every bird in result { roost_of(flock[bird]) == roost }
  claim every bird in 0..flock_size {
    result.count(other => other == bird) == (if roost_of(flock[bird]) == roost { 1 } else { 0 })
  }

  var birds = List<Bird>()
  for bird in 0..flock_size {
    invariant every each_bird in 0..flock_size {
      birds.count(other => other == each_bird)
        == (if each_bird < bird and roost_of(flock[each_bird]) == roost { 1 } else { 0 })
    }

    if roost_of(flock[bird]) == roost { birds.push(bird) }
  }

  birds
}

// The birds, in the order that they were counted.
pub fn HeadCount.roll(self) -> List<Bird> { @groups.flat_map(group => group.birds) }
