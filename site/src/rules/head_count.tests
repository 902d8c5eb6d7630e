import ./helpers { at, duck_of }

test "birds are counted where they are, and eggs by themselves" {
  var flock = List.filled(flock_size, duck_of(:duckling, at(4, 9)))
  flock[1] = duck_of(:egg)
  flock[2] = duck_of(:hatchling, at(0, 0))
  flock[3] = duck_of(:grown, at(0, 3))
  flock[5] = duck_of(:grown, at(1, 3))
  flock[8] = duck_of(:grown, at(10, 4))
  flock[11] = duck_of(:egg)
  expect HeadCount(flock).groups == [
    Group { roost: :egg, birds: [1, 11] },
    Group { roost: :yard, birds: [2] },
    Group { roost: :footpath, birds: [3] },
    Group { roost: :high, birds: [5] },
    Group { roost: :middle, birds: [8] },
    Group { roost: :low, birds: [0, 4, 6, 7, 9, 10] },
  ]
}

test "an empty place isn't listed" {
  expect HeadCount(List.filled(flock_size, duck_of(:egg))).groups.map(group => group.roost)
    == [:egg]
}
