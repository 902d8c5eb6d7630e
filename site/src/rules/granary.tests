import json

test "a winter eats 40 kg and 5 for each duck, or all that there is" {
  var granary = Granary(), left = List<Int>()
  for (harvest, ducks) in [(941, 2), (307, 4), (307, 3), (0, 2), (501, 2)] {
    granary.winter(:ordinary, harvest, ducks)
    left.push(granary.rice())
  }

  expect left == [441, 148, 0, 0, 1]
  expect granary.entries.map(entry => entry.food) == [500, 600, 455, 0, 500]
}

test "a granary may hold more than any one number in a save can, and is still read back" {
  var granary = Granary()
  for _ in 0..3 { granary.winter(:dry, 1_000_000, 2) }
  expect granary.rice() == 2_998_500 and json.try_decode<Granary>(json.encode(granary)) == granary
}

test "a save isn't read if its granary ever held less than nothing" {
  var granary = Granary()
  for harvest in [500, 900] { granary.winter(:cold, harvest, 2) }
  overdrawn = json.encode(granary).replace(`"harvest":500`, `"harvest":499`)
  expect json.try_decode<Granary>(overdrawn) is none
}
