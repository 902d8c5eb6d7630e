test "the stages come in order, on the days that the page gives" {
  expect [-1, 0, 4, 5, 10, 11].map(stage_at)
    == [:unplanted, :seedling, :seedling, :tillering, :tillering, :tall]
  expect [16, 17, 21, 22].map(stage_at) == [:tall, :heading, :heading, :ripe]
}

test "a duckling flattens a seedling, a fifth at a time, and a hatchling doesn't" {
  var rice = Rice(0)
  expect not rice.tread(:hatchling) and rice.intact() == 100
  expect rice.tread(:duckling) and rice.intact() == 80
  for _ in 0..9 { _ = rice.tread(:grown) }
  expect rice.flattened == 100
}

test "tall rice stands up to any duck" (size: DuckSize) {
  var rice = Rice(12)
  expect not rice.tread(size)
  rice.peck(size)
  expect rice.intact() == 100
}

test "grain is eaten, and not trodden" {
  var rice = Rice(18)
  rice.peck(:duckling)
  expect not rice.tread(:grown) and rice.intact() == 100
  rice.peck(:youngster)
  expect (rice.flattened, rice.eaten) == (0, 10)
}

test "a plant gains only between planting and ripeness" {
  var rice = Rice(-3)
  for _ in 0..40 { rice.grow(10) }
  expect rice.promise == 220
}
