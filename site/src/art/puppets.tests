import ../rules/helpers { at, duck_of }

test "a puppet turns round and catches up with its duck" {
  var duck = duck_of(:duckling, at(5, 2))
  var puppet = Puppet(duck, 1)
  duck.spot = at(4, 2)
  puppet.follow(duck, 1, 0.1, 1)
  expect puppet.facing == -1.0 and puppet.point.distance(station(duck, 1)) > 20.0
  for _ in 0..20 { puppet.follow(duck, 1, 0.1, 0) }
  expect puppet.point.distance(station(duck, 1)) < 1.0
}

test "spoiling rice sets off an alarm, which fades" {
  var duck = duck_of(:duckling, at(5, 2))
  var puppet = Puppet(duck, 1)
  duck.rice_spoiled += 1
  puppet.follow(duck, 1, 0.1, 1)
  expect puppet.alarm > 0.0
  puppet.follow(duck, 1, 2.0, 0)
  expect puppet.alarm == 0.0
}

// Whether a puppet is with its duck a frame after that has moved.
fn jumps(from: Spot, to: Spot, turns: Int) -> Bool {
  var puppet = Puppet(duck_of(:duckling, from), 1)
  duck = duck_of(:duckling, to)
  puppet.follow(duck, 1, 0.02, turns)
  puppet.point == station(duck, 1)
}

test "a carried duck's puppet is at the pond at once, from anywhere" {
  expect jumps(at(each(0..=10), each(0..=9)), hillside.pond, 0)
}

test "it's there at once even if the clock moves the duck on before the next frame" {
  expect jumps(at(6, 1), hillside.pond, 1) and jumps(at(6, 1), at(7, 0), 2)
}

test "a puppet still glides after a duck that walks into the yard or about it" {
  expect not jumps(at(0, 1), at(0, 0), 1) and not jumps(at(5, 0), hillside.pond, 1)
  expect not jumps(at(4, 0), hillside.pond, 2) and not jumps(at(6, 1), hillside.pond, 32)
}
