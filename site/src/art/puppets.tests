import ../rules/helpers { at, duck_of }

test "a puppet turns round and catches up with its duck" {
  var duck = duck_of(:duckling, at(5, 2))
  var puppet = Puppet(duck, 1)
  duck.spot = at(4, 2)
  puppet.follow(duck, 1, 0.1)
  expect puppet.facing == -1.0 and puppet.point.distance(station(duck, 1)) > 20.0
  for _ in 0..20 { puppet.follow(duck, 1, 0.1) }
  expect puppet.point.distance(station(duck, 1)) < 1.0
}

test "spoiling rice sets off an alarm, which fades" {
  var duck = duck_of(:duckling, at(5, 2))
  var puppet = Puppet(duck, 1)
  duck.rice_spoiled += 1
  puppet.follow(duck, 1, 0.1)
  expect puppet.alarm > 0.0
  puppet.follow(duck, 1, 2.0)
  expect puppet.alarm == 0.0
}
