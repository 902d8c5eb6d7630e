// The rules move a duck a whole plot at a time. A puppet follows it smoothly, for the picture.
import ../rules/ducks { Duck, brood_size }
import ../rules/hillside { Spot, nest }
import ./layout { Point, place }

// A puppet that's farther behind than this has missed a skip in time, and jumps.
const longest_glide = 260.0

pub data Puppet {
  point: Point,
  facing: F64 = 1.0,  // It's 1 for right and -1 for left.
  pace: F64 = 0.0,    // From 0 at rest to 1 in a hurry.
  dip: F64 = 0.0,
  alarm: F64 = 0.0,  // Seconds left of the sign that it has just spoiled some rice.
  rice_spoiled: Int,
  spot: Spot,  // Where its duck was last seen.
}

// Each bird has its own place in a plot, so that those who share one can all be seen.
pub fn station(duck: Duck, bird: Int) -> Point {
  (seat, brood) = (bird % brood_size, F64(bird / brood_size))
  if duck.size() == :egg {
    return place(nest)
      .plus(32.0 * brood + 12.0 * F64(seat % 2) + 4.0 * F64(seat / 2) - 40.0, 7.0 * F64(seat / 2))
  }

  spread = if duck.spot.column == 0 { 0.35 } else { 1.0 }
  place(duck.spot)
    .plus(spread * (15.0 * F64(seat) + 5.0 * brood - 27.0), 8.0 * F64(seat % 2) + brood - 2.0)
}

pub fn Puppet.new(duck: Duck, bird: Int) -> Puppet {
  facing = if bird % 3 == 0 { -1.0 } else { 1.0 }
  Puppet { point: station(duck, bird), facing, rice_spoiled: duck.rice_spoiled, spot: duck.spot }
}

// The share of a gap that closes in this time, whatever the frame rate.
pub fn easing(rate: F64, seconds: F64) -> F64 { 1.0 - (-rate * seconds).exp() }

// Whether the duck is in the yard sooner than it could have walked there in this many turns.
fn was_carried(duck: Duck, from: Spot, turns: Int) -> Bool {
  if duck.size() == :egg or duck.spot.area() != :yard { return false }
  var walked = copy from
  for _ in 0..turns { walked = walked.step_toward(duck.spot) }
  walked != duck.spot
}

// `turns` is how many the season has had since the last frame.
pub fn Puppet.follow(edit self, duck: Duck, bird: Int, seconds: F64, turns: Int) {
  if was_carried(duck, @spot, turns) { self = Puppet(duck, bird) }
  @spot = duck.spot

  goal = station(duck, bird)
  gap = @point.distance(goal)
  if (goal.x - @point.x).abs() > 6.0 { @facing = (goal.x - @point.x).sign() }
  @point = if gap > longest_glide { goal } else { @point.toward(goal, easing(4.0, seconds)) }
  @pace = min(gap / 25.0, 1.0)

  is_feeding = duck.activity == :eating and gap < 25.0
  @dip += ((if is_feeding { 1.0 } else { 0.0 }) - @dip) * easing(10.0, seconds)
  @alarm = if duck.rice_spoiled > @rice_spoiled { 1.4 } else { max(@alarm - seconds, 0.0) }
  @rice_spoiled = duck.rice_spoiled
}
