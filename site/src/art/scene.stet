// The whole picture, painted from back to front.
import browser
import ../rules/ducks { Bird, Brood, Duck, Flock, flock_size }
import ../rules/harvest
import ../rules/head_count { HeadCount }
import ../rules/hillside { PlotIndex, Spot, Terrace, nest, plot_count, spot_of }
import ../rules/menu { can_reach, earshot }
import ../rules/season { Season, dusk, turns_per_day }
import ./backdrop { Backdrop }
import ./birds { Pose }
import ./crops
import ./land
import ./layout { Point, place, scale_at, stack_apart }
import ./marks { Flag }
import ./puppets { Puppet, easing }
import ./shapes { Pen, placed }
import ./sheaves
import ./sky
import ./wares
import ./yard

const seconds_per_head = 0.11

// What the picture remembers between frames, so that things in it move smoothly.
pub type Scene {
  backdrop: Backdrop,
  seconds: F64 = 0.0,
  evening_seconds: F64 = 0.0,
  hour: F64,
  turns: Int,
  depths: List<F64>,
  puppets: List<Puppet>,
  echoes: List<Echo>,
}

// A brood's latest call, and how many seconds ago it was made.
data Echo { call: Spot, age: F64 = 1.0 }

// What the player is doing, for the picture to show while a season is being played.
pub data Aim { called: List<Brood>, target: Spot?, dragged: Flag?, watched: Bird? }

pub fn Scene.new(season: Season) -> Scene {
  Scene {
    backdrop: Backdrop(),
    hour: hour_of(season),
    turns: turns_played(season),
    depths: Terrace.all.map(terrace => depth_of(season, terrace)),
    puppets: List.filled_by(season.flock.size, bird => Puppet(season.flock[bird], bird)),
    echoes: season.calls.map(call => Echo { call }),
  }
}

fn turns_played(season: Season) -> Int { (season.day - 1) * turns_per_day + season.turn }

// The harvest is shown on a golden afternoon, with the terraces drained.
fn hour_of(season: Season) -> F64 {
  if season.is_over() { 21.0 } else { F64(season.turn) }
}

fn depth_of(season: Season, terrace: Terrace) -> F64 {
  if season.is_over() { 0.0 } else { F64(season.field.depth(terrace)) }
}

// `haste` is how many times faster than usual the season is running.
pub fn Scene.follow(edit self, season: Season, seconds: F64, haste: F64) {
  @seconds += seconds
  @evening_seconds = if season.is_evening() { @evening_seconds + seconds * haste } else { 0.0 }
  turn = hour_of(season)
  @hour = if turn < @hour - 1.0 {
    turn
  } else {
    @hour + (turn - @hour) * easing(5.0 * haste, seconds)
  }

  for i, terrace in Terrace.all {
    @depths[i] += (depth_of(season, terrace) - @depths[i]) * easing(4.0, seconds)
  }

  for i, call in season.calls {
    @echoes[i] = Echo {
      call,
      age: if call == @echoes[i].call { @echoes[i].age + seconds } else { 0.0 },
    }
  }

  new_turns = turns_played(season) - @turns
  @turns += new_turns
  for bird, duck in season.flock {
    @puppets[bird].follow(duck, bird, seconds * haste, new_turns)
  }
}

pub fn Scene.draw(edit self, pen: Pen, season: Season, aim: Aim?) {
  weather = if season.is_over() { :fair } else { season.weather(season.day) }
  light = sky.light_at(@hour, weather)
  pen.line_cap = :round
  pen.line_join = :round

  sky.draw_sky(pen, light, @hour, weather, @seconds)
  @backdrop.draw(pen, season.day)
  for terrace in reverse Terrace.all {
    land.draw_water(pen, terrace, @depths[Int(terrace)], light, @seconds)
  }

  // These go under all that lives and every sign, so that they hide none of it.
  wares.draw_fittings(pen, season.field.fittings)
  if aim is some(aiming) { @mark_water(pen, season, aiming) }
  if season.is_over() { draw_harvest(pen, season) }
  @draw_living_things(pen, season)
  sky.draw_air(pen, light, weather, @seconds)
  yard.draw_lamps(pen, light.darkness)
  if aim is some(aiming) { @draw_signs(pen, season, aiming) }
}

fn Scene.mark_water(self, pen: Pen, season: Season, aim: Aim) {
  for echo in @echoes { marks.draw_echo(pen, place(echo.call), echo.age) }
  if aim.target is some(target) {
    marks.light_plots(
      pen,
      spot => spot.area() == target.area() and spot.distance(target) <= earshot,
    )
    marks.draw_target(pen, place(target))
  } else if aim.watched is some(bird) {
    marks.light_plots(pen, spot => can_reach(season.flock[bird], season.field, spot))
  }
}

fn Scene.draw_signs(self, pen: Pen, season: Season, aim: Aim) {
  for brood in Brood.all {
    standing = Flag { brood, foot: marks.flag_foot(brood, season.call_of(brood)) }
    flag = if aim.dragged is some(held) and held.brood == brood { held } else { standing }
    marks.draw_flag(pen, flag, aim.called.has(brood), @seconds)
  }

  // A dragged flag is aimed by the ring, so no tall rice or pole may hide that.
  if aim.dragged is not none and aim.target is some(spot) { marks.draw_target(pen, place(spot)) }

  for bird, puppet in @puppets {
    if puppet.alarm > 0.0 {
      marks.draw_badge(pen, "!", above(season.flock[bird], puppet, bird), "#d5321c", "#ffffff")
    }
  }

  if aim.watched is some(bird) {
    marks.draw_pointer(pen, above(season.flock[bird], @puppets[bird], bird), @seconds)
  }

  // The numbers are painted last, so that nothing hides one.
  if season.is_evening() { @draw_count(pen, season, aim.watched) }
}

// The birds are numbered one after another, in the order of the head count.
fn Scene.draw_count(self, pen: Pen, season: Season, watched: Bird?) {
  // What's painted reads 1, 2, 3 and so on, and all twelve are there within two seconds.
  claim before marks.draw_badge(text: text) { text == "{marks.draw_badge.calls.size + 1}" }
  claim marks.draw_badge.calls.size <= flock_size
  claim if season.head_count is not none and @evening_seconds >= 2.0 {
    marks.draw_badge.calls.size == flock_size
  }

  count = season.head_count else return
  for i, number in numbers_for(count, season.flock, @puppets, watched) {
    if F64(i) * seconds_per_head > @evening_seconds { return }
    marks.draw_badge(pen, number.text, number.point, "#fff3c9", "#4a3510")
  }
}

data Label { text: Text, point: Point }

fn numbers_for(count: HeadCount, flock: Flock, puppets: [Puppet], watched: Bird?) -> List<Label> {
  claim result.size == flock_size
  claim every i in 0..flock_size { result[i].text == "{i + 1}" }

  heads = count.roll().map(bird => above(flock[bird], puppets[bird], bird))
  var arrows = List<Point>()
  if watched is some(bird) {
    arrows.push(marks.pointer_center(above(flock[bird], puppets[bird], bird)))
  }

  points = stack_apart(heads, 24.0, taken: arrows)
  List.filled_by(points.size, i => Label { text: "{i + 1}", point: points[i] })
}

// A point just over a bird's head.
fn above(duck: Duck, puppet: Puppet, bird: Int) -> Point {
  // The eggs lie close together, so their badges fan out.
  if duck.size() == :egg {
    return place(nest).plus(26.0 * F64(bird / 2) - 65.0, 26.0 * F64(bird % 2) - 56.0)
  }

  puppet.point.plus(0.0, -14.0 - 34.0 * birds.stature(duck.grams))
}

fn draw_harvest(pen: Pen, season: Season) {
  for plot in 0..plot_count { sheaves.draw_stubble(pen, place(spot_of(plot))) }
  for terrace in Terrace.all {
    sheaves.draw_rack(pen, terrace, harvest.reap(season.field, terrace).reaped)
  }
}

type Figure = plot(PlotIndex) | bird(Int)

// Plants and ducks are drawn in order down the hill, so that a duck swims between the rows.
fn Scene.draw_living_things(self, pen: Pen, season: Season) {
  var figures = List<(F64, Figure)>()
  for i in 0..(if season.is_over() { 0 } else { plot_count }) {
    figures.push((place(spot_of(i)).y - 12.0, :plot(i)))
  }

  for bird, puppet in @puppets { figures.push((puppet.point.y, :bird(bird))) }
  figures.sort_by(((y, _)) => y.to_int_clamped())

  for (_, figure) in figures {
    match figure {
      :plot(i) => crops.draw_plot(pen, season.field.plots[i], i, place(spot_of(i)), @seconds)
      :bird(bird) => @draw_bird(pen, season, bird)
    }
  }
}

fn Scene.draw_bird(self, pen: Pen, season: Season, bird: Int) {
  (duck, puppet) = (season.flock[bird], @puppets[bird])
  beat = @seconds + 0.7 * F64(bird)
  if duck.size() == :egg {
    is_due = season.plan.on(duck.brood.home).hatching == season.day + 1
    rock = if is_due { 0.25 * (9.0 * beat).sin() } else { 0.0 }
    return placed(pen, puppet.point, 1.0, () => birds.draw_egg(pen, duck.brood, rock))
  }

  pose = Pose {
    is_afloat: is_afloat(duck, puppet, season),
    dip: puppet.dip * (0.85 + 0.15 * (16.0 * beat).sin()),
    stride: puppet.pace * (15.0 * beat).sin(),
    is_asleep: season.turn > dusk + 2 and not season.is_over(),
  }

  bob = if pose.is_afloat { (2.5 * beat).sin() } else { 0.0 }
  placed(
    pen,
    puppet.point.plus(0.0, bob),
    scale_at(puppet.point.y) * birds.stature(duck.grams),
    () => {
      pen.scale(puppet.facing, 1)
      birds.draw_duck(pen, birds.looks_of(duck), pose)
    },
  )
}

fn is_afloat(duck: Duck, puppet: Puppet, season: Season) -> Bool {
  yard.is_on_pond(puppet.point)
    or (not season.is_over() and duck.floats_in(season.field.depth_at(duck.spot)))
}
