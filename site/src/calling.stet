// Calling the ducks: who's being called or watched, and what the pointer is doing on the picture.
import ./art/layout { Point, spot_near }
import ./art/marks { Flag, flag_foot, flag_handle }
import ./game
import ./rules/audience { Audience }
import ./rules/ducks { Bird, Brood }
import ./rules/hillside { Spot, Terrace, columns, pond, rows_per_terrace }
import ./sounds

const flag_grip = 20.0

// The keys point straight at a spot, so they reach one that's behind a flag's cloth.
type Pointer = at(Point) | keyed(Spot)

// A press on the picture that hasn't been let go yet. One on a cloth is a click until it has moved
// farther than a finger slips. `to_foot` is the way from the pointer to the flag's foot.
type Press = on_ground | on_cloth(Brood, from: Point) | dragging(Brood, to_foot: Point)

pub var chosen = Audience.own_brood
pub var watched: Bird? = none
var pointer: Pointer? = none
var press: Press? = none

pub live is_holding_flag = @press is some(:on_cloth(_, _) | :dragging(_, _))

pub live is_on_flag = @is_holding_flag
  or (@press is none and @pointer is some(:at(point)) and flag_at(point) is not none)

pub live dragged: Flag? = match (@press, @pointer) {
  (some(:dragging(brood, to_foot)), some(:at(point))) => Flag {
    brood,
    foot: point.plus(to_foot.x, to_foot.y),
  }
  else => none
}

// Where a click, Enter or letting go of a flag would call the ducks to.
pub live target: Spot? = match @pointer {
  some(:at(point)) => if @is_on_flag { spot_near(try @dragged?.foot) } else { spot_near(point) }
  some(:keyed(spot)) => spot
  none => none
}

// Whose flags are picked out. With "Own brood", that's everyone's until there's a target.
pub live called: List<Brood> = if @chosen == :own_brood and @target is none {
  Brood.all
} else {
  called_to(@target else pond)
}

pub fn called_to(spot: Spot) -> List<Brood> { @chosen.broods(game.season, spot) }

pub fn choose(audience: Audience) { @chosen = audience }

pub fn toggle_watching(bird: Bird) {
  @watched = if @watched == bird { none } else { bird }
}

pub fn call_to(spot: Spot) { call(called_to(spot), spot) }

fn call(broods: [Brood], spot: Spot) {
  if game.phase != :growing or broods.is_empty() { return }
  game.call(broods, spot)
  sounds.call()
}

pub fn move_to(point: Point) {
  @pointer = :at(point)
  if @press is some(:on_cloth(brood, from)) and from.distance(point) >= flag_grip {
    foot = flag_foot(brood, game.season.call_of(brood))
    @press = :dragging(brood, foot.plus(-from.x, -from.y))
  }
}

// The arrow keys move the pointer a plot at a time, starting from the flag of whoever is called.
pub fn move_by(across: Int, down: Int) {
  flag = called_to(pond).first().map(brood => game.season.call_of(brood))
  from = @target else flag else Terrace.middle.center()
  @pointer = :keyed(Spot {
    column: (from.column + across).clamp(1, columns),
    row: (from.row + down).clamp(0, 3 * rows_per_terrace),
  })
}

pub fn press_at(point: Point) {
  @pointer = :at(point)
  @press = if flag_at(point) is some(brood) { :on_cloth(brood, point) } else { :on_ground }
  if @press is some(:on_cloth(brood, _)) { @chosen = :only(brood) }
}

// A press on a flag only chooses its brood, unless the flag is dragged somewhere.
pub fn release_at(point: Point) {
  move_to(point)
  if @press is not none and @target is some(spot) {
    if @dragged is some(flag) { call([flag.brood], spot) } else { call_to(spot) }
  }

  @press = none
}

// The pointer or the focus has left, or the browser has taken a finger for scrolling.
pub fn let_go() {
  @pointer = none
  @press = none
}

fn flag_at(point: Point) -> Brood? {
  gaps = Brood.all.map(brood => flag_handle(brood, game.season.call_of(brood)).distance(point))
  nearest = try Brood.all.min_by(brood => gaps[Int(brood)].to_int_clamped())
  if gaps[Int(nearest)] <= flag_grip { nearest } else { none }
}

task start_each_season_afresh {
  restart on game.phase

  @chosen = :own_brood
  @watched = none
  let_go()
}
