// Calling the ducks: who's being called or watched, and what the pointer is doing on the picture.
import ./art/layout { Point, place, spot_near }
import ./art/marks { flag_handle }
import ./game
import ./rules/ducks { Bird, Brood }
import ./rules/hillside { Spot, Terrace, columns, rows_per_terrace }
import ./sounds

const flag_grip = 20.0

// A press on the picture that hasn't been let go yet.
type Press = on_ground | on_flag(Brood, from: Point)

// The brood that a call is for, or none for the whole flock.
pub var chosen: Brood? = none
pub var watched: Bird? = none
pub var pointer: Point? = none
var press: Press? = none

pub live is_holding_flag = @press is some(:on_flag(_, _))

// Where a click would call the ducks to.
pub live target: Spot? = if @pointer is some(point) { spot_near(point) } else { none }

// The whole flock leaves out the eggs, which would otherwise never get to their own terrace.
pub live called: List<Brood> = if @chosen is some(brood) {
  [brood]
} else {
  Brood.all.filter(brood => game.season.has_hatched(brood))
}

pub fn choose(brood: Brood?) { @chosen = brood }

pub fn toggle_watching(bird: Bird) {
  @watched = if @watched == bird { none } else { bird }
}

pub fn call_to(spot: Spot) {
  if game.phase != :growing or @called.is_empty() { return }
  game.call(@called, spot)
  sounds.call()
}

pub fn move_to(point: Point) { @pointer = point }

// The arrow keys move the pointer a plot at a time, starting from the flag of whoever is called.
pub fn move_by(across: Int, down: Int) {
  flag = @called.first().map(brood => game.season.call_of(brood))
  from = @target else flag else Terrace.middle.center()
  move_to(place(Spot {
    column: (from.column + across).clamp(1, columns),
    row: (from.row + down).clamp(0, 3 * rows_per_terrace),
  }))
}

pub fn press_at(point: Point) {
  @pointer = point
  @press = if flag_at(point) is some(brood) { :on_flag(brood, point) } else { :on_ground }
  if @press is some(:on_flag(brood, _)) { @chosen = brood }
}

// A press on a flag only chooses its brood, unless the flag is dragged somewhere.
pub fn release_at(point: Point) {
  ended = @press.take() else return
  if ended is :on_flag(_, from) and from.distance(point) < flag_grip { return }
  call_to(spot_near(point) else return)
}

// The pointer or the focus has left, or the browser has taken a finger for scrolling.
pub fn let_go() {
  @pointer = none
  @press = none
}

fn flag_at(point: Point) -> Brood? {
  gaps = Brood.all.map(brood => flag_handle(brood, game.season.call_of(brood)).distance(point))
  nearest = try Brood.all.min_by(brood => gaps[Int(brood)].to_int_clamped())
  if gaps[Int(nearest)] <= flag_grip { nearest } else { none }
}

task start_each_season_afresh {
  restart on game.phase

  @chosen = none
  @watched = none
  let_go()
}
