// Where things are in the picture. It's drawn in these units, whatever size the canvas is.
import math { pi }
import ../rules/hillside { Spot, Terrace, columns, rows_per_terrace }

pub const width = 1000.0
pub const height = 730.0
pub const yard_y = 205.0

// A click farther than this from every spot isn't meant for any of them.
const click_range = 55.0

// A label any higher would be behind the caption.
pub const highest_label = 85.0

pub data Point { x: F64, y: F64 }

pub fn Point.plus(self, x: F64, y: F64) -> Point { Point { x: @x + x, y: @y + y } }

pub fn Point.distance(self, other: Point) -> F64 { (@x - other.x).hypot(@y - other.y) }

pub fn Point.toward(self, other: Point, share: F64) -> Point {
  @plus((other.x - @x) * share, (other.y - @y) * share)
}

data Bounds { left: F64, right: F64, top: F64, bottom: F64 }

table bounds(terrace: Terrace) -> Bounds {
  :high   => Bounds { left: 150.0, right: 925.0, top: 248.0, bottom: 358.0 }
  :middle => Bounds { left: 122.0, right: 950.0, top: 394.0, bottom: 516.0 }
  :low    => Bounds { left: 94.0, right: 975.0, top: 553.0, bottom: 687.0 }
}

// The point that's `across` of the way from a terrace's left end to its right, and `down` of the
// way from its back to its front. The terraces bow, to follow the hill.
pub fn on_terrace(terrace: Terrace, across: F64, down: F64) -> Point {
  box = bounds(terrace)
  bow = 20.0 * (pi * across).sin() + 7.0 * (2.7 * pi * across + 0.5 * F64(Int(terrace))).sin()
  Point {
    x: box.left + across * (box.right - box.left),
    y: box.top + down * (box.bottom - box.top) + bow - 8.0,
  }
}

// The edge of a terrace's water, with its ends rounded.
pub fn shoreline(terrace: Terrace) -> List<Point> {
  List.filled_by(96, i => {
    across = 0.5 - 0.5 * (F64(i) * pi / 48.0).cos()
    half = 0.5 * (1.0 - (2.0 * across - 1.0).abs().powi(26)).max_ignoring_nan(0.0).sqrt()
    on_terrace(terrace, across, if i < 48 { 0.5 - half } else { 0.5 + half })
  })
}

// Things lower down the hill are nearer, and so larger.
pub fn scale_at(y: F64) -> F64 { 0.78 + 0.4 * y / height }

pub fn place(spot: Spot) -> Point {
  if spot.row == 0 {
    return Point { x: 130.0 + 72.0 * F64(spot.column), y: yard_y }
  }

  terrace = Terrace.all[(spot.row - 1) / rows_per_terrace]
  down = 0.24 + 0.3 * F64((spot.row - 1) % rows_per_terrace)
  if spot.column == 0 { return on_terrace(terrace, -0.045 - 0.03 * down, down) }
  on_terrace(terrace, 0.04 + 0.92 * (F64(spot.column) - 0.5) / F64(columns), down)
}

// The spot that someone means by pointing here, if any.
pub fn spot_near(point: Point) -> Spot? {
  var spots = List<Spot>()
  for row in 0..=3 * rows_per_terrace {
    for column in 1..=columns { spots.push(Spot { column, row }) }
  }

  nearest = try spots.min_by(spot => place(spot).distance(point).to_int_clamped())
  if place(nearest).distance(point) <= click_range { nearest } else { none }
}

// Lifts each point until it's clear of `taken` and of the ones before it, so that labels there can
// all be read. When a stack is full, the next one starts beside it, toward the middle of the
// picture.
pub fn stack_apart(points: [Point], gap: F64, taken: [Point] = []) -> List<Point> {
  claim result.size == points.size

  var placed: List<Point> = copy taken
  for point in points {
    var free = copy point
    sideways = if point.x < width / 2.0 { gap } else { -gap }
    while placed.any(other => other.distance(free) < gap) {
      free.y -= 3.0
      if free.y < highest_label { free = Point { x: free.x + sideways, y: point.y } }
    }

    placed.push(free)
  }

  placed[taken.size..]
}

// A number from 0 to 1 that looks random, but is always the same for the same arguments.
pub fn scatter(index: Int, salt: Int) -> F64 {
  ((F64(index) * 12.9898 + F64(salt) * 78.233).sin() * 43758.5453).floor_mod(1.0)
}

test "pointing at a spot finds that spot" (spot: Spot) {
  if spot.column > 0 { expect spot_near(place(spot).plus(9.0, -7.0)) == spot }
}

test "points that crowd each other are stacked, and others stay put" {
  (here, far) = (Point { x: 100.0, y: 300.0 }, Point { x: 200.0, y: 300.0 })
  expect stack_apart([here, far, here, here], 24.0)
    == [here, far, here.plus(0.0, -24.0), here.plus(0.0, -48.0)]
}

expect spot_near(Point { x: 500.0, y: 40.0 }) is none
