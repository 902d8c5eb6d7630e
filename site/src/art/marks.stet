// Signs that are drawn over the scenery to help the player.
import browser
import ../rules/ducks { Brood }
import ../rules/hillside { Spot, plot_count, spot_of }
import ./birds { ribbon_color }
import ./layout { Point, place, scale_at }
import ./shapes { Pen, at, line, oval, placed, polygon, ring }

const pole_height = 54.0

pub data Flag { brood: Brood, foot: Point }

// The broods' flags stand a little apart, so that they can all be seen at the same spot.
pub fn flag_foot(brood: Brood, call: Spot) -> Point {
  place(call).plus(22.0 * F64(Int(brood)) - 26.0, -2.0)
}

// The middle of the cloth, which is what a player takes hold of.
pub fn flag_handle(brood: Brood, call: Spot) -> Point {
  flag_foot(brood, call).plus(10.0, 10.0 - pole_height)
}

pub fn draw_flag(pen: Pen, flag: Flag, is_chosen: Bool, seconds: F64) {
  flutter = 2.0 * (5.0 * seconds + F64(Int(flag.brood))).sin()
  cloth = [
    at(0.0, -pole_height),
    at(27.0, 10.0 - pole_height + flutter),
    at(0.0, 21.0 - pole_height),
  ]
  placed(pen, flag.foot, 1.0, () => {
    line(pen, "#5e4630", at(0.0, 0.0), at(0.0, -pole_height - 2.0), 2.6)
    polygon(pen, ribbon_color(flag.brood), cloth)
    if not is_chosen { return }
    pen.close_path()
    pen.stroke_style = "#ffffff"
    pen.line_width = 2.2
    pen.stroke()
  })
}

// Lights up the water in the plots that `is_lit` picks.
pub fn light_plots(pen: Pen, is_lit: fn(Spot) -> Bool) {
  for plot in 0..plot_count {
    if not is_lit(spot_of(plot)) { continue }
    point = place(spot_of(plot))
    oval(pen, "rgb(255 250 205 / 0.5)", point.x, point.y - 2.0, 36.0 * scale_at(point.y), 14.0)
  }
}

pub fn draw_target(pen: Pen, point: Point) {
  ring(pen, "#ffffff", point.x, point.y, 36.0 * scale_at(point.y), 14.0, thickness: 2.5)
}

// Rings spread from a call while `age` goes from 0 to 1.
pub fn draw_echo(pen: Pen, point: Point, age: F64) {
  if not (0.0 <= age < 1.0) { return }
  for radius in [130.0 * age, 80.0 * age] {
    color = "rgb(255 255 255 / {(1.0 - age).to_fixed(2)})"
    ring(pen, color, point.x, point.y, radius, 0.35 * radius, thickness: 3.0)
  }
}

// The middle of the arrow that's drawn over this point.
pub fn pointer_center(point: Point) -> Point { point.plus(0.0, -18.0) }

// An arrow that bounces over a bird.
pub fn draw_pointer(pen: Pen, point: Point, seconds: F64) {
  tip = point.plus(0.0, 3.0 * (6.0 * seconds).sin() - 8.0)
  polygon(pen, "#4a3510", [tip.plus(0.0, 3.0), tip.plus(-13.0, -17.0), tip.plus(13.0, -17.0)])
  polygon(pen, "#ffd23f", [tip, tip.plus(-9.5, -15.0), tip.plus(9.5, -15.0)])
}

// A round badge with a character or two in it.
pub fn draw_badge(pen: Pen, text: Str, point: Point, paper: Str, ink: Str) {
  oval(pen, ink, point.x, point.y, 12.5, 12.5)
  oval(pen, paper, point.x, point.y, 11.0, 11.0)
  pen.font = "700 14px system-ui, sans-serif"
  pen.text_align = :center
  pen.text_baseline = :middle
  pen.fill_style = ink
  pen.fill_text(text, point.x, point.y + 1.0)
}

test "a flag that's dragged level lands in its own row or nowhere, however far it goes" {
  (brood, row) = (each(Brood.blue, :violet, :red), each(0..=9))
  for column in 1..=10 {
    foot = flag_foot(brood, Spot { column, row })
    for x in -50..=1050 by 10 {
      if layout.spot_near(Point { x: F64(x), y: foot.y }) is some(spot) { expect spot.row == row }
    }
  }
}
