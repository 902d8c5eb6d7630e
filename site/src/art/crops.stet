// What grows and crawls in a plot.
import browser
import math { pi }
import ../rules/menu { Food }
import ../rules/plots { Plot, Weed }
import ../rules/rice { Rice, ripe_age }
import ./color { Color, rgb }
import ./layout { Point, scale_at, scatter }
import ./shapes { Pen, at, line, oval, placed, ring }

// A plant that has gained this much on every night is drawn at its most lush.
const lush_grams_a_night = 50.0

const ear_leans = [0.9, -0.9, 0.35, -0.4]

pub fn draw_plot(pen: Pen, plot: Plot, index: Int, point: Point, seconds: F64) {
  // The wind passes along the terraces as a wave.
  wind = (1.5 * seconds - point.x / 130.0 + point.y / 200.0).sin()
  placed(pen, point, scale_at(point.y), () => {
    for side in [-1.0, 1.0] {
      root = at(18.0 * side, -5.0 + 3.0 * scatter(index, 30) * side)
      placed(pen, root, 1.0, () => draw_rice(pen, plot.rice, wind + scatter(index, 31) * side))
    }

    if plot.weed is some(weed) { placed(pen, at(0.0, 3.0), 1.0, () => draw_weed(pen, weed)) }
    if plot.has_snail { placed(pen, at(28.0, 3.0), 1.0, () => draw_snail(pen)) }
    if plot.has_hopper {
      hop = max(0.0, (2.2 * seconds + F64(index)).sin() - 0.6) * 22.0
      placed(pen, at(-18.0, -14.0 - hop), 1.0, () => draw_hopper(pen))
    }
  })
}

// How well the plant has done for its age, from 0 to 1.
fn vigor(rice: Rice) -> F64 {
  nights = F64(min(rice.age, ripe_age))
  ((F64(rice.promise) + lush_grams_a_night) / ((nights + 1.0) * lush_grams_a_night)).clamp(0.0, 1.0)
}

fn leaf_color(rice: Rice) -> Color {
  age = F64(rice.age)
  green = rgb(0x7ccb3c).blend(rgb(0x3a9a32), age / 12.0).blend(rgb(0xb5bd62), 1.0 - vigor(rice))
  green.blend(rgb(0xc9ab38), (age - 17.0) / 6.0)
}

fn draw_rice(pen: Pen, rice: Rice, wind: F64) {
  if rice.age < 0 { return }

  age = min(F64(rice.age), 14.0)
  tall = (14.0 + 2.1 * age) * (0.6 + 0.4 * vigor(rice))
  blades = (5.0 + 0.5 * age * vigor(rice)).to_int_clamped(5, 12)
  standing = blades * (100 - rice.flattened) / 100
  oval(pen, "rgb(25 65 60 / 0.2)", 0.0, 2.0, 4.0 + 0.5 * age, 2.6)
  draw_fallen(pen, blades - standing)
  if rice.stage().has_grain() and standing > 0 { draw_ears(pen, rice, tall, wind) }

  // The blades are in two shades, which gives the clump some depth.
  for layer, color in [leaf_color(rice).blend(rgb(0x1d5a2a), 0.35), leaf_color(rice)] {
    pen.fill_style = color.css()
    pen.begin_path()
    for i in layer..max(standing, layer) by 2 {
      trace_blade(pen, (2.0 * F64(i) + 1.0) / F64(standing) - 1.0, tall, wind)
    }

    pen.fill()
  }
}

// `lean` is from -1 for the leftmost blade to 1 for the rightmost.
fn trace_blade(pen: Pen, lean: F64, tall: F64, wind: F64) {
  tip = at(tall * (0.55 * lean + 0.06 * wind), -tall * (1.0 - 0.35 * lean * lean))
  bend = at(tall * 0.14 * lean, -0.65 * tall)
  pen.move_to(3.0 * lean - 1.1, 1)
  pen.quadratic_curve_to(bend.x - 1.7, bend.y, tip.x, tip.y)
  pen.quadratic_curve_to(bend.x + 1.7, bend.y, 3.0 * lean + 1.1, 1)
}

fn draw_fallen(pen: Pen, blades: Int) {
  for i in 0..min(blades, 6) {
    side = if i % 2 == 0 { 1.0 } else { -1.0 }
    line(pen, "#96622c", at(0.0, 1.0), at(side * (15.0 - F64(i)), 6.0 - 2.0 * F64(i)), 1.9)
  }
}

// There's an ear for each quarter of the grain that's left. Its grains are the dots of a dotted
// line.
fn draw_ears(pen: Pen, rice: Rice, tall: F64, wind: F64) {
  pen.begin_path()
  for lean in ear_leans[..rice.intact().ceil_div(25)] {
    crown = at(10.0 * lean + 2.5 * wind, -tall - 3.0 + 5.0 * lean.abs())
    side = lean.sign()
    pen.move_to(crown.x - side, crown.y + 6.0)
    pen.quadratic_curve_to(crown.x + 4.0 * side, crown.y - 6.0, crown.x + 7.0 * side, crown.y + 9.0)
  }

  pen.save()
  pen.stroke_style = rgb(0xdfe98a).blend(rgb(0xffd23f), (F64(rice.age) - 17.0) / 5.0).css()
  pen.line_width = 3.2
  pen.line_cap = :butt
  pen.set_line_dash([3.0, 0.8])
  pen.stroke()
  pen.restore()
}

// One of the things that ducks eat, by itself, for the guide.
pub fn draw_specimen(pen: Pen, food: Food) {
  match food {
    :sprout => draw_weed(pen, :sprout)
    :leafy => draw_weed(pen, :leafy)
    :rank => draw_weed(pen, :rank)
    :hopper => draw_hopper(pen)
    :snail => draw_snail(pen)
    :grain => draw_ears(pen, Rice(ripe_age), 10.0, 0.0)
  }
}

// Weeds are dark and broad, so that they can't be mistaken for rice.
fn draw_weed(pen: Pen, weed: Weed) {
  (leaves, length) = match weed {
    :sprout => (2, 3.6)
    :leafy => (5, 6.2)
    :rank => (7, 9.0)
  }

  for i in 0..leaves {
    angle = -pi * (F64(i) + 0.3) / (F64(leaves) - 0.4)
    color = if i % 2 == 0 { "#1c5049" } else { "#2c6e5c" }
    oval(
      pen,
      color,
      length * angle.cos(),
      length * angle.sin() * 0.9,
      length,
      0.48 * length,
      tilt: angle,
    )
  }

  if weed != :rank { return }
  for flower in [at(-7.0, -16.0), at(1.0, -21.0), at(8.0, -15.0)] {
    oval(pen, "#b457d6", flower.x, flower.y, 3.6, 4.2)
    oval(pen, "#f6e3ff", flower.x, flower.y, 1.2, 1.2)
  }
}

fn draw_hopper(pen: Pen) {
  oval(pen, "rgb(255 255 255 / 0.8)", -1.5, -3.0, 4.0, 1.8, tilt: 0.6)
  oval(pen, "#d9531e", 0.0, 0.0, 4.4, 2.4, tilt: -0.3)
  oval(pen, "#4a2410", 4.0, -1.4, 1.8, 1.8)
}

fn draw_snail(pen: Pen) {
  oval(pen, "#e8cfa8", 1.5, 1.5, 7.0, 2.0)
  oval(pen, "#a8642a", 0.0, -2.5, 4.8, 4.6)
  ring(pen, "#f2d29a", 0.0, -2.5, 2.2, 2.2, thickness: 1.2)
}
