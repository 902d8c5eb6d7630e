// The hill, its terraces and their water.
import browser
import ../rules/hillside { Spot, Terrace }
import ../rules/weather { deepest_water }
import ./color { Color, rgb }
import ./layout { Point, height, on_terrace, place, scatter, shoreline, width }
import ./shapes { Pen, at, line, oval, polygon, trace_path }
import ./sky { Light }

const wall_height = 24.0
const shorelines = Terrace.all.map(shoreline)

// The grass dries to gold as `autumn` goes from 0 to 1.
pub fn draw_hill(pen: Pen, autumn: F64) {
  grass = pen.create_linear_gradient(0, 160, 0, height)
  grass.add_color_stop(0, rgb(0xa3c76d).blend(rgb(0xc7c070), autumn).css())
  grass.add_color_stop(1, rgb(0x5c9448).blend(rgb(0x88953f), autumn).css())
  pen.fill_style = grass
  pen.begin_path()
  pen.move_to(0, 184)
  pen.bezier_curve_to(250, 146, 700, 156, width, 180)
  pen.line_to(width, height)
  pen.line_to(0, height)
  pen.fill()

  draw_meadow(pen)
  draw_footpath(pen)
}

fn draw_meadow(pen: Pen) {
  for i in 0..420 {
    (x, y) = (width * scatter(i, 11), 190.0 + 540.0 * scatter(i, 12))

    // The terraces cover the middle of the hill.
    if 170.0 < x < 900.0 and y > 240.0 { continue }
    line(pen, "rgb(50 100 45 / 0.35)", at(x, y), at(x - 2.0, y - 6.0), 1.3)
    line(pen, "rgb(50 100 45 / 0.35)", at(x + 2.0, y), at(x + 4.0, y - 7.0), 1.3)
    if i % 3 == 0 {
      oval(pen, if i % 2 == 0 { "#fffaf0" } else { "#f6d55c" }, x + 4.0, y - 8.0, 2.0, 2.0)
    }
  }
}

fn draw_footpath(pen: Pen) {
  stops = List.filled_by(10, row => place(Spot { column: 0, row }))
  route = [place(hillside.nest)] + stops + [at(12.0, height + 10.0)]
  for (color, thickness) in [("#b39d6e", 33.0), ("#ddc999", 27.0)] {
    pen.stroke_style = color
    pen.line_width = thickness
    trace_curve(pen, route)
    pen.stroke()
  }

  for i, stop in stops {
    oval(pen, "#c6b283", stop.x + 12.0 * scatter(i, 13) - 6.0, stop.y + 6.0, 5.5, 2.6)
  }
}

fn trace_curve(pen: Pen, points: [Point]) {
  trace_path(pen, points[..1])
  for i in 1..points.size {
    end = points[i].toward(points[min(i + 1, points.size - 1)], 0.5)
    pen.quadratic_curve_to(points[i].x, points[i].y, end.x, end.y)
  }
}

pub fn draw_banks(pen: Pen, terrace: Terrace) {
  shore = shorelines[Int(terrace)][..]
  draw_wall(pen, terrace, shore)

  pen.stroke_style = "#8dbb5a"
  pen.line_width = 15
  trace_path(pen, shore)
  pen.close_path()
  pen.stroke()
  polygon(pen, "#5b4a33", shore)
}

// The lower the water, the more of the muddy bank shows above it.
pub fn draw_water(pen: Pen, terrace: Terrace, depth: F64, light: Light, seconds: F64) {
  shore = shorelines[Int(terrace)][..]
  fullness = depth / F64(deepest_water)
  pen.save()
  trace_path(pen, shore)
  pen.clip()
  pen.fill_style = water_paint(pen, terrace, fullness, light)
  trace_path(pen, shore, drop: 9.0 - 7.0 * fullness)
  pen.fill()
  draw_glints(pen, terrace, min(depth / 3.0, 1.0), seconds)
  pen.restore()

  draw_spillway(pen, terrace, fullness, seconds)
}

fn water_color(fullness: F64) -> Color {
  (mud, shallows, deeps) = (rgb(0x8a6f4a), rgb(0x9fc7b8), rgb(0x3f92b8))
  if fullness < 0.3 {
    mud.blend(shallows, fullness / 0.3)
  } else {
    shallows.blend(deeps, (fullness - 0.3) / 0.7)
  }
}

fn water_paint(pen: Pen, terrace: Terrace, fullness: F64, light: Light) -> CanvasGradient {
  (back, front) = (on_terrace(terrace, 0.0, 0.0), on_terrace(terrace, 0.5, 1.0))
  paint = pen.create_linear_gradient(0, back.y, 0, front.y)
  paint.add_color_stop(0, water_color(fullness).blend(light.haze, min(fullness * 2.0, 0.55)).css())
  paint.add_color_stop(1, water_color(fullness).css())
  paint
}

fn draw_glints(pen: Pen, terrace: Terrace, strength: F64, seconds: F64) {
  for i in 0..26 {
    seed = i + 40 * Int(terrace)
    phase = 0.8 * seconds + 9.0 * scatter(seed, 14)
    start = on_terrace(terrace, scatter(seed, 15) + 0.006 * phase.cos(), scatter(seed, 16))
    color = rgb(0xffffff).css(alpha: strength * (0.2 + 0.2 * phase.sin()))
    line(pen, color, start, start.plus(14.0 + 20.0 * scatter(seed, 17), 0.0), 1.5)
  }
}

fn draw_wall(pen: Pen, terrace: Terrace, shore: [Point]) {
  pen.stroke_style = "rgb(30 60 30 / 0.22)"
  pen.line_width = 16
  trace_path(pen, shore[shore.size / 2..], drop: wall_height + 5.0)
  pen.stroke()
  pen.stroke_style = "#6f6a58"
  for drop in [8.0, 16.0, wall_height - 2.0] {
    trace_path(pen, shore[shore.size / 2..], drop: drop)
    pen.stroke()
  }

  for i in 0..88 {
    (course, shade) = (F64(i % 2), scatter(i + 100 * Int(terrace), 18))
    stone = on_terrace(terrace, 0.035 + 0.93 * F64(i) / 87.0, 1.0)
    lift = 30.0 * (2.0 * (0.035 + 0.93 * F64(i) / 87.0) - 1.0).abs().powi(26)
    color = rgb(0x8f8c7c).blend(rgb(0xc2bba4), shade).css()
    oval(
      pen,
      color,
      stone.x,
      stone.y + 12.0 + 10.0 * course - lift,
      7.0 + 2.0 * shade,
      4.4,
      tilt: shade - 0.5,
    )
  }
}

pub fn spillway(terrace: Terrace) -> Point {
  on_terrace(terrace, if terrace == :middle { 0.315 } else { 0.775 }, 1.0)
}

// The water spills over the wall to the terrace below, in a wider stream when it's deep.
fn draw_spillway(pen: Pen, terrace: Terrace, fullness: F64, seconds: F64) {
  lip = spillway(terrace)
  foot = lip.plus(0.0, 44.0)
  line(pen, "#7a5a36", lip, foot.plus(0.0, -10.0), 15.0)
  if fullness < 0.04 { return }

  line(pen, "#cfeaf2", lip.plus(0.0, -2.0), foot, 3.0 + 7.0 * fullness)
  for i in 0..3 {
    drop = lip.toward(foot, (1.6 * seconds + F64(i) / 3.0).floor_mod(1.0))
    line(pen, "#ffffff", drop, drop.plus(0.0, 4.0), 2.0)
  }
}
