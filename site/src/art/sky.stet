// The sky, the far mountains and the light, which follow the hour and the weather.
import browser
import math { pi }
import ../rules/season { dusk, turns_per_day }
import ../rules/weather { Weather }
import ./color { Color, rgb }
import ./layout { height, scatter, width }
import ./shapes { Pen, at, box, glow, oval, polygon }

const horizon = 190.0

// `darkness` is from 0 by day to 1 in the middle of the night.
pub data Light { zenith: Color, haze: Color, darkness: F64 }

const dawn = Light { zenith: rgb(0x8fb4dc), haze: rgb(0xffdcc0), darkness: 0.15 }
const noon = Light { zenith: rgb(0x6fb7e6), haze: rgb(0xe4f4f2), darkness: 0.0 }
const sunset = Light { zenith: rgb(0x7583c2), haze: rgb(0xffbd7d), darkness: 0.3 }
const night = Light { zenith: rgb(0x1d2a5a), haze: rgb(0x54609a), darkness: 1.0 }
const overcast = Light { zenith: rgb(0x7b8b99), haze: rgb(0xc3ced1), darkness: 0.25 }

// The light at these turns of the day. In between, it's a blend.
const hours = [
  (0.0, dawn),
  (4.0, noon),
  (19.0, noon),
  (24.0, sunset),
  (28.0, night),
  (29.5, night),
  (32.0, dawn),
]

fn Light.blend(self, other: Light, share: F64) -> Light {
  Light {
    zenith: @zenith.blend(other.zenith, share),
    haze: @haze.blend(other.haze, share),
    darkness: @darkness + (other.darkness - @darkness) * share,
  }
}

pub fn light_at(hour: F64, weather: Weather) -> Light {
  next = hours.find_where(((turn, _)) => turn > hour) else return dawn
  ((from, earlier), (to, later)) = (hours[max(next - 1, 0)], hours[next])
  clear = earlier.blend(later, (hour - from) / max(to - from, 1.0))
  if weather == :rain { clear.blend(overcast, 0.8 * (1.0 - clear.darkness)) } else { clear }
}

pub fn draw_sky(pen: Pen, light: Light, hour: F64, weather: Weather, seconds: F64) {
  wash = pen.create_linear_gradient(0, 0, 0, horizon - 40.0)
  wash.add_color_stop(0, light.zenith.css())
  wash.add_color_stop(1, light.haze.css())
  pen.fill_style = wash
  pen.fill_rect(0, 0, width, horizon)

  if weather != :rain { draw_sun(pen, hour, weather) }
  draw_stars(pen, light.darkness)
  for i in 0..(if weather == :rain { 11 } else if weather == :hot { 1 } else { 4 }) {
    draw_cloud(pen, i, light, seconds)
  }

  draw_ridge(pen, light.haze.blend(rgb(0x5f87ad), 0.45), 112.0, 42.0, 1.0)
  draw_ridge(pen, light.haze.blend(rgb(0x467f80), 0.65), 138.0, 26.0, 4.2)
  draw_ridge(pen, light.haze.blend(rgb(0x3d7553), 0.85), 160.0, 12.0, 8.9)
}

fn draw_sun(pen: Pen, hour: F64, weather: Weather) {
  progress = (hour + 2.0) / F64(dusk + 5)
  center = at(90.0 + 820.0 * progress, 150.0 - 112.0 * (pi * progress).sin())
  glow(pen, rgb(0xfff3c4), center, if weather == :hot { 170.0 } else { 80.0 }, 0.85)
  oval(pen, if weather == :hot { "#ffe08a" } else { "#fffbe6" }, center.x, center.y, 19.0, 19.0)
}

fn draw_stars(pen: Pen, darkness: F64) {
  if darkness < 0.4 { return }
  color = rgb(0xffffff).css(alpha: (darkness - 0.4) / 0.6)
  for i in 0..45 {
    box(pen, color, width * scatter(i, 1), 110.0 * scatter(i, 2), 1.8, 1.8)
  }
}

fn draw_cloud(pen: Pen, index: Int, light: Light, seconds: F64) {
  drift = width * scatter(index, 3) + seconds * (4.0 + 5.0 * scatter(index, 4))
  (x, y) = (drift.floor_mod(width + 240.0) - 120.0, 24.0 + 52.0 * scatter(index, 5))
  color = light.haze.blend(rgb(0xffffff), 0.6 - 0.6 * light.darkness).css()
  oval(pen, color, x, y + 6.0, 62.0, 8.0)
  oval(pen, color, x - 16.0, y - 1.0, 26.0, 13.0)
  oval(pen, color, x + 18.0, y + 1.0, 22.0, 10.0)
}

fn draw_ridge(pen: Pen, color: Color, base: F64, rise: F64, phase: F64) {
  crest = List.filled_by(101, i => {
    x = F64(i) * width / 100.0
    wave = (x / 130.0 + phase).sin() * 0.6
      + (x / 57.0 + 2.0 * phase).sin() * 0.3
      + (x / 23.0).sin() * 0.06
    at(x, base - rise * wave)
  })

  polygon(pen, color.css(), crest + [at(width, horizon), at(0.0, horizon)])
}

// Rain and darkness go over everything else.
pub fn draw_air(pen: Pen, light: Light, weather: Weather, seconds: F64) {
  if weather == :rain { draw_rain(pen, seconds) }
  box(pen, rgb(0x141c4a).css(alpha: 0.42 * light.darkness), 0.0, 0.0, width, height)
  if light.darkness > 0.25 and weather != :rain { draw_fireflies(pen, light.darkness, seconds) }
}

fn draw_rain(pen: Pen, seconds: F64) {
  pen.stroke_style = "rgb(235 245 255 / 0.5)"
  pen.line_width = 1.2
  pen.begin_path()
  for i in 0..130 {
    y = (height * scatter(i, 6) + seconds * 620.0).floor_mod(height)
    x = (width + 140.0) * scatter(i, 7) - 0.18 * y
    pen.move_to(x, y)
    pen.line_to(x - 3.0, y + 17.0)
  }

  pen.stroke()
}

fn draw_fireflies(pen: Pen, darkness: F64, seconds: F64) {
  for i in 0..22 {
    phase = seconds + 20.0 * scatter(i, 8)
    x = width * scatter(i, 9) + 18.0 * (0.7 * phase).sin()
    y = 200.0 + 500.0 * scatter(i, 10) + 10.0 * phase.cos()
    glow(pen, rgb(0xeaff8f), at(x, y), 7.0, darkness * (0.6 + 0.4 * (3.0 * phase).sin()))
  }
}

expect light_at(F64(turns_per_day), :fair) == light_at(0.0, :fair)
expect light_at(12.0, :fair).darkness == 0.0 and light_at(29.0, :rain).darkness == 1.0
