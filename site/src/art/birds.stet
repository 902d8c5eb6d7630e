// How a duck is drawn. It faces right, and its origin is where it meets the ground or the water.
import browser
import ../rules/ducks { Brood, Duck, Genes, Plumage, Sex }
import ./color { Color, rgb }
import ./shapes { Pen, at, line, oval, polygon, ring }

pub table ribbon_color(brood: Brood) -> Literal {
  :blue   => "#1f6fe0"
  :violet => "#a03fd0"
  :red    => "#e0332b"
}

data Feathers { down: u32, body: u32, wing: u32, drake_head: u32 }

table feathers(plumage: Plumage) -> Feathers {
  :white   => Feathers { down: 0xffe259, body: 0xfffdf5, wing: 0xe3dfd0, drake_head: 0xffffff }
  :mallard => Feathers { down: 0xe8c64e, body: 0xb08d62, wing: 0x74573a, drake_head: 0x14724e }
  :buff    => Feathers { down: 0xffd36b, body: 0xeac184, wing: 0xc9975a, drake_head: 0xa9764a }
  :black   => Feathers { down: 0xb5a04e, body: 0x41464f, wing: 0x292d36, drake_head: 0x1c3f3c }
}

// `dip` is how far its head is down in the water, from 0 to 1, and `stride` swings its legs.
pub data Pose {
  is_afloat: Bool = false,
  dip: F64 = 0.0,
  stride: F64 = 0.0,
  is_asleep: Bool = false,
}

// `maturity` goes from 0 for a ball of down to 1 for a duck in full feather.
pub data Looks { genes: Genes, sex: Sex, maturity: F64, brood: Brood? }

pub fn looks_of(duck: Duck) -> Looks {
  maturity = ((F64(duck.grams) - 200.0) / 1000.0).clamp(0.0, 1.0)
  Looks { genes: duck.genes, sex: duck.sex, maturity, brood: duck.brood }
}

pub fn stature(grams: Int) -> F64 { 0.5 + (F64(grams) / 2400.0).sqrt() * 0.95 }

fn Looks.color(self, adult: u32) -> Color {
  rgb(feathers(@genes.plumage).down).blend(rgb(adult), 1.3 * @maturity)
}

pub fn draw_duck(pen: Pen, looks: Looks, pose: Pose) {
  if pose.is_afloat {
    oval(pen, "rgb(20 60 80 / 0.22)", 0.0, 2.0, 19.0, 5.0)
    ring(pen, "rgb(255 255 255 / 0.7)", 0.0, 1.5, 22.0, 6.0, thickness: 1.2)
  } else {
    oval(pen, "rgb(30 40 20 / 0.25)", 0.0, 2.0, 15.0, 3.6)
    if not pose.is_asleep { draw_legs(pen, pose.stride) }
  }

  pen.save()
  pen.translate(0, if pose.is_afloat or pose.is_asleep { -6.0 } else { -14.0 })
  pen.rotate(0.55 * pose.dip + 0.07 * pose.stride)
  draw_body(pen, looks)
  draw_head(pen, looks, pose)
  pen.restore()
}

fn draw_legs(pen: Pen, stride: F64) {
  for side in [-1.0, 1.0] {
    foot = at(2.0 * side + 5.0 * stride * side, 1.0)
    line(pen, "#f08a24", at(2.0 * side, -8.0), foot, 2.0)
    line(pen, "#f08a24", foot, foot.plus(4.5, 0.0), 2.6)
  }
}

fn draw_body(pen: Pen, looks: Looks) {
  coat = feathers(looks.genes.plumage)
  (body, length) = (looks.color(coat.body), 13.0 + 4.0 * looks.maturity)
  edge = body.blend(rgb(0x3a2a10), 0.5).css()
  oval(pen, edge, 0.0, 0.0, length + 1.0, 10.2)
  polygon(pen, edge, [at(-length - 8.0, -9.5), at(-6.0, -7.0), at(-length + 1.0, 4.0)])
  polygon(pen, body.css(), [at(-length - 6.0, -8.0), at(-6.0, -6.0), at(-length + 2.0, 3.0)])
  oval(pen, body.css(), 0.0, 0.0, length, 9.2)
  wing = looks.color(coat.wing).blend(rgb(0x8a6a20), 0.2 * (1.0 - looks.maturity))
  oval(pen, wing.css(), -3.0, -1.0, 6.0 + 5.5 * looks.maturity, 4.4 + looks.maturity, tilt: 0.2)
}

fn draw_head(pen: Pen, looks: Looks, pose: Pose) {
  coat = feathers(looks.genes.plumage)
  color = looks.color(if looks.sex == :drake { coat.drake_head } else { coat.body })
  radius = 8.6 - 2.2 * looks.maturity
  upright = at(10.0 + 3.0 * looks.maturity, -12.0 - 5.0 * looks.maturity)
  head = upright
    .toward(at(19.0, -5.0), pose.dip)
    .toward(at(8.0, -8.5), if pose.is_asleep { 1.0 } else { 0.0 })

  oval(pen, color.blend(rgb(0x3a2a10), 0.5).css(), head.x, head.y, radius + 1.0, radius + 1.0)
  line(pen, color.css(), at(9.0, -3.0), head, 8.0)
  if looks.brood is some(brood) {
    line(pen, ribbon_color(brood), at(4.5, -5.5), at(14.0, -2.5), 4.2)
  }

  oval(pen, "#f79a1e", head.x + radius + 2.0, head.y + 1.8, 5.0, 2.3, tilt: 0.15)
  oval(pen, color.css(), head.x, head.y, radius, radius)

  eye = head.plus(0.35 * radius, -1.4)
  oval(pen, "rgb(255 255 255 / 0.55)", eye.x, eye.y, 2.2, if pose.is_asleep { 1.0 } else { 2.2 })
  oval(pen, "#1d1a17", eye.x, eye.y, 1.5, if pose.is_asleep { 0.5 } else { 1.5 })
}

// An egg rocks when it's about to hatch.
pub fn draw_egg(pen: Pen, brood: Brood, rock: F64) {
  pen.rotate(rock)
  oval(pen, "#b9a984", 0.0, -6.0, 6.2, 7.9)
  oval(pen, "#fffaec", 0.0, -6.0, 5.5, 7.2)
  oval(pen, ribbon_color(brood), 0.0, -6.0, 2.0, 2.0)
}
