// A terrace after the harvest: stubble, and the sheaves hung up to dry.
import browser
import ../rules/hillside { Terrace }
import ../rules/weights { Grams }
import ./layout { Point, on_terrace, scale_at, scatter }
import ./shapes { Pen, at, line, placed, polygon }

const sheaf_weight: Grams = 1000

// The rack has room for a perfect crop, so that a poor one leaves it looking bare.
const places_on_a_rack = 40

pub fn draw_stubble(pen: Pen, point: Point) {
  for x in [-21.0, -18.0, -15.0, 15.0, 18.0, 21.0] {
    line(pen, "#d9bf6e", point.plus(x, -3.0), point.plus(1.1 * x, -11.0), 2.0)
  }
}

// Where the sheaf with this number hangs from.
pub fn peg(terrace: Terrace, sheaf: Int) -> Point {
  on_terrace(terrace, 0.07 + 0.86 * (F64(sheaf) + 0.5) / F64(places_on_a_rack), 0.2)
    .plus(0.0, -38.0)
}

pub fn draw_rack(pen: Pen, terrace: Terrace, reaped: Grams) {
  for post in 0..=places_on_a_rack by 8 {
    top = peg(terrace, post).plus(-8.0, 0.0)
    for side in [-1.0, 1.0] {
      line(pen, "#5e4630", top.plus(-3.0 * side, -8.0), top.plus(11.0 * side, 42.0), 3.0)
    }

    if post > 0 {
      line(pen, "#7a5a36", peg(terrace, post - 8).plus(-12.0, 0.0), top.plus(4.0, 0.0), 4.0)
    }
  }

  for sheaf in 0..min(reaped / sheaf_weight, places_on_a_rack) {
    point = peg(terrace, sheaf)
    placed(pen, point, scale_at(point.y), () => draw_sheaf(pen, 28.0 + 6.0 * scatter(sheaf, 40)))
  }
}

fn draw_sheaf(pen: Pen, length: F64) {
  polygon(pen, "#c9a040", [at(-4.5, -9.0), at(4.5, -9.0), at(2.0, 1.0), at(-2.0, 1.0)])
  polygon(pen, "#f0c84e", [at(-3.0, 0.0), at(3.0, 0.0), at(9.0, length), at(-9.0, length)])
  for x in [-7.0, -2.4, 2.4, 7.0] {
    line(pen, "#d9a528", at(0.7 * x, 0.65 * length), at(x, length + 2.0), 3.0)
  }

  line(pen, "#7a5a36", at(-3.0, 0.0), at(3.0, 0.0), 2.2)
}
