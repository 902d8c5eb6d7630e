// The farmyard at the top of the hill: the duck house, the pond and the farmhouse.
import browser
import ../rules/hillside { nest, pond }
import ./color { rgb }
import ./layout { Point, place, scatter, yard_y }
import ./shapes { Pen, at, box, glow, line, oval, placed, polygon }

const farmhouse = Point { x: 868.0, y: 182.0 }
const pond_reach = 190.0

pub fn is_on_pond(point: Point) -> Bool {
  (point.x - place(pond).x).abs() < pond_reach - 14.0 and (point.y - yard_y).abs() < 18.0
}

pub fn draw_yard(pen: Pen, autumn: F64) {
  for i, x in [28.0, 74.0, 150.0, 400.0, 745.0, 778.0, 968.0] {
    placed(pen, at(x, 170.0 + (x - 480.0).abs() / 30.0), 0.7 + 0.5 * scatter(i, 20), () => {
      draw_tree(pen, autumn * scatter(i, 21) * 1.5)
    })
  }

  placed(pen, farmhouse, 1.0, () => draw_farmhouse(pen))
  placed(pen, place(nest).plus(-30.0, -16.0), 1.0, () => draw_duck_house(pen))

  middle = place(pond)
  oval(pen, "#7fa858", middle.x, middle.y + 2.0, pond_reach + 6.0, 27.0)
  oval(pen, "#5b4a33", middle.x, middle.y, pond_reach, 22.0)
  oval(pen, "#8cc3cf", middle.x, middle.y + 1.5, pond_reach - 2.0, 20.5)
  for i in 0..5 {
    oval(
      pen,
      "#5f9e5a",
      middle.x + 300.0 * scatter(i, 22) - 150.0,
      middle.y + 18.0 * scatter(i, 23) - 8.0,
      8.0,
      3.0,
    )
  }
}

fn draw_tree(pen: Pen, redness: F64) {
  leaves = rgb(0x3f7d48).blend(rgb(0xd9772f), redness)
  line(pen, "#5e4630", at(0.0, 0.0), at(0.0, -26.0), 5.0)
  oval(pen, leaves.blend(rgb(0x1e4030), 0.25).css(), 0.0, -29.0, 26.0, 15.0)
  oval(pen, leaves.css(), -4.0, -39.0, 20.0, 15.0)
  oval(pen, leaves.blend(rgb(0xf4f0a0), 0.2).css(), -7.0, -45.0, 11.0, 8.0)
}

fn draw_farmhouse(pen: Pen) {
  box(pen, "#f3ead3", -52.0, -30.0, 104.0, 30.0)
  for x in [-52.0, -28.0, 0.0, 26.0, 49.0] { box(pen, "#5e4630", x, -30.0, 3.0, 30.0) }
  box(pen, "#5e4630", -55.0, -4.0, 110.0, 5.0)
  box(pen, "#3d3024", 3.0, -24.0, 23.0, 21.0)
  polygon(pen, "#a8884f", [at(-68.0, -26.0), at(-34.0, -70.0), at(34.0, -70.0), at(68.0, -26.0)])
  box(pen, "#8c6e3c", -68.0, -28.0, 136.0, 4.0)
  line(pen, "#57452e", at(-35.0, -70.0), at(35.0, -70.0), 7.0)
}

fn draw_duck_house(pen: Pen) {
  box(pen, "#c08a52", -28.0, -27.0, 56.0, 27.0)
  oval(pen, "#3d3024", 0.0, -12.0, 10.0, 10.0)
  box(pen, "#3d3024", -10.0, -12.0, 20.0, 12.0)
  polygon(pen, "#a5462f", [at(-38.0, -24.0), at(0.0, -50.0), at(38.0, -24.0)])
  oval(pen, "#d9b866", 30.0, 17.0, 58.0, 14.0)
  oval(pen, "#c29a48", 30.0, 16.0, 49.0, 10.0)
}

// The windows are drawn after the darkness, so that they shine through it.
pub fn draw_lamps(pen: Pen, darkness: F64) {
  if darkness <= 0.2 { return }
  glow(pen, rgb(0xffc66b), farmhouse.plus(-14.0, -14.0), 60.0, 0.6 * darkness)
  box(pen, rgb(0xffd98a).css(alpha: darkness), farmhouse.x - 25.0, farmhouse.y - 23.0, 25.0, 18.0)
  glow(pen, rgb(0xffc66b), place(nest).plus(-20.0, -20.0), 60.0, 0.5 * darkness)
}
