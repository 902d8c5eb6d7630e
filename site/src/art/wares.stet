// The gates and the nets.
import browser
import ../rules/fittings { Fittings }
import ../rules/hillside { Terrace }
import ./land { spillway }
import ./layout { Point, on_terrace, scale_at }
import ./shapes { Pen, at, box, line, oval, placed, polygon, ring }

const net_height = 26.0
const meshes_across = 48
const meshes_down = 6
const poles_across = 6

pub fn draw_fittings(pen: Pen, fittings: Fittings) {
  for terrace in Terrace.all {
    if fittings.has(:net, terrace) { draw_net(pen, terrace) }
  }

  for terrace in Terrace.all {
    lip = spillway(terrace)
    if fittings.has(:gate, terrace) { placed(pen, lip, scale_at(lip.y), () => draw_gate(pen)) }
  }
}

// A painted sluice in a wooden frame, with a wheel to raise it.
fn draw_gate(pen: Pen) {
  box(pen, "#c8791e", -16.0, -6.0, 32.0, 24.0)
  for y in [0.0, 12.0] { line(pen, "#8a4f12", at(-16.0, y), at(16.0, y), 1.2) }
  for x in [-18.0, 18.0] { line(pen, "#4d3620", at(x, -12.0), at(x, 20.0), 5.5) }
  line(pen, "#4d3620", at(-22.0, -10.0), at(22.0, -10.0), 5.0)
  oval(pen, "#e9e2cf", 0.0, -12.0, 6.5, 6.5)
  ring(pen, "#3a3f45", 0.0, -12.0, 6.5, 6.5, thickness: 2.4)
  oval(pen, "#3a3f45", 0.0, -12.0, 2.0, 2.0)
}

// A knot of the net, counted in meshes from its back left corner.
pub fn knot(terrace: Terrace, across: Int, down: Int) -> Point {
  foot_under(terrace, across, down).plus(0.0, -net_height)
}

fn foot_under(terrace: Terrace, across: Int, down: Int) -> Point {
  on_terrace(
    terrace,
    0.03 + 0.94 * F64(across) / F64(meshes_across),
    0.1 + 0.92 * F64(down) / F64(meshes_down),
  )
}

// Its cords are dark, so that a white duck and the white ring stand out from them.
fn draw_net(pen: Pen, terrace: Terrace) {
  back = List.filled_by(meshes_across + 1, across => knot(terrace, across, 0))
  front = List.filled_by(meshes_across + 1, across => knot(terrace, across, meshes_down))
  polygon(pen, "rgb(30 60 110 / 0.08)", back + front.reversed())
  pen.close_path()
  pen.stroke_style = "#24457a"
  pen.line_width = 2.6
  pen.stroke()

  // Each cord zigzags between two rows of knots, which makes a mesh of diamonds.
  pen.begin_path()
  for down in 0..meshes_down {
    for across in 0..=meshes_across {
      Point { x, y } = knot(terrace, across, down + (across + down) % 2)
      if across == 0 { pen.move_to(x, y) } else { pen.line_to(x, y) }
    }
  }

  pen.stroke_style = "rgb(36 69 122 / 0.55)"
  pen.line_width = 1.2
  pen.stroke()

  for across in 0..=meshes_across by meshes_across / poles_across {
    for down in [0, meshes_down] {
      top = knot(terrace, across, down).plus(0.0, -5.0)
      line(pen, "#6b4a22", foot_under(terrace, across, down), top, 4.0)
    }
  }
}
