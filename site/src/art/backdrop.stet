// The parts of the hillside that don't move. They're painted once a day, on a canvas of their own.
import browser
import ../rules/hillside { Terrace }
import ../rules/plan { season_days }
import ./land
import ./layout { height, width }
import ./shapes { Pen }
import ./yard

pub type Backdrop { canvas: HTMLCanvasElement, day: Int? = none }

pub fn Backdrop.new() -> Backdrop { Backdrop { canvas: document.create_element("canvas") } }

pub fn Backdrop.draw(edit self, pen: Pen, day: Int) {
  if @day != day or @canvas.width != pen.canvas.width {
    @canvas.width = pen.canvas.width
    @canvas.height = pen.canvas.height
    @day = day
    paint(@canvas.get_context("2d") else return, day)
  }

  pen.draw_image(@canvas, 0, 0, width, height)
}

fn paint(pen: Pen, day: Int) {
  pen.scale(F64(pen.canvas.width) / width, F64(pen.canvas.height) / height)
  pen.line_cap = :round
  pen.line_join = :round

  autumn = (F64(day) / F64(season_days)).powi(3)
  land.draw_hill(pen, autumn)
  yard.draw_yard(pen, autumn)
  for terrace in reverse Terrace.all { land.draw_banks(pen, terrace) }
}
