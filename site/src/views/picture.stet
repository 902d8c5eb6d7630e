// The canvas.
import browser
import ../art/layout { Point }
import ../art/scene { Aim, Scene }
import ../calling
import ../game
import ../rules/report

// Beyond this many pixels across, sharpness isn't worth the time that it takes to paint.
const most_pixels = 2000.0

live aim: Aim? = if game.phase == :growing {
  Aim {
    called: calling.called,
    target: calling.target,
    dragged: calling.dragged,
    watched: calling.watched,
  }
} else {
  none
}

live caption: Text = if calling.target is some(spot) {
  report.describe_spot(game.season.field, spot)
} else if calling.watched is some(bird) {
  report.describe_duck(game.season.flock[bird], game.season.field)
} else if calling.chosen == :own_brood {
  "Click the water to call that terrace's own brood there, or drag a brood's flag."
} else if calling.called.is_empty() {
  "No eggs have hatched yet."
} else {
  "Click the water to call the ducks there, or drag a brood's flag."
}

fn point_of(event: PointerEvent) -> Point {
  scale = layout.width / event.width
  Point { x: event.x * scale, y: event.y * scale }
}

fn press_key(key: KeyEvent) {
  if game.phase != :growing or key.alt or key.ctrl or key.meta { return }
  match key.key {
    "ArrowLeft" => calling.move_by(-1, 0)
    "ArrowRight" => calling.move_by(1, 0)
    "ArrowUp" => calling.move_by(0, -1)
    "ArrowDown" => calling.move_by(0, 1)
    "Enter" | " " => {
      spot = calling.target else return
      if not key.repeat { calling.call_to(spot) }
    }
    else => return
  }

  key.prevent_default()
}

fn animate(canvas: HTMLCanvasElement) {
  pen = canvas.get_context("2d") else return
  var scene = Scene(game.season), last_frame = await Window.next_frame()
  loop {
    fit(canvas, pen)
    scene.draw(pen, game.season, @aim)

    now = await Window.next_frame()
    scene.follow(
      game.season,
      min((now - last_frame) / 1000.0, game.longest_frame),
      game.speed.haste,
    )
    last_frame = now
  }
}

// Gives the canvas a pixel for each of the screen's, and scales the pen to match.
fn fit(canvas: HTMLCanvasElement, pen: CanvasRenderingContext2D) {
  pixels = (F64(canvas.client_width) * window.device_pixel_ratio).clamp(1.0, most_pixels).round()
  scale = pixels / layout.width
  if F64(canvas.width) != pixels {
    canvas.width = pixels.to_int_clamped()
    canvas.height = (layout.height * scale).round().to_int_clamped(low: 1)
  }

  pen.set_transform(scale, 0, 0, F64(canvas.height) / layout.height, 0, 0)
}

pub view Picture() {
  <div class="picture">
    <canvas
      id="hillside"
      role="img"
      aria-label="Three rice terraces below a farmyard, on day {game.season.day}"
      tabindex={if game.phase == :growing { 0 } else { none }}
      class.aiming={@aim?.target is not none}
      class.gripping={@aim is not none and calling.is_on_flag}
      on.mount={await animate(element)}
      on.pointerdown={if event.button == 0 { calling.press_at(point_of(event)) }}
      on.pointermove={calling.move_to(point_of(event))}
      on.pointerup={calling.release_at(point_of(event))}
      // Otherwise the browser would take the finger, to scroll with.
      on.touchmove={if calling.is_holding_flag { event.prevent_default() }}
      on.pointercancel={calling.let_go()}
      on.pointerleave={calling.let_go()}
      on.keydown={press_key(event)}
      on.blur={calling.let_go()}
    ></canvas>
    if game.phase == :growing { <p class="caption">{@caption}</p> }
  </div>
}
