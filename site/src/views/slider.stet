// A slider that the page can be scrolled from. A browser moves a slider as soon as a finger lands
// on it, before it knows whether the finger will scroll. So a finger's value is held back until it
// lifts or drags sideways, and the browser reports neither of a finger that has begun to scroll.

// A browser has decided whether to scroll by the time that a finger has gone this many pixels.
const least_drag = 16.0

type Finger = away | unsure | dragging | scrolling

pub view Slider(setting: Int, on.slide: Int, ...input) {
  var finger = Finger.away
  var landing = (0.0, 0.0)
  var held_back: Int? = none
  live thumb = @held_back else setting

  fn move_thumb(to: Int) {
    match @finger {
      :away | :dragging => on.slide(to)
      :unsure => @held_back = to
      :scrolling => {}
    }
  }

  fn follow(event: PointerEvent) {
    (across, down) = ((event.client_x - @landing.0).abs(), (event.client_y - @landing.1).abs())
    if across >= least_drag and across > 2.0 * down { accept() }
  }

  fn accept() {
    if @finger != :unsure { return }
    @finger = :dragging
    if @held_back.take() is some(to) { on.slide(to) }
  }

  fn discard(finger: Finger) {
    @finger = finger
    @held_back = none
  }

  <input
    type="range"
    value={@thumb}
    on.input={move_thumb(value)}
    on.pointerdown={@landing = (event.client_x, event.client_y)}
    on.pointermove={follow(event)}
    on.pointerup={accept()}
    on.pointercancel={discard(:scrolling)}
    // Unlike the pointer's events, these still come while the page is scrolling.
    on.touchstart={discard(:unsure)}
    on.touchend={discard(:away)}
    on.touchcancel={discard(:away)}
    ...
  />
}
