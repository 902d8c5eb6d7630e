// When a click or a tap brings another screen, a second one in the same place would land on a
// control that the player hasn't seen. So for a second, that place is covered.
import browser
import ../game
import ../rules/farm { Phase }

live screen = (game.phase, game.year_id)

data Click { x: F64, y: F64, screen: (Phase, u32) }

var latest: Click? = none

action remember(click: Click) {
  restart if running

  @latest = click
  await sleep(1s)
  @latest = none
}

fn hear(event: browser.PointerEvent) {
  if event.target?.as<HTMLElement>()?.id == "shield" { return }
  remember(Click { x: event.client_x, y: event.client_y, screen: @screen })
}

// It captures each click, even in a dialog, so as to see the screen before any handler changes it.
task watch_clicks { window.on_click(event => hear(event), capture: true) }

pub view Shield() {
  if @latest is some(click) and click.screen != @screen {
    <div id="shield" style.left="{click.x}px" style.top="{click.y}px"></div>
  }
}
