import browser
import ./art/scene { Scene }
import ./rules/farm { Farm }

const glimpse = Farm { seed: 1 }.glimpse(19)

fn animate(canvas: HTMLCanvasElement) {
  pen = canvas.get_context("2d") else return
  var scene = Scene(glimpse)
  loop {
    _ = await Window.next_frame()
    scene.follow(glimpse, 0.016, 1.0)
    scene.draw(pen, glimpse)
  }
}

view Page() {
  <main>
    <h1>"Ducklings in the Rice"</h1>
    <canvas
      width="1000"
      height="730"
      role="img"
      aria-label="The hillside"
      on.mount={await animate(element)}
    ></canvas>
  </main>
}
