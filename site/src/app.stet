import browser
import ./art/scene
import ./rules/farm { Farm }

const glimpse = Farm { seed: 1 }.glimpse(14)

fn animate(canvas: HTMLCanvasElement) {
  pen = canvas.get_context("2d") else return
  loop { scene.draw(pen, glimpse, await Window.next_frame() / 1000.0) }
}

view Page() {
  <main>
    <h1>"Ducklings in the Rice"</h1>
    <canvas
      width="1000"
      height="730"
      role="img"
      aria-label="The hillside"
      on.mount={await animate(element)}
    ></canvas>
  </main>
}
