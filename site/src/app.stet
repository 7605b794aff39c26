import browser
import ./paint/scene
import ./rules/run { Run }

fn animate(canvas: HTMLCanvasElement) {
  pen = canvas.get_context("2d") else return
  parked = Run(:learner)
  loop {
    now = await Window.next_frame()
    scene.draw(pen, parked, now / 1000.0)
  }
}

view Page() {
  <main class="game dark">
    <div class="hall">
      <canvas
        role="img"
        aria-label="The car wash, from above"
        on.mount={await animate(element)}
      ></canvas>
    </div>
  </main>
}
