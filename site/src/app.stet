import browser
import ./draw/camera { Camera }
import ./draw/paint
import ./draw/scene
import ./rules/goat { Lure }
import ./rules/tape { Tape }

var tape = Tape(1, Lure {})

fn film(canvas: HTMLCanvasElement) {
  pen = canvas.get_context("2d") else return
  loop {
    seconds = await Window.next_frame() / 1000.0
    camera = Camera.tracking(paint.fit(pen), 0.0)
    scene.draw(pen, camera, @tape, 0.0, seconds)
  }
}

view Page() {
  <main>
    <canvas
      class="picture"
      role="img"
      aria-label="The race"
      on.mount={await film(element)}
    ></canvas>
  </main>
}
