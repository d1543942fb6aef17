import browser
import ./draw/camera { Camera }
import ./draw/crowd
import ./draw/island
import ./draw/paint
import ./draw/track

fn film(canvas: HTMLCanvasElement) {
  pen = canvas.get_context("2d") else return
  loop {
    seconds = await Window.next_frame() / 1000.0
    camera = Camera.tracking(paint.fit(pen), 0.0)
    island.draw(pen, camera, seconds)
    crowd.draw(pen, camera, seconds, 0.0)
    track.draw(pen, camera)
  }
}

view Page() {
  <main>
    <canvas
      class="picture"
      role="img"
      aria-label="The race"
      on.mount={await film(element)}
    ></canvas>
  </main>
}
