// The main picture, whose frames also drive the race.
import browser
import ./broadcast
import ./draw/camera { Camera }
import ./draw/goat_cam
import ./draw/lure_figure
import ./draw/paint { Pen }
import ./draw/pose { Pose }
import ./draw/scene
import ./rules/race { player_lane }

// After a longer gap between frames than this, the race carries on as if it had been this long.
const longest_frame_ms = 250.0

pub view Picture() {
  <canvas
    class="picture"
    role="img"
    aria-label="Four goats and their jockeys on the grass track at Buccoo"
    on.pointerdown={broadcast.point(event)}
    on.pointermove={broadcast.point(event)}
    on.mount={await film(element)}
  ></canvas>
}

fn film(canvas: HTMLCanvasElement) {
  pen = canvas.get_context("2d") else return
  var last_frame = await Window.next_frame()
  loop {
    now = await Window.next_frame()
    broadcast.advance(min(now - last_frame, longest_frame_ms) / 1000.0)
    last_frame = now
    draw_live(pen, now / 1000.0)
  }
}

fn draw_live(pen: Pen, seconds: F64) {
  size = paint.fit(pen)
  nose = Pose.at(broadcast.tape, player_lane, broadcast.time).goat.spot.along
  camera = if broadcast.phase == :preview {
    Camera.line_up(size)
  } else {
    Camera.tracking(size, nose)
  }

  scene.draw(pen, camera, broadcast.tape, broadcast.time, seconds)
  player = broadcast.shown.player()
  if player.is_racing() and player.goat.stare > 0 { goat_cam.draw(pen, size, player, seconds) }
  if broadcast.phase == :marks {
    mark = lure_figure.point_of(camera, nose, broadcast.tape.latest().pointer)
    lure_figure.draw_mark(pen, camera, mark, seconds)
  } else if broadcast.phase is :countdown | :racing {
    center = lure_figure.point_of(camera, nose, broadcast.pointer)
    lure_figure.draw(pen, camera, center, player.rope)
  }
}
