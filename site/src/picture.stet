// The main picture, whose frames also drive the race.
import browser
import page
import ./broadcast
import ./draw/area { Area }
import ./draw/camera { Camera }
import ./draw/chalk
import ./draw/director
import ./draw/goat_cam
import ./draw/lure_figure
import ./draw/paint { Pen }
import ./draw/plane { Point }
import ./draw/pose { Pose }
import ./draw/scene
import ./draw/screen { Screen }
import ./keys
import ./replay
import ./rules/figures
import ./rules/race { player_lane }
import ./rules/units { second }
import ./steering
import ./touch

// After a longer gap between frames than this, the race carries on as if it had been this long.
const longest_frame_ms = 250.0

pub view Picture() {
  <canvas
    class="picture"
    class.pinchable={touch.can_pinch}
    role="img"
    aria-label={description()}
    on.pointerdown={follow(event)}
    on.pointermove={follow(event)}
    on.pointerup={touch.lift(event)}
    on.pointercancel={touch.cancel(event)}
    on.contextmenu={keys.keep_the_menu_shut(event)}
    on.mount={await film(element)}
  ></canvas>
}

fn follow(event: PointerEvent) {
  if event.touch { touch.follow(event) } else { steering.point(event) }
}

fn description() -> Text {
  track = "Four goats and their jockeys on the grass track at Buccoo"
  best = broadcast.run_to_beat else return track
  if best.line_at(broadcast.shown.tick) is none { return track }
  "{track}, with a line marked {figures.best_label(best)}"
}

fn film(canvas: HTMLCanvasElement) {
  pen = canvas.get_context("2d") else return
  var last_frame = await Window.next_frame()
  loop {
    now = await Window.next_frame()
    broadcast.advance(min(now - last_frame, longest_frame_ms) / 1000.0)
    last_frame = now

    // The replay is framed by its panels, whose sizes follow what they say at this instant.
    if broadcast.phase == :replay { await next_draw() }
    size = paint.fit(pen)
    match broadcast.phase {
      :preview => draw_scene(pen, Camera.line_up(size), now / 1000.0, size.y)
      :marks | :countdown => draw_live(pen, size, now / 1000.0)
      :racing | :paused => draw_live(pen, size, race_seconds())
      :replay => draw_replay(pen, size)
    }
  }
}

// During the race even the crowd moves by the tape's clock, so that the replay matches in full.
fn race_seconds() -> F64 { broadcast.time / F64(second) }

fn player_pose() -> Pose { Pose.at(broadcast.tape, player_lane, broadcast.time) }

fn draw_scene(pen: Pen, camera: Camera, seconds: F64, floor: F64) {
  scene.draw(pen, camera, broadcast.tape, broadcast.run_to_beat, broadcast.time, seconds, floor)
}

fn draw_live(pen: Pen, size: Point, seconds: F64) {
  (player, nose) = (broadcast.shown.player(), player_pose().goat.spot.along)
  camera = Camera.tracking(size, nose)
  draw_scene(pen, camera, seconds, page.rect(".caption")?.y else size.y)
  if not broadcast.shown.is_decided() and player.goat.stare > 0 {
    goat_cam.draw(pen, camera, player, seconds)
  }

  if broadcast.phase == :marks {
    mark = lure_figure.point_of(camera, nose, broadcast.tape.latest().pointer)
    lure_figure.draw_mark(pen, camera, mark, seconds)
  } else if player.verdict == :running {
    center = lure_figure.point_of(camera, nose, steering.pointer)
    lure_figure.draw(pen, camera, center, player.rope)
  }
}

fn draw_replay(pen: Pen, size: Point) {
  graphics = [panel(".order"), panel(".timing"), panel(".close-up")]
  screen = Screen { size, graphics, desk: panel(".desk") }
  camera = director.shot(broadcast.tape, replay.reel, screen, broadcast.time)
  draw_scene(pen, camera, race_seconds(), screen.desk.top)
  chalk.draw(pen, camera, screen, broadcast.tape, replay.reel, broadcast.time)
}

fn panel(selector: Str) -> Area {
  box = page.rect(selector) else panic("the replay has all its panels")
  Area(box.x, box.y, box.x + box.width, box.y + box.height)
}
