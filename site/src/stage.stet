// The two canvases: one for the scenery, and one over it for everything that moves.
import browser
import page
import ./picture/backdrop { paint_backdrop }
import ./picture/camera { Camera }
import ./picture/cast
import ./picture/name_tag { draw_name_tag }
import ./picture/pen { Pen }
import ./picture/pointer { draw_pointer }
import ./picture/scene { draw_scene }
import ./play

fn camera_for(canvas: HTMLCanvasElement) -> Camera {
  hint_room = page.rect(".hint-room")?.height else 0.0
  height = max(F64(canvas.client_height), hint_room + 100.0)
  Camera(F64(max(canvas.client_width, 100)), height, hint_room: hint_room)
}

fn keep_backdrop_painted(canvas: HTMLCanvasElement) {
  ResizeObserver(_ => {
    if Pen.for_canvas(canvas) is some(pen) { paint_backdrop(pen, camera_for(canvas)) }
  }).observe(canvas)
}

fn animate(canvas: HTMLCanvasElement) {
  var last_frame = await Window.next_frame()
  loop {
    now = await Window.next_frame()
    play.advance((now - last_frame) / 1000.0)
    last_frame = now
    draw(canvas)
  }
}

fn draw(canvas: HTMLCanvasElement) {
  pen = Pen.for_canvas(canvas) else return
  camera = camera_for(canvas)

  // A new game fades in, since everyone is suddenly back in their places.
  pen.faded(play.game.seconds * 4.0, () => draw_scene(pen, camera, play.game))
  if play.has_hint { draw_name_tag(pen, camera, cast.player(play.game.yard)) }
  if not play.is_demo { draw_pointer(pen, play.input.circling) }
}

pub view Stage(children: view()) {
  <div class="stage">
    <canvas aria-hidden="true" on.mount={keep_backdrop_painted(element)}></canvas>
    <canvas
      class="yard"
      role="img"
      aria-label="The yard"
      on.mount={await animate(element)}
      on.pointerdown={play.press(event)}
      on.pointermove={play.move(event)}
      on.pointerup={play.release(event)}
      on.pointercancel={play.leave(event)}
      on.pointerleave={play.leave(event)}
    ></canvas>
    <div class="overlay">children()</div>
  </div>
}
