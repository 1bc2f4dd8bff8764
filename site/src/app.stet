import browser
import ./game { Game }
import ./physics/material { heavy_rope }
import ./picture/backdrop { paint_backdrop }
import ./picture/camera { Camera }
import ./picture/pen { Pen }
import ./picture/scene { draw_scene }

var game = Game(heavy_rope)

fn camera_for(canvas: HTMLCanvasElement) -> Camera {
  Camera(F64(max(canvas.client_width, 100)), F64(max(canvas.client_height, 100)))
}

fn keep_backdrop_painted(canvas: HTMLCanvasElement) {
  ResizeObserver(_ => {
    if Pen.for_canvas(canvas) is some(pen) { paint_backdrop(pen, camera_for(canvas)) }
  }).observe(canvas)
}

fn animate(canvas: HTMLCanvasElement) {
  var last_frame = await Window.next_frame()
  loop {
    now = await Window.next_frame()
    @game.advance((now - last_frame) / 1000.0)
    last_frame = now
    if Pen.for_canvas(canvas) is some(pen) { draw_scene(pen, camera_for(canvas), @game) }
  }
}

view Page() {
  <main class="dark">
    <div class="stage">
      <canvas aria-hidden="true" on.mount={keep_backdrop_painted(element)}></canvas>
      <canvas role="img" aria-label="The yard" on.mount={await animate(element)}></canvas>
      <h1>"Turning the Long Ropes"</h1>
    </div>
  </main>
}
