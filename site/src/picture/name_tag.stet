// The tag that shows the player which turner they are.
import ../physics/vector { Vec2 }
import ./camera { Camera }
import ./figure { Figure }
import ./pen { Pen }

const paper = "#ffd36b"

// It goes at his feet, since her speech bubble can be over his head. The hint mustn't cover it.
pub fn draw_name_tag(pen: Pen, camera: Camera, player: Figure) {
  size = (0.11 * camera.scale_at(player.hips)).clamp(13.0, 24.0)
  [left, right] = player.feet.map(foot => camera.project(foot)) else panic("he has two feet")
  top = min(max(left.y, right.y) + 0.3 * size, camera.height - camera.hint_room - 2.0 * size)
  tip = Vec2 { x: max((left.x + right.x) / 2.0, 1.6 * size), y: top }
  middle = tip + Vec2 { y: 1.2 * size }
  half_length = Vec2 { x: 0.7 * size }
  pen.line([middle - half_length, middle + half_length], 1.6 * size, paper)
  pen.polygon([tip, middle - half_length, middle + half_length], paper)
  pen.write("You", middle, size, "#3a2350")
}
