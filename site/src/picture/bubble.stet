// The jumper's speech bubble.
import ../physics/vector { Vec2, Vec3, ramp }
import ./camera { Camera }
import ./pen { Pen }

const paper = "#fff8ec"

// The bubble pops up over `head` as it ages from zero seconds.
pub fn draw_bubble(pen: Pen, camera: Camera, head: Vec3, words: Str, age: F64) {
  if words.is_empty() { return }
  size = (0.1 * camera.scale_at(Vec3 {})).clamp(14.0, 24.0)
  tip = camera.project(head + Vec3 { y: 0.22 + 0.04 * ramp(age, 0.0, 0.15) })
  half_length = Vec2 { x: pen.width_of(words, size) / 2.0 - 0.2 * size }
  margin = half_length.x + 1.3 * size
  middle = Vec2 { x: min(max(tip.x, margin), camera.width - margin), y: tip.y - 1.5 * size }
  pen.line([middle - half_length, middle + half_length], 2.0 * size, paper)
  pen.polygon(
    [tip, tip + Vec2 { x: -0.5, y: -0.7 } * size, tip + Vec2 { x: 0.3, y: -0.7 } * size],
    paper,
  )
  pen.write(words, middle, size, "#3a2350")
}
