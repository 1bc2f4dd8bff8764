// Drawing a rope, its shadow and the blur that it leaves in the air.
import ../physics/rope { Rope }
import ../physics/vector { Vec2, Vec3 }
import ./camera { Camera }
import ./pen { Pen }

pub data Dye { color: Literal, twist: Literal }

pub const first_dye = Dye { color: "#ffb02e", twist: "#fff1c4" }
pub const second_dye = Dye { color: "#2fd6cf", twist: "#dcfffa" }

// In meters. Both are drawn thicker than life, so that they can be followed at speed.
fn width_of(rope: Rope) -> F64 { 0.01 + 0.03 * rope.material.weight }

// The piece of rope round one bead, which bends there and meets its neighbors smoothly.
pub fn draw_piece(pen: Pen, camera: Camera, rope: Rope, bead: Int, dye: Dye) {
  place = rope.beads[bead].at
  bend = camera.project(place)
  start = (camera.project(rope.beads[max(bead - 1, 0)].at) + bend) / 2.0
  end = (camera.project(rope.beads[min(bead + 1, rope.beads.size - 1)].at) + bend) / 2.0
  width = width_of(rope) * camera.scale_at(place)
  pen.curve(start, bend, end, width, dye.color)

  // Slanting marks show the lay of the strands.
  along = (end - start).limited_to(0.36 * width)
  slant = along + Vec2 { x: -along.y, y: along.x }
  for share in [0.25, 0.75] {
    middle =
      start * (1.0 - share).powi(2) + bend * (2.0 * share * (1.0 - share)) + end * share.powi(2)
    pen.line([middle - slant, middle + slant], 0.3 * width, dye.twist)
  }
}

pub fn draw_shadow(pen: Pen, camera: Camera, rope: Rope, color: Str) {
  line = rope.beads.map(bead => camera.project_shadow(bead.at))
  pen.line(line, 0.8 * width_of(rope) * camera.scale_at(Vec3 {}), color)
}

// `trail` has the rope's recent shapes, oldest first. The surface that they sweep out is what makes
// an arch or a loop visible.
pub fn draw_blur(pen: Pen, camera: Camera, trail: [List<Vec3>], dye: Dye) {
  lines = trail.map(points => points.map(point => camera.project(point)))
  for i in 1..lines.size {
    freshness = F64(i) / F64(lines.size)
    pen.faded(
      0.26 * freshness.powi(2),
      () => pen.polygon(lines[i - 1] + lines[i].reversed(), dye.color),
    )
    pen.faded(0.2 * freshness, () => pen.line(lines[i - 1], 1.0, dye.color))
  }
}
