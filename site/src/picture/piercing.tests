// Helpers that look for a rope going through the jumper, as she's drawn.
import ../physics/rope { links, thickness }
import ../physics/vector { Vec3 }
import ../physics/yard { Yard }
import ./figure { Figure }

// Whether a rope passes through a ball, looking at points a centimeter or so apart along it.
pub fn is_rope_through(yard: Yard, center: Vec3, radius: F64) -> Bool {
  [yard.first, yard.second].any(rope => {
    any link in 0..links {
      (start, end) = (rope.beads[link].at, rope.beads[link + 1].at)
      (start - center).length() < 0.4 and any step in 0..16 {
        (start.toward(end, F64(step) / 16.0) - center).length() < radius + thickness / 2.0
      }
    }
  })
}

pub fn is_rope_through_her(yard: Yard, figure: Figure) -> Bool {
  to_toe = figure.facing * 0.085 + Vec3 { y: 0.035 }
  is_rope_through(yard, figure.head.at, figure.head.radius)
    or figure.hands.any(hand => is_rope_through(yard, hand, 0.037))
    or figure.feet.any(foot => is_rope_through(yard, foot + to_toe, 0.035))
}
