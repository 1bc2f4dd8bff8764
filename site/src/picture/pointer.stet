// Showing the player the circle that their pointer is making.
import ../controls/circling { Circling }
import ../physics/vector { Vec2, ramp }
import ./pen { Pen }
import ./ropes { first_dye, second_dye }

// The amber dot is the player's own hand, and the blue one is the hand that mirrors it.
pub fn draw_pointer(pen: Pen, circling: Circling) {
  offset = circling.pointer - circling.middle
  pen.faded(
    0.8 * ramp(offset.length(), 8.0, 30.0) * (1.0 - ramp(offset.length(), 160.0, 280.0)),
    () => {
      pen.disc(circling.middle, offset.length(), "rgb(255 243 224 / 0.04)")
      pen.outline(1.5, "rgb(255 243 224 / 0.3)")
      pen.disc(circling.middle + Vec2 { ..offset, y: -offset.y }, 5.0, second_dye.color)
      pen.disc(circling.pointer, 8.0, first_dye.color)
    },
  )
}
