// Drawing one frame of everything that moves.
import ../dust { Mote }
import ../game { Game }
import ../physics/rope { links }
import ../physics/vector { Vec2 }
import ../physics/yard { Yard }
import ./bubble { draw_bubble }
import ./camera { Camera }
import ./cast
import ./figure { Figure }
import ./pen { Pen }
import ./ropes { first_dye, second_dye }

const shadow = "rgb(24 14 46 / 0.3)"

// Ropes are drawn a bead at a time, since one can pass both behind and in front of something.
type Piece = of_first_rope(Int) | of_second_rope(Int) | child(Int) | fist(turner: Int, side: Int)

pub fn draw_scene(pen: Pen, camera: Camera, game: Game) {
  yard = game.yard
  children = [cast.player(yard), cast.partner(yard), cast.jumper(yard, game.effects.manner)]
  for child in children { figure.draw_shadow(pen, camera, child, shadow) }
  ropes.draw_shadow(pen, camera, yard.first, shadow)
  ropes.draw_shadow(pen, camera, yard.second, shadow)
  ropes.draw_blur(pen, camera, game.effects.second_trail, second_dye)
  ropes.draw_blur(pen, camera, game.effects.first_trail, first_dye)
  for (_, piece) in back_to_front(camera, yard, children) {
    match piece {
      :of_first_rope(bead) => ropes.draw_piece(pen, camera, yard.first, bead, first_dye)
      :of_second_rope(bead) => ropes.draw_piece(pen, camera, yard.second, bead, second_dye)
      :child(i) => figure.draw_figure(pen, camera, children[i])
      :fist(turner, side) => figure.draw_hand(pen, camera, children[turner], side)
    }
  }

  for mote in game.effects.dust.motes { draw_mote(pen, camera, mote) }
  draw_bubble(pen, camera, children[2].head.at, game.effects.remark.words, game.effects.remark_age)
}

fn draw_mote(pen: Pen, camera: Camera, mote: Mote) {
  radius = mote.size * (0.4 + mote.age) * camera.scale_at(mote.at)
  pen.glow(
    camera.project(mote.at),
    Vec2 { x: 2.4, y: 1.3 } * radius,
    "255 226 207",
    0.4 * (1.0 - mote.age),
  )
}

fn back_to_front(camera: Camera, yard: Yard, children: [Figure]) -> List<(F64, Piece)> {
  var pieces = List<(F64, Piece)>()
  for bead in 0..=links {
    pieces.push((camera.depth_of(yard.first.beads[bead].at), :of_first_rope(bead)))
    pieces.push((camera.depth_of(yard.second.beads[bead].at), :of_second_rope(bead)))
  }

  for i, child in children { pieces.push((camera.depth_of(child.hips), :child(i))) }

  // A turner's fist closes over the end of the rope.
  for turner in 0..2 {
    for side, hand in children[turner].hands {
      pieces.push((camera.depth_of(hand) - 0.1, :fist(turner, side)))
    }
  }

  pieces.sort_with((a, b) => a.0 > b.0)
  pieces
}
