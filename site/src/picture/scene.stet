// Drawing one frame of everything that moves.
import ../game { Game }
import ../physics/rope { links }
import ./camera { Camera }
import ./pen { Pen }
import ./ropes { first_dye, second_dye }

const shadow = "rgb(24 14 46 / 0.38)"

type Piece = of_first_rope(Int) | of_second_rope(Int)

pub fn draw_scene(pen: Pen, camera: Camera, game: Game) {
  yard = game.yard
  ropes.draw_shadow(pen, camera, yard.first, shadow)
  ropes.draw_shadow(pen, camera, yard.second, shadow)
  ropes.draw_blur(pen, camera, game.effects.second_trail, second_dye)
  ropes.draw_blur(pen, camera, game.effects.first_trail, first_dye)
  for (_, piece) in back_to_front(camera, game) {
    match piece {
      :of_first_rope(bead) => ropes.draw_piece(pen, camera, yard.first, bead, first_dye)
      :of_second_rope(bead) => ropes.draw_piece(pen, camera, yard.second, bead, second_dye)
    }
  }
}

fn back_to_front(camera: Camera, game: Game) -> List<(F64, Piece)> {
  var pieces = List<(F64, Piece)>()
  for bead in 0..=links {
    pieces.push((camera.depth_of(game.yard.first.beads[bead].at), :of_first_rope(bead)))
    pieces.push((camera.depth_of(game.yard.second.beads[bead].at), :of_second_rope(bead)))
  }

  pieces.sort_with((a, b) => a.0 > b.0)
  pieces
}
