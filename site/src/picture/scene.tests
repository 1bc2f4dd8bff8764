import ../controls/controls { Controls }
import ../physics/material { heavy_rope }
import ../manner { Manner }

test "a jumper who waits beyond the ropes is drawn behind them, and the player in front" {
  yard = Yard(heavy_rope)
  children = [cast.player(yard), cast.partner(yard), cast.jumper(yard, Manner())]
  order = back_to_front(Camera(1280.0, 700.0), yard, children).map(((_, piece)) => piece)
  middle: List<Piece> = [
    :child(2),
    :of_second_rope(links / 2),
    :of_first_rope(links / 2),
    :child(0),
  ]
  expect order.filter(piece => middle.has(piece)) == middle
}

test "the player's hand goes the same way on the screen as the pointer" {
  step = each(Vec2 { x: 30.0 }, Vec2 { y: 30.0 })
  var game = Game(:heavy, false), controls = Controls()
  camera = Camera(1280.0, 700.0)
  before = camera.project(game.yard.first.player_hand())
  controls.circling.move_to(Vec2 {})
  controls.circling.move_to(step)
  _ = game.advance(edit controls, 0.0, 0.1)
  moved = camera.project(game.yard.first.player_hand()) - before
  expect moved.dot(step) > 0.7 * moved.length() * step.length() > 0.0
}
