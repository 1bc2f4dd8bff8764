import ./material { heavy_rope, light_cord }
import ./turning { Player, scribble, ticks_in }
import ./yard { tick_seconds }

test "a steady turn keeps the name of its shape" {
  (material, tempo, shape) = each(
    (heavy_rope, 0.7, Shape.arch),
    (heavy_rope, -1.5, Shape.arch),
    (heavy_rope, 2.0, Shape.double_loop),
    (heavy_rope, 3.0, Shape.triple_loop),
    (light_cord, 2.0, Shape.arch),
    (light_cord, -2.6, Shape.double_loop),
    (light_cord, 3.5, Shape.triple_loop),
  )

  var player = Player(material)
  player.turn(tempo, 6.0)
  for _ in 0..ticks_in(3.0) {
    player.tick(tempo)
    expect player.yard.shape() == shape
  }
}

test "shaking up and down is only a wobble, which dies away" {
  var player = Player(each(heavy_rope, light_cord))
  for tick in 0..ticks_in(4.0) { _ = player.yard.tick(Vec2 { y: (F64(tick) * 0.12).sin() }) }
  expect player.yard.shape() == :wobble
  player.rest(5.0)
  expect player.yard.shape() == :slack
}

test "scribbling tangles the ropes, and they can be turned again afterward" {
  var player = Player(heavy_rope)
  var tick = 0
  while player.yard.shape() != :tangle or not are_wound(player.yard.first, player.yard.second) {
    _ = player.yard.tick(scribble(F64(tick) * tick_seconds))
    tick += 1
    expect tick < ticks_in(10.0)
  }

  player.turn(1.1, 14.0)
  expect player.yard.shape() == :arch and player.count() > 0
}

// This scribble ties a knot that wouldn't come undone by itself.
test "the turners shake out a twist after three seconds" {
  var player = Player(heavy_rope), tick = 0
  while not are_wound(player.yard.first, player.yard.second) {
    _ = player.yard.tick(scribble(1.1 * F64(tick) * tick_seconds))
    tick += 1
    expect tick < ticks_in(10.0)
  }

  player.rest(2.9)
  expect are_wound(player.yard.first, player.yard.second)
  player.rest(1.1)
  expect player.yard.shape() != :tangle and not are_wound(player.yard.first, player.yard.second)
}
