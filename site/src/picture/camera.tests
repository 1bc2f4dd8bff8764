type Pixels = Int where 200 <= it <= 4000

test "the whole game is in view on any screen, and above the hint" (width: Pixels, height: Pixels) {
  hint_room = each(0.0, 42.0, 100.0)
  camera = Camera(F64(width), F64(height), hint_room: hint_room)
  for place in landmarks {
    point = camera.project(place)
    expect 0.0 < point.x < F64(width) and 0.0 < point.y < F64(height) - hint_room + 0.001
  }
}

test "the player is on the left and nearer than the partner, and up is up" {
  camera = Camera(1280.0, 700.0)
  (player, partner) = (Vec3 { x: -2.0 }, Vec3 { x: 2.0 })
  expect camera.project(player).x < camera.project(partner).x
  expect camera.scale_at(player) > camera.scale_at(partner)
  expect camera.project(Vec3 { y: 1.0 }).y < camera.project(Vec3 {}).y
  expect camera.project_shadow(player) == camera.project(player)
}
