const body = Outline { near: -150, far: 150, low: 200, high: 1400 }

fn rope_at(across: Int, up: Int) -> Outline {
  Outline { near: across - 10, far: across + 10, low: up - 10, high: up + 10 }
}

test "a rope is seen beside her, beneath her or overhead" {
  expect sight(rope_at(-161, 500), body) == :beside(:near)
  expect sight(rope_at(161, 10), body) == :beside(:far)
  expect sight(rope_at(0, 189), body) == :beneath
  expect sight(rope_at(0, 1411), body) == :overhead
}

test "the slightest graze is a touch" {
  (across, up) = each((-160, 500), (160, 500), (0, 190), (0, 1410), (160, 190))
  expect sight(rope_at(across, up), body) == :touching
}

test "a margin has to be exceeded" {
  expect rope_at(0, 139).is_clear_of(body, 50)
  expect not rope_at(0, 140).is_clear_of(body, 50)
}
