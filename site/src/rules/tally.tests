const near = Sighting.beside(:near)
const far = Sighting.beside(:far)
const beneath = Sighting.beneath

// The first rope does these things during one jump, while the second stays overhead.
fn Tally.jump(edit self, path: [Sighting]) {
  for first in path {
    @observe(Glance { first, second: :overhead, is_airborne: true })
  }

  @observe(Glance { first: :overhead, second: :overhead, is_airborne: false })
}

fn count_of(jumps: [List<Sighting>]) -> Int {
  var tally = Tally()
  for path in jumps { tally.jump(path) }
  tally.count
}

test "a rope that passes under from either side counts" {
  expect count_of([[near, beneath, beneath, far], [far, beneath, near]]) == 2
}

test "a pass has to be complete" {
  expect count_of([[near, beneath]]) == 0
  expect count_of([[near, beneath, near]]) == 0
  expect count_of([[near, :overhead, far]]) == 0
  expect count_of([[near, far]]) == 0
}

test "a rope that swings there and back under one jump counts once" {
  expect count_of([[near, beneath, far, beneath, near]]) == 1
}

test "both ropes under one jump count once" {
  var tally = Tally()
  for (first, second) in [(near, far), (beneath, beneath), (far, beneath), (far, near)] {
    tally.observe(Glance { first, second, is_airborne: true })
  }

  expect tally.count == 1
}

test "a touch resets the count, and spoils the rest of that jump" {
  clean: List<Sighting> = [near, beneath, far]
  expect count_of([clean, clean, [:touching]]) == 0
  expect count_of([clean, [:touching, near, beneath, far]]) == 0
  expect count_of([clean, clean, [:touching], clean]) == 1
}

test "a touch by the other rope beats a pass at the same instant" {
  var tally = Tally()
  tally.jump([near, beneath, far])
  for (first, second) in [(near, far), (beneath, far), (far, Sighting.touching)] {
    tally.observe(Glance { first, second, is_airborne: true })
  }

  expect tally.count == 0
}
