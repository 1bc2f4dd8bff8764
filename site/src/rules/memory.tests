import ./ideal_ropes { turned_for }

test "it takes three whole turns to see a rhythm" {
  expect turned_for([100, 100, 100]).first.steady_turn(14) is none
  expect turned_for([100, 100, 100, 100]).first.steady_turn(14) == 100
}

test "uneven turns aren't steady" {
  expect turned_for([100, 100, 100, 110, 110]).first.steady_turn(14) == 110
  expect turned_for([100, 100, 100, 125, 125]).first.steady_turn(14) is none
}

test "turns that are too fast or too slow aren't steady" {
  turn = each(50, 210)
  expect turned_for(List.filled(6, turn)).first.steady_turn(14) is none
}

test "a rhythm is lost once the rope has stopped" {
  var rope = copy turned_for([100, 100, 100, 100]).first
  resting = rope.outlines.last() else panic("nothing was noted")
  for _ in 0..20 { rope.note(resting) }
  expect rope.steady_turn(14) is none
}

test "a rope that never comes near the ground makes no beats" {
  expect turned_for([100, 100, 100, 100], radius: 500.0).first.turns.is_empty()
}

test "a steady rope does what its replay said" {
  var ropes = turned_for([100, 100, 100])
  expected = ropes.first.replay(100, 30) else panic("there's no replay")
  for _ in 0..30 { ropes.tick(100) }
  expect (ropes.outlines().0.near - expected.near).abs() <= 1
  expect (ropes.outlines().0.low - expected.low).abs() <= 1
  expect (ropes.first.surprise() else 99.0) < 2.0
}

test "her surprise is how far the rope is from where it was a turn ago" {
  var rope = copy turned_for([100, 100, 100]).first
  expected = rope.replay(100, 1) else panic("there's no replay")
  Outline { near, far, low, high } = expected
  rope.note(Outline { near: near - 300, far: far - 300, low: low + 400, high: high + 400 })
  expect (rope.surprise() else 0.0).is_near(500.0, 1e-9)
}

test "a rope's arrival is seen coming" {
  var ropes = turned_for([100])
  for _ in 0..90 { ropes.tick(100) }
  expect 10.0 < (ropes.first.ticks_to_arrival() else 0.0) < 15.0
  expect ropes.second.ticks_to_arrival() is none
}
