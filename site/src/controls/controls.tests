import ../physics/hand { Hand }

const tick = 0.01

data Bench { controls: Controls = Controls(), hand: Hand = Hand() }

fn Bench.pass(edit self, ticks: Int, demo: F64? = none) {
  for _ in 0..ticks {
    @controls.circling.begin_frame(tick)
    @hand.follow(@controls.next_aim(demo, tick), tick)
  }
}

// Circles for four seconds, while the middle of the circles moves by `drift` pixels a second.
fn circled(tempo: F64, radius: F64, drift: F64 = 0.0) -> Bench {
  var bench = Bench {}
  for i in 0..400 {
    time = F64(i) * tick
    middle = Vec2 { x: 300.0 + drift * time, y: 200.0 }
    bench.controls.circling.move_to(middle + Vec2.at_angle(tau * tempo * time) * radius)
    bench.pass(1)
  }

  bench
}

test "circles of any comfortable size give their tempo, even if they drift" {
  tempo = each(0.8, -1.2, 3.0)
  bench = circled(tempo, each(50.0, 250.0), drift: each(0.0, 15.0))
  expect bench.hand.gauge_tempo().is_near(tempo.abs(), 0.1)
  expect bench.hand.effort() > 0.9 and bench.controls.circling.has_gone_round()
}

test "tiny circles give little swing" { expect circled(1.0, 5.0).hand.effort() < 0.1 }

test "the hand comes to rest when the pointer does" {
  var bench = circled(1.0, 80.0)
  bench.pass(300)
  expect bench.hand.offset.length() < 0.02 and not bench.controls.circling.has_gone_round()
}

test "a pointer that passes by, even to and fro, hasn't gone round" {
  var bench = Bench {}
  for i in 0..400 {
    bench.controls.circling.move_to(Vec2 { x: 300.0 * (F64(i) * 0.05).sin(), y: F64(i) * 0.1 })
    bench.pass(1)
    expect not bench.controls.circling.has_gone_round()
  }
}

test "a finger that comes down somewhere else doesn't yank the hand" {
  var circling = copy circled(1.0, 80.0).controls.circling
  before = circling.aim()
  circling.lift()
  circling.move_to(Vec2 { x: 900.0, y: 700.0 })
  expect (circling.aim() - before).length() < 1e-9
}

test "two taps make a turn, even if a second key goes down with each" {
  var bench = Bench {}
  is_clumsy = each(false, true)
  for _ in 0..12 {
    bench.controls.tapping.tap()
    bench.pass(2)
    if is_clumsy { bench.controls.tapping.tap() }
    bench.pass(38)
  }

  expect bench.hand.gauge_tempo().is_near(1.25, 0.02)
  bench.pass(200)
  expect bench.hand.effort() == 0.0
}

test "the demonstration eases to its tempo, whatever the keys do" {
  var bench = Bench {}
  bench.controls.tapping.tap()
  bench.pass(100, demo: 3.0)
  expect bench.hand.gauge_tempo() < 1.8
  bench.pass(400, demo: 3.0)
  expect bench.hand.gauge_tempo().is_near(3.0, 0.05)
}

test "a pointer is at rest after 60 ms, even if it trembles, and until it moves" {
  var bench = circled(1.0, 80.0)
  (spot, tremble) = (bench.controls.circling.pointer, each(0.0, 1.4))
  for i in 0..50 {
    expect bench.controls.is_stopped() == (i >= 4)
    bench.controls.circling.move_to(spot + Vec2.at_angle(F64(i) * 2.0) * tremble)
    bench.controls.circling.begin_frame(1.0 / 60.0)
  }

  bench.controls.circling.move_to(spot + Vec2 { x: 2.0 })
  bench.pass(1)
  expect not bench.controls.is_stopped()
}

test "a pointer that moves for every other frame is never at rest, however the frames are timed" {
  var circling = Circling()
  circling.move_to(Vec2 {})
  frames: List<F64> = each([0.25], [0.0, 0.0, 0.1, 0.0], [0.3, 0.002], [0.004, 0.079])
  for x in 1..10 {
    circling.move_to(Vec2 { x: 5.0 * F64(x) })
    for seconds in frames {
      circling.begin_frame(seconds)
      expect not circling.is_at_rest()
    }
  }
}

test "lifting a finger stops the hand at once, and putting it down doesn't start it" {
  var bench = circled(1.0, 80.0)
  bench.controls.circling.lift()
  expect bench.controls.is_stopped()
  for (x, is_stopped) in [(900.0, true), (901.0, true), (902.0, false)] {
    bench.controls.circling.move_to(Vec2 { x, y: 700.0 })
    bench.pass(1)
    expect bench.controls.is_stopped() == is_stopped
  }
}

test "the taps have ended a second after the last, wherever the mouse has gone" {
  var bench = Bench {}
  expect bench.controls.is_stopped()
  bench.controls.tapping.tap()
  bench.controls.circling.lift()
  bench.pass(99)
  expect not bench.controls.is_stopped()
  bench.pass(2)
  expect bench.controls.is_stopped()
}

test "stopping the hand stops both the pointer and the taps" {
  var controls = copy circled(1.0, 80.0).controls
  controls.tapping.tap()
  controls.stop()
  expect controls.is_stopped()
  controls.tapping.tap()
  expect not controls.is_stopped()
}
