// The pace that the gauge shows, and what the ropes and the jumper make of it.
import math { tau }
import random
import ./physics/shape { Shape }
import ./physics/vector { Vec2 }
import ./records { Records, showing_of }
import ./rope_kind { RopeKind }
import ./rules/pepper { Call }
import ./session { Session, between, either_way }

fn Session.needle(self) -> F64 { @game.effects.needle }

// Keeps to one pace, which the needle has to be within 0.05 of from the third second on.
fn Session.hold(edit self, tempo: F64, seconds: F64) {
  @circle(tempo, 3.0)
  for _ in 0..@frames_in(seconds - 3.0) {
    expect @needle().is_near(tempo.abs(), 0.05)
    @circle_a_frame(tempo)
  }
}

test "an oval that's too fast for Salt reads too fast, and one at Salt reads right and scores" {
  var fast = Session { ..Session(:heavy, mode: :pepper), radii: Vec2 { x: 35.0, y: 20.0 } }
  var right = copy fast
  fast.hold(1.05, 20.0)
  expect fast.count() > 20 and fast.game.history.best_points == 0

  right.hold(0.9, 5.0)
  while right.count() < 12 {
    expect right.needle().to_fixed(1) == "0.9" and not right.remarks.has(:tripped)
    right.circle_a_frame(0.9)
  }

  expect right.points() == 12
}

test "an oval reads right, and breaks into two loops where a circle does" {
  radii = each(Vec2 { x: 40.0, y: 20.0 }, Vec2 { x: 20.0, y: 40.0 })
  direction = each(1.0, -1.0)
  var arch = Session { ..Session(:heavy), radii }
  var hurried = copy arch
  arch.hold(1.5 * direction, 10.0)
  expect arch.doing() is :jumping(_) and arch.count() > 10

  hurried.hold(1.85 * direction, 10.0)
  expect hurried.game.yard.shape() == :double_loop and not hurried.remarks.has(:running_in)
}

test "the needle finds the true pace of any fair oval in three seconds, whatever came before" {
  set_time_limit(300s)
  var rng = random.new(each(0..150))
  var session = Session.drawn(edit rng)
  match rng.below(3) {
    0 => session.come_in_from(Vec2.at_angle(between(edit rng, 0.0, 6.3)) * 500.0, 0.3)
    1 => session.circle(between(edit rng, -3.8, 3.8), 2.0)
    else => {}
  }

  session.hold(between(edit rng, 0.3, 3.8) * either_way(edit rng), 6.0)
}

// She has to run in afresh at each call, so a shape that she only puts up with won't do.
test "any fair oval that the needle shows well inside the paces that score does score" {
  set_time_limit(300s)
  var rng = random.new(each(0..40))
  var session = Session.drawn(edit rng, mode: :pepper)
  direction = either_way(edit rng)
  for call in Call.all.filter(call => session.game.rope_kind == :light or not call.is_light_only) {
    tempo = (call.tempo() + between(edit rng, -0.04, 0.04)) * direction
    start = session.game.seconds
    session.hold(tempo, 3.1)
    while session.points() < call.from_points + 12 {
      expect session.game.pepper.advice is none and session.game.seconds < start + 20.0
      session.circle_a_frame(tempo)
    }

    session.controls.stop()
    session.wait(3.0)
  }
}

// These are the limits that README.md gives for other ovals.
test "the needle is true for an oval that's three times as long as it's wide, or half the size" {
  set_time_limit(120s)
  radii = each(
    Vec2 { x: 60.0, y: 20.0 },
    Vec2 { x: 150.0, y: 50.0 },
    Vec2 { x: 20.0, y: 10.0 },
    Vec2 { x: 15.0, y: 15.0 },
  )
  var session = Session { ..Session(:heavy), radii, tilt: each(0.0, 0.8, 1.6) }
  session.hold(each(0.65, -1.05, 1.9, -3.5), 5.0)
}

test "a circle that's too small to turn the ropes reads zero, and not some pace that scores" {
  var session = Session { ..Session(:heavy), radii: Vec2 { x: 10.0, y: 10.0 } }
  session.circle(each(0.9, 1.35, 2.5), 6.0)
  expect session.needle() < 0.05
}

test "shaking straight up and down reads zero, and earns nothing" {
  var session = Session(:heavy)
  for frame in 0..session.frames_in(15.0) {
    session.point_at(Vec2 { y: 70.0 * (tau * F64(frame) / 60.0).sin() })
    session.frame()
    expect showing_of(session.game) is some(showing) and not Records {}.is_beaten_by(showing)
    if frame < session.frames_in(2.0) { continue }
    expect session.game.yard.shape() == :wobble and session.needle().to_fixed(1) == "0.0"
    expect session.game.effects.remark == :rounder and session.count() == 0
  }
}

// This is a limit that README.md gives.
test "taps that are over a second apart each start afresh, so they're faster than slow taps" {
  var session = Session(:heavy)
  session.tap(12, 0.95)
  expect session.needle().to_fixed(1) == "0.5" and session.game.history.best_count == 0
  session.wait(1.05)
  session.tap(7, 1.05)
  for _ in 0..5 {
    session.wait_frames(31)
    expect session.needle().to_fixed(1) is "0.8" | "0.9"
    session.wait_frames(32)
    session.controls.tapping.tap()
  }

  expect session.count() > 0
}

// Keeps to one pace, at which the ropes have to be in this shape from the third second on.
fn Session.settle_into(edit self, shape: Shape, tempo: F64, seconds: F64) {
  @circle(tempo, 3.0)
  for _ in 0..@frames_in(seconds - 3.0) {
    expect @game.yard.shape() == shape
    @circle_a_frame(tempo)
  }
}

test "two loops join up at a pace that she jumps, and she's in within ten seconds" {
  (kind, hurried, tempo) =
    each((RopeKind.heavy, 1.8, 1.55), (RopeKind.heavy, 1.8, 1.62), (RopeKind.light, 2.3, 1.95))
  var session = Session(kind)
  session.circle(hurried, 5.0)
  expect session.game.yard.shape() == :double_loop
  session.settle_into(:arch, tempo, 10.0)
  expect session.doing() is :jumping(_)
}

test "three loops become two at a pace that's marked for two" {
  var session = Session(:heavy)
  session.circle(3.0, 5.0)
  expect session.game.yard.shape() == :triple_loop
  session.settle_into(:double_loop, 2.45, 6.0)
}

// The turners drop the ropes while she's caught, so the first pace ends before she can run in.
test "just inside any zone of the gauge, the ropes take its shape, whatever pace came before" {
  set_time_limit(300s)
  var rng = random.new(each(0..150))
  var session = Session.drawn(edit rng)
  material = session.game.rope_kind.material()
  zones = [
    (Shape.arch, 0.6, material.two_loops),
    (Shape.double_loop, material.two_loops, material.three_loops),
    (Shape.triple_loop, material.three_loops, 3.8),
  ]

  (shape, from, to) = zones[rng.below(3)]
  (before, direction) = (between(edit rng, 0.2, 3.8), either_way(edit rng))
  session.circle(before * direction, if before > material.two_loops + 0.1 { 4.0 } else { 1.5 })
  session.settle_into(shape, [from + 0.051, to - 0.051][rng.below(2)] * direction, 6.0)
}

test "near a border between two zones, a steady pointer or steady taps don't make the ropes flicker" {
  set_time_limit(300s)
  var rng = random.new(each(0..80))
  var session = Session.drawn(edit rng)
  material = session.game.rope_kind.material()
  tempo = [material.two_loops, material.three_loops][rng.below(2)] + between(edit rng, -0.05, 0.05)
  is_by_keys = rng.below(2) == 0

  // At 30 frames a second, six taps a second come four or five frames apart, which isn't steady.
  if is_by_keys and tempo > 3.0 { session.frame_rate = max(session.frame_rate, 60.0) }
  var held: List<Shape> = [], beat = 0.0
  for frame in 0..session.frames_in(20.0) {
    if is_by_keys {
      beat += 2.0 * tempo / session.frame_rate
      if beat >= 1.0 { session.controls.tapping.tap() }
      beat = beat.floor_mod(1.0)
      session.frame()
    } else {
      session.circle_a_frame(tempo)
    }

    shape = session.game.yard.shape()
    if frame < session.frames_in(3.0) or shape == :wobble { continue }
    if held.last() != shape { held.push(shape) }
  }

  expect 1 <= held.size <= 2
}
