// Which hands make a tangle, and which never do.
import math { pi }
import random { Rng }
import ./physics/vector { Vec2 }
import ./session { Session, between, either_way, other_than }

test "coming in from the button and circling one way isn't a tangle, and she runs in" {
  var session = Session { ..Session(:heavy), radii: Vec2 { x: 140.0, y: 140.0 }, turns: 0.25 }
  session.wait(1.0)
  session.come_in_from(Vec2 { x: 400.0, y: 190.0 }, 0.3)
  session.circle(-1.0, 10.0)
  expect not session.has_named_a_tangle() and session.count() > 0
}

test "coming back after changing ropes isn't a tangle, and she carries on from her count" {
  var session = Session(:heavy)
  session.circle(1.0, 8.0)
  session.wait(3.0)
  kept = session.count()
  session.choose(:light)
  session.wait(1.0)
  session.come_in_from(Vec2 { x: -100.0, y: 190.0 }, 0.3)
  session.circle(1.0, 10.0)
  expect not session.has_named_a_tangle() and not session.remarks.has(:tripped)
  expect session.count() > kept > 0
}

fn anywhere(edit rng: Rng, pixels: F64) -> Vec2 {
  Vec2 { x: between(edit rng, -pixels, pixels), y: between(edit rng, -pixels, pixels) }
}

// The pointer comes into the yard anywhere, and sweeps round to its path at any speed.
fn Session.swoop_in(edit self, edit rng: Rng) {
  (start, bend) = (anywhere(edit rng, 450.0), anywhere(edit rng, 150.0))
  frames = @frames_in(between(edit rng, 0.1, 1.2))
  @controls.circling.lift()
  for frame in 0..=frames {
    share = F64(frame) / F64(frames)
    @controls.circling.move_to(start + (@place() - start) * share + bend * (pi * share).sin())
    @frame()
  }
}

type Past = nothing | a_rest | a_change_of_ropes | bursts_long_ago

fn Session.live_through(edit self, past: Past, tempo: F64) {
  if past == :nothing { return }
  for _ in 0..(if past == :bursts_long_ago { 2 } else { 1 }) {
    @circle(tempo, 2.0)
    @wait(2.0)
  }

  if past == :bursts_long_ago { @wait(6.0) }
  if past == :a_change_of_ropes { @choose(other_than(@game.rope_kind)) }
}

// Each of these ends before she could be tripped, as a trip's twist may be a tangle.
test "a hand that comes in from anywhere and circles one way never makes a tangle, at any pace" {
  set_time_limit(300s)
  var rng = random.new(each(0..100))
  var session = Session.drawn(edit rng)
  session.live_through(each(Past.all), between(edit rng, 0.7, 1.2) * either_way(edit rng))
  session.swoop_in(edit rng)
  direction = either_way(edit rng)
  session.circle(between(edit rng, 0.3, 1.6) * direction, 1.5)
  session.circle(between(edit rng, 1.8, 3.8) * direction, 3.0)
  expect not session.has_named_a_tangle()
}

test "a twist that comes of such a start is shaken out, so there's an arch within three seconds" {
  set_time_limit(300s)
  var rng = random.new(each(0..300))
  var session = Session.drawn(edit rng)
  session.swoop_in(edit rng)
  session.circle(between(edit rng, 0.65, 1.1) * either_way(edit rng), 3.0)
  expect session.game.yard.shape() == :arch and not session.has_named_a_tangle()
}

// Whether the ropes are held in a tangle for long enough to earn the feat, in this much circling.
fn Session.earns_a_tangle(edit self, tempo: F64, seconds: F64) -> Bool {
  for _ in 0..@frames_in(seconds) {
    @circle_a_frame(tempo)
    if @game.history.held_shape() == :tangle { return true }
  }

  false
}

test "changing direction every second or two earns a tangle within a minute, pause or no pause" {
  set_time_limit(300s)
  var session = Session(:heavy), rng = random.new(each(0..10)), tempo = 1.0
  pause = each(0.0, 0.15)
  while not session.earns_a_tangle(tempo, between(edit rng, 1.0, 2.0)) {
    expect session.game.seconds < 60.0
    session.wait(pause)
    tempo = -tempo
  }
}
