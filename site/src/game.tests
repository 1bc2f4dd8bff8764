import math { tau }
import ./physics/shape { Shape }
import ./physics/turning { scribble }
import ./session { Session }

// Plays a demonstration at this tempo, and returns what there was to hear.
fn Game.play(edit self, edit controls: Controls, tempo: F64, frames: Int, rate: F64) -> List<Cue> {
  var cues = List<Cue>()
  for _ in 0..frames { cues.extend(@advance(edit controls, tempo, 1.0 / rate)) }
  cues
}

test "each jump is heard once, along with one slap" {
  var game = Game(each(RopeKind.heavy, RopeKind.light), true), controls = Controls()
  _ = game.play(edit controls, 1.0, 480, 60.0)
  before = game.count()
  cues = game.play(edit controls, 1.0, 120, 60.0)
  expect cues.filter(cue => cue is :jump(_)) == List.filled_by(4, i => Cue.jump(before + i + 1))
  expect cues.count(cue => cue is :slap(_)) == 4 and not cues.has(:trip)
}

test "dropping the ropes on her is heard once, and resets the count" {
  var session = Session(:heavy)
  for _ in 0..20 {
    session.controls.tapping.tap()
    session.wait_frames(27)
  }

  // Hurrying all at once catches her before she can get out.
  expect session.count() > 0
  session.cues.clear()
  for _ in 0..10 {
    session.controls.tapping.tap()
    session.wait_frames(8)
  }

  expect session.cues.count(cue => cue == :trip) == 1 and session.count() == 0
}

test "the game goes the same way on a slow screen and a fast one" {
  var slow = Game(:heavy, true), fast = Game(:heavy, true)
  var slow_controls = Controls(), fast_controls = Controls()
  slow_cues = slow.play(edit slow_controls, 1.1, 30 * 8, 30.0)
  fast_cues = fast.play(edit fast_controls, 1.1, 144 * 8, 144.0)
  expect slow_cues == fast_cues and slow.count() == fast.count() and slow.count() > 0
}

test "she doesn't run into ropes that stopped or turned back a third of a second ago" {
  set_time_limit(120s)
  (tempo, new_direction) = (each(0.7, 1.4), each(0.0, -1.0))
  var session = Session.exact(each(RopeKind.heavy, RopeKind.light))
  var earlier = List<Session>()
  while not session.doing().is_in_play() {
    earlier.push(copy session)
    session.circle_a_frame(tempo)
  }

  for edit changed in earlier[earlier.size - 60..earlier.size - 20] {
    for _ in 0..90 {
      changed.circle_a_frame(tempo * new_direction)
      expect changed.doing() == :waiting
    }
  }
}

// Whether she gets through 20 seconds untouched, while the pointer follows `path`, a function of
// time.
fn is_never_touched(edit session: Session, path: fn(F64) -> Vec2) -> Bool {
  for frame in 0..60 * 20 {
    session.point_at(path(F64(frame) / 60.0))
    session.frame()
  }

  not session.cues.has(:trip)
}

test "she doesn't land on a slow, heavy rope that drags along the ground" {
  var session = Session.exact(:heavy)
  expect is_never_touched(edit session, time => {
    Vec2 { x: 60.0 * (tau * 0.72 * time).cos(), y: 90.0 * (tau * 0.72 * time).sin() }
  })

  expect session.count() > 15
}

// People draw ovals, and seldom upright ones. A tiny or a tall one can make too poor an arch
// for her to try.
test "a hand that keeps to one oval at one pace never gets her touched" {
  set_time_limit(300s)
  var session = Session.exact(each(RopeKind.heavy, RopeKind.light))
  (tempo, lean) = (each(0.61, -0.66, 0.72, -0.8, 1.3), each(-0.4, 0.0, 0.4))
  (width, height, is_good) =
    each((16.0, 11.0, false), (60.0, 120.0, false), (30.0, 30.0, true), (100.0, 60.0, true))
  expect is_never_touched(edit session, time => {
    Vec2 { x: width * (tau * tempo * time + lean).cos(), y: height * (tau * tempo * time).sin() }
  })

  if is_good { expect session.count() > 10 }
}

type Ending = got_out | caught | still_in

// She's jumping at `from` turns a second, and the pace goes to `tempo` over `seconds`. This is how
// that ends within two seconds more, when it begins at each of 60 frames in a row.
fn endings(kind: RopeKind, tempo: F64, seconds: F64, from: F64 = 1.0) -> List<Ending> {
  var session = Session.exact(kind)
  session.circle(from, 10.0)
  var found = List<Ending>()
  for _ in 0..60 {
    found.push(ending_of(session, from, tempo, seconds))
    session.circle_a_frame(from)
  }

  found
}

fn ending_of(take session: Session, from: F64, tempo: F64, seconds: F64) -> Ending {
  before = session.count()
  expect before > 0 and session.doing() is :jumping(_)
  for frame in 0..(60.0 * (seconds + 2.0)).to_int_clamped() {
    session.circle_a_frame(from + (tempo - from) * min(F64(frame) / 60.0 / seconds, 1.0))
    doing = session.doing()
    if doing.is_in_play() { continue }
    expect if doing == :waiting { session.count() >= before } else { session.count() == 0 }
    return if doing == :waiting { :got_out } else { :caught }
  }

  :still_in
}

test "she stays in through a slight change of pace" {
  set_time_limit(120s)
  found = endings(each(RopeKind.heavy, RopeKind.light), each(0.9, 1.15), 2.0)
  expect found == List.filled(60, Ending.still_in)
}

test "she hops out untouched when the ropes wind down or are hurried, and keeps her count" {
  set_time_limit(120s)
  (tempo, seconds) = each((0.5, 6.0), (1.4, 1.0), (2.4, 3.0))
  found = endings(each(RopeKind.heavy, RopeKind.light), tempo, seconds)
  expect found == List.filled(60, Ending.got_out)
}

test "she nearly always gets out when the ropes wind down sooner" {
  set_time_limit(120s)
  found = endings(each(RopeKind.heavy, RopeKind.light), 0.5, 3.0)
  expect not found.has(:still_in) and found.count(ending => ending == :got_out) >= 54
}

// That's too slow to be told from a ragged hand in time, and too quick for her to leave by herself.
test "she gets out at least half the time when the hand takes most of a second to stop" {
  set_time_limit(120s)
  found = endings(each(RopeKind.heavy, RopeKind.light), 0.0, each(0.4, 0.7, 1.0))
  expect not found.has(:still_in) and found.count(ending => ending == :got_out) >= 30
}

// This is the limit that README.md warns of. If she gets better, say so there.
test "a sudden reversal usually catches her, and she never stays in" {
  set_time_limit(120s)
  found = endings(each(RopeKind.heavy, RopeKind.light), -1.0, 0.1)
  expect not found.has(:still_in) and found.count(ending => ending == :caught) > 30
}

// The rhythm is steady all the way, so it's the pace itself that has to warn her.
test "she hops out untouched when the pace creeps up to two loops" {
  set_time_limit(120s)
  found = endings(each(RopeKind.heavy, RopeKind.light), 2.4, 14.0)
  expect found == List.filled(60, Ending.got_out)
}

test "she hops out untouched when a quick arch is hurried past its breaking pace" {
  set_time_limit(120s)
  found = endings(each(RopeKind.heavy, RopeKind.light), 2.4, each(3.0, 9.0), from: 1.5)
  expect found == List.filled(60, Ending.got_out)
}

test "a hurried arch breaks as soon as she's out of it" {
  var session = Session.exact(:heavy)
  session.circle(1.5, 10.0)
  expect session.doing() is :jumping(_)
  session.circle(1.9, 2.5)
  expect session.game.yard.shape() == :double_loop and session.count() > 0
}

// The shapes that heavy rope holds while the pointer follows `path`, a function of time.
fn shapes_held(seconds: Int, path: fn(F64) -> Vec2) -> Set<Shape> {
  var session = Session.exact(:heavy), held = Set<Shape>()
  for frame in 0..60 * seconds {
    session.point_at(path(F64(frame) / 60.0) * 90.0)
    session.frame()
    if session.game.history.held_shape() is some(shape) { held.add(shape) }
  }

  held
}

test "the chalkboard's advice makes each smooth shape" {
  (tempo, shape) = each((1.0, Shape.arch), (2.2, Shape.double_loop), (3.0, Shape.triple_loop))
  expect shapes_held(10, time => Vec2.at_angle(tau * tempo * time)).has(shape)
}

// About one reversal in three hooks the ropes, depending on where in the turn it comes. So each one
// here comes a little later than the last, as a person's would, and there are about twenty.
test "changing direction again and again makes a tangle" {
  (tempo, first_wait) = (each(0.7, 0.9, 1.1, 1.3), each(0.9, 1.3, 1.7))
  held = shapes_held(60, time => {
    var left = time, wait = first_wait, direction = 1.0, turns = 0.0
    while left > 0.0 {
      turns += direction * tempo * min(left, wait)
      left -= wait
      wait += 0.13
      direction = -direction
    }

    Vec2.at_angle(tau * turns)
  })

  expect held.has(:tangle)
}

// The keys only turn one way, so a player with no pointer has to stop and start.
test "tapping in short bursts makes a tangle" {
  set_time_limit(120s)
  var session = Session(:heavy), held = Set<Shape>()
  (beat, first_pause) = (each(22, 28, 34), each(70, 90))
  for burst in 0..15 {
    for frame in 0..beat * (3 + burst % 4) + first_pause + burst * 3 {
      if frame % beat == 0 and frame <= beat * (3 + burst % 4) { session.controls.tapping.tap() }
      session.frame()
      if session.game.history.held_shape() is some(shape) { held.add(shape) }
    }
  }

  expect held.has(:tangle)
}

test "a scribble never passes for a smooth shape" {
  pace = each(0.7, 1.0, 1.3)
  held = shapes_held(20, time => scribble(pace * time))
  expect not held.has(:arch) and not held.has(:double_loop) and not held.has(:triple_loop)
}
