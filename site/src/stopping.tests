// What happens when the player stops turning, from the controls through to the count.
import ./physics/vector { Vec2 }
import ./rope_kind { RopeKind }
import ./session { Session }

test "she gets out with her count when the taps end, and adds to it when they begin again" {
  var session = Session(:heavy)
  session.tap(30, 0.5)
  at_last_tap = session.count()
  session.wait(5.0)
  kept = session.count()
  expect session.doing() == :waiting and not session.remarks.has(:tripped)
  expect kept >= at_last_tap > 15

  session.wait(10.0)
  expect session.count() == kept
  for frame in 0..session.frames_in(8.0) {
    if frame % 30 == 0 { session.controls.tapping.tap() }
    session.frame()
    if session.count() != kept { break }
  }

  expect session.count() == kept + 1
}

// Copies of a session that goes on circling, at evenly spaced moments of its next turn.
fn moments_of_a_turn(take session: Session, tempo: F64, count: Int) -> List<Session> {
  frame_rate = session.frame_rate
  var moments = List<Session>()
  for _ in 0..count {
    moments.push(Session { ..session, frame_rate })
    session.frame_rate = 60.0 * tempo.abs()
    for _ in 0..60 / count { session.circle_a_frame(tempo) }
  }

  moments
}

// The hand has stopped, and stays so. She has to end up in her place, with her count or with none.
fn gets_out(take session: Session) -> Bool {
  before = session.count()
  session.wait(4.0)
  expect not session.doing().is_in_play() and not session.has_named_a_tangle()
  is_caught = session.remarks.has(:tripped)
  expect if is_caught { session.count() == 0 } else { session.count() >= before }
  not is_caught
}

type Stop = dead | lifted | within_a_fifth_of_a_second

fn Session.stop(edit self, how: Stop, tempo: F64) {
  match how {
    :dead => {}
    :lifted => @controls.circling.lift()
    :within_a_fifth_of_a_second => @wind_down(tempo, 0.2)
  }
}

test "however and whenever a steady pointer stops, she nearly always gets out with her count" {
  set_time_limit(600s)
  var session = Session(each(RopeKind.heavy, RopeKind.light))
  (how, tempo) = (each(Stop.all), each(0.7, 1.0, 1.5, -1.5))
  session.circle(tempo, 10.0)
  var moments = moments_of_a_turn(session, tempo, 60), escapes = 0
  for edit moment in moments {
    expect moment.doing() is :jumping(_) and moment.count() > 0
    moment.stop(how, tempo)
    if gets_out(moment) { escapes += 1 }
  }

  expect escapes >= if how == :within_a_fifth_of_a_second { 54 } else { 57 }
}

// A hand that's still moving hasn't stopped, so nobody carries the swing. This is the limit that
// README.md warns of. If she gets better, say so there.
test "heading straight for the bar often catches her, and more often the longer it takes" {
  set_time_limit(120s)
  var session = Session(each(RopeKind.heavy, RopeKind.light))
  (seconds, fewest, most) = each((0.2, 40, 50), (0.4, 20, 30), (0.8, 10, 15))
  session.circle(1.0, 10.0)
  var moments = moments_of_a_turn(session, 1.0, 60), escapes = 0
  for edit moment in moments {
    moment.head_for(Vec2 { ..moment.controls.circling.pointer, y: 260.0 }, seconds)
    moment.controls.circling.lift()
    if gets_out(moment) { escapes += 1 }
  }

  expect fewest <= escapes <= most
}

test "whatever their beat, she nearly always gets out with her count when the taps end" {
  set_time_limit(300s)
  kind = each(RopeKind.heavy, RopeKind.light)
  var escapes = 0
  for frames_apart in 20..=43 {
    var session = Session(kind)
    session.tap(20, F64(frames_apart) / 60.0)
    for _ in 0..2 {
      expect session.doing() is :jumping(_) and session.count() > 0
      if gets_out(session) { escapes += 1 }
      session.wait(F64(frames_apart) / 60.0)
      session.controls.tapping.tap()
    }
  }

  expect escapes * 20 >= 48 * 19
}

test "she gets out of an oval too, on a slow screen or a fast one" {
  set_time_limit(300s)
  (frame_rate, tempo) = (each(30.0, 144.0), each(-0.7, 1.5))
  var session = Session {
    ..Session(each(RopeKind.heavy, RopeKind.light)),
    frame_rate,
    radii: Vec2 { x: 130.0, y: 80.0 },
  }

  session.circle(tempo, 10.0)
  expect session.doing() is :jumping(_)
  expect moments_of_a_turn(session, tempo, 20).count(moment => gets_out(moment)) >= 19
}

test "she gets out if the hand stops at any point of her run in" {
  set_time_limit(300s)
  var session = Session(each(RopeKind.heavy, RopeKind.light))
  tempo = each(0.7, 1.0, 1.5)
  while not session.doing().is_in_play() { session.circle_a_frame(tempo) }
  while session.doing() is :running_in(_) {
    expect gets_out(session)
    session.circle(tempo, 0.05)
  }
}

// The hand of the player who's drawn, seen along the ropes.
fn Session.hand(self) -> Vec2 { @game.yard.hand.offset }

test "the turners keep up the swing and her jumps count, just until she's out" {
  var session = Session(each(RopeKind.heavy, RopeKind.light))
  tempo = each(0.7, -1.5)
  while not session.doing().is_in_play() { session.circle_a_frame(tempo) }
  var steady = copy session
  session.controls.circling.lift()
  while session.doing().is_in_play() {
    expect (session.hand() - steady.hand()).length() < 0.25
    session.frame()
    steady.circle_a_frame(tempo)
  }

  kept = session.count()
  session.remarks = Set()
  session.wait(0.5)
  expect kept > 0 and session.game.yard.hand.effort() < 0.1
  session.wait(20.0)
  expect session.count() == kept and session.doing() == :waiting
  expect session.remarks.all(remark => remark is :leaving | :start_turning)
}

test "nobody carries the swing while she's still waiting, and she stays out" {
  var session = Session(each(RopeKind.heavy, RopeKind.light))
  session.circle(1.0, 2.0)
  session.wait(0.2)
  stopped_at = session.hand().angle()
  for _ in 0..300 {
    session.frame()
    expect session.doing() == :waiting and session.hand().angle().is_near(stopped_at, 0.01)
  }

  expect not session.has_named_a_tangle()
}

test "a pointer that twitches after it stops doesn't keep her from getting out" {
  set_time_limit(120s)
  var session = Session(each(RopeKind.heavy, RopeKind.light))
  session.circle(1.0, 10.0)
  var moments = moments_of_a_turn(session, 1.0, 20), escapes = 0
  for edit moment in moments {
    moment.wait(0.3)
    moment.controls.circling.move_to(moment.controls.circling.pointer + Vec2 { x: 3.0 })
    if gets_out(moment) { escapes += 1 }
  }

  expect escapes >= 19
}

test "a hand that starts again is answered at once, and she still leaves" {
  set_time_limit(120s)
  var session = Session(each(RopeKind.heavy, RopeKind.light))
  new_tempo = each(1.0, -1.0)
  session.circle(1.0, 10.0)
  var moments = moments_of_a_turn(session, 1.0, 20)
  for edit moment in moments {
    before = moment.count()
    moment.wait(0.5)
    moment.circle(new_tempo, 0.15)
    for _ in 0..60 {
      was = copy moment.hand()
      moment.circle_a_frame(new_tempo)
      expect was.cross(moment.hand()) * new_tempo > 0.0
    }

    expect not moment.doing().is_in_play()
    count = moment.count()
    expect if moment.remarks.has(:tripped) { count == 0 } else { count >= before }
  }
}

// She's in after eight seconds of an arch, and not after two, or in two or three loops.
test "one stop is never a tangle, from any pace and however slowly it comes" {
  set_time_limit(600s)
  var session = Session(each(RopeKind.heavy, RopeKind.light))
  (tempo, seconds) = each((1.0, 2.0), (0.7, 8.0), (-1.0, 8.0), (1.5, 8.0), (2.4, 5.0), (-3.3, 5.0))
  slowing = each(0.0, 1.0, 3.0, 8.0)
  session.circle(tempo, seconds)
  var moments = moments_of_a_turn(session, tempo, 6)
  for edit moment in moments {
    moment.wind_down(tempo, slowing)
    moment.wait(5.0)
    expect not moment.has_named_a_tangle()
  }
}

// The ropes collapse while the pointer is still moving, and may be dropped because she's caught.
test "winding down, or making straight for the edge of the yard, is never a tangle" {
  set_time_limit(300s)
  (kind, tempo) = each((RopeKind.heavy, -0.7), (RopeKind.heavy, -1.5), (RopeKind.light, -1.5))
  (is_winding_down, seconds) = each((true, 1.5), (true, 3.0), (false, 0.3), (false, 0.8))
  var session = Session { ..Session(kind), radii: Vec2 { x: 150.0, y: 120.0 } }
  session.circle(tempo, each(2.0, 9.0))
  var moments = moments_of_a_turn(session, tempo, 30)
  for edit moment in moments {
    if is_winding_down {
      moment.wind_down(tempo, seconds)
    } else {
      moment.head_for(Vec2 { x: 200.0, y: 300.0 }, seconds)
      moment.controls.circling.lift()
    }

    moment.wait(1.0)
    expect not moment.has_named_a_tangle()
  }
}

test "one stop isn't a tangle when the turning starts again, however soon" {
  set_time_limit(600s)
  var session = Session(each(RopeKind.heavy, RopeKind.light))
  (is_by_keys, tempo) = (each(false, true), each(0.8, 1.0, 1.4))
  if is_by_keys { session.tap(16, 0.5 / tempo) } else { session.circle(tempo, 8.0) }
  for _ in 0..16 {
    session.wait(0.35)
    var resumed = copy session
    if is_by_keys { resumed.tap(16, 0.5 / tempo) } else { resumed.circle(tempo, 7.0) }
    expect not resumed.has_named_a_tangle()
  }
}

// Whether she runs in and stays in for a minute, with no stop once the hand is under way. `play` is
// given the number of each frame.
fn stays_in(take session: Session, play: fn(edit Session, Int)) -> Bool {
  for frame in 0..session.frames_in(60.0) {
    play(edit session, frame)
    if frame > 10 and session.game.yard.is_stopped { return false }
  }

  session.doing() is :jumping(_)
    and not session.remarks.has(:leaving)
    and not session.remarks.has(:tripped)
}

// A circle of 14 pixels is about the smallest that she'll jump.
test "small, slow circles are never a stop, on any screen" {
  set_time_limit(300s)
  (radius, tempo) = each((30.0, 0.7), (14.0, 0.61))
  session = Session {
    ..Session(each(RopeKind.heavy, RopeKind.light)),
    frame_rate: each(30.0, 60.0, 144.0),
    radii: Vec2 { x: radius, y: radius },
  }

  expect stays_in(session, (edit it, _) => it.circle_a_frame(tempo))
}

test "slow taps are never a stop" {
  set_time_limit(120s)
  session = Session { ..Session(each(RopeKind.heavy, RopeKind.light)), frame_rate: 30.0 }
  frames_apart = each(21, 24)
  expect stays_in(session, (edit it, frame) => {
    if frame % frames_apart == 0 { it.controls.tapping.tap() }
    it.frame()
  })
}
