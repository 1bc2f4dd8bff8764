// Changing ropes in the middle of a game, from the controls through to the count and the points.
import ./by_rope { ByRope }
import ./game { Game }
import ./rope_kind { RopeKind }
import ./session { Session, other_than }

fn Session.rest(edit self) {
  @controls.circling.lift()
  while @doing() != :waiting { @frame() }
}

test "while she's waiting the ropes change at once, and her next jump carries the count on" {
  kind = each(RopeKind.all)
  var session = Session.exact(kind)
  tempo = each(1.0, -1.0)
  while session.count() < 10 { session.circle_a_frame(tempo) }
  session.rest()
  (count, body) = (session.count(), session.game.yard.skipping.jumper.body())
  session.choose(other_than(kind))
  fresh = Game(other_than(kind), false)
  expect session.game.rope_kind == other_than(kind) and session.count() == count >= 10
  expect session.game.yard.first == fresh.yard.first
    and session.game.yard.second == fresh.yard.second
  expect session.game.yard.shape() == :slack and session.game.effects.first_trail.is_empty()
  expect session.game.yard.skipping.jumper.body() == body

  // She watches three turns of the new ropes before she runs in.
  session.cues.clear()
  for _ in 0..180 {
    session.circle_a_frame(tempo)
    expect session.doing() == :waiting and session.game.yard.shape() != :tangle
  }

  while session.count() == count { session.circle_a_frame(tempo) }
  expect session.cues.filter(cue => cue is not :slap(_)) == [:jump(count + 1)]
}

test "a change while she's waiting doesn't stop the taps" {
  var session = Session.exact(:heavy)
  session.controls.tapping.tap()
  session.choose(:light)
  session.frame()
  expect session.game.rope_kind == :light and not session.game.yard.is_stopped
}

test "light cord takes 50 points on to Chili, which the beat eases up to, and then to Red hot" {
  var session = Session.exact(:heavy, mode: :pepper)
  session.follow_to(50)
  session.rest()
  expect session.call() == "Pepper"
  session.choose(:light)
  expect session.points() == 50 and session.call() == "Chili" and session.game.beat.tempo == 1.5
  session.wait_frames(60)
  expect session.game.beat.tempo.is_near(1.6, 0.002)
  session.wait_frames(61)
  expect session.game.beat.tempo == 1.7
  session.follow_to(59)
  expect session.call() == "Chili"
  session.follow_to(60)
  expect session.call() == "Red hot" and not session.cues.has(:trip)
  expect session.game.history.point_shares.best == ByRope { heavy: 50, light: 10 }
}

test "heavy rope drops the beat to Pepper at once, and leaves an earlier call alone" {
  (points, before, after, tempo) =
    each((62, "Red hot", "Pepper", 1.5), (18, "Mustard", "Mustard", 1.1))
  var session = Session.exact(:light, mode: :pepper)
  session.follow_to(points)
  session.rest()
  expect session.call() == before
  session.choose(:heavy)
  expect session.points() == points and session.call() == after
  expect session.game.beat.tempo == tempo and not session.game.beat.is_rising()
  count = session.count()
  while session.count() == count { session.circle_a_frame(tempo) }
  expect session.points() == points + 1
}

// A game in which she's jumping to taps, `frames` after her tenth jump.
fn tapped_to_ten(kind: RopeKind, frames: Int) -> Session {
  var session = Session.exact(kind), left = frames, frame = 0
  while session.count() < 10 or left > 0 {
    if session.count() >= 10 { left -= 1 }
    if frame % 30 == 0 { session.controls.tapping.tap() }
    session.frame()
    frame += 1
  }

  session
}

test "a choice while she's jumping goes just as any other stop, until she's back in her place" {
  set_time_limit(120s)
  kind = each(RopeKind.all)
  var escapes = 0
  for frames in 0..60 {
    var changed = tapped_to_ten(kind, frames)
    var stopped = copy changed
    changed.choose(other_than(kind))
    stopped.controls.stop()
    start = changed.game.seconds
    while changed.doing() != :waiting {
      expect changed.game.rope_kind == kind and changed.game.chosen_rope == other_than(kind)
      expect changed.game.yard.first == stopped.game.yard.first
      changed.frame()
      stopped.frame()
      expect changed.doing() == stopped.doing() and changed.count() == stopped.count()
    }

    expect changed.game.rope_kind == other_than(kind) and changed.game.seconds < start + 3.0
    if changed.count() >= 10 { escapes += 1 }
  }

  expect escapes >= 57
}

test "choosing the ropes in hand again calls the change off, and she still hops out" {
  var session = tapped_to_ten(:heavy, 0)
  session.choose(:light)
  session.wait_frames(each(0, 10))
  expect session.doing().is_in_play()
  session.choose(:heavy)
  session.wait_frames(180)
  expect session.doing() == :waiting and session.count() >= 10 and session.game.rope_kind == :heavy
}

// That's a choice by keyboard, or by a second finger, in mid-circle.
test "she hops out even if the hand moves again before the next tick" {
  var session = Session.exact(:heavy)
  while session.count() < 10 { session.circle_a_frame(1.0) }
  wanted = each(RopeKind.all)
  session.choose(:light)
  session.choose(wanted)
  for _ in 0..2 { session.go_round(0.005) }
  expect not session.controls.is_stopped()
  for _ in 0..96 {
    if session.doing().is_in_play() { session.circle_a_frame(1.0) }
  }

  expect session.doing() == :waiting and session.count() >= 10 and session.game.rope_kind == wanted
}

test "choosing the ropes that are already in hand does nothing at all" {
  var session = tapped_to_ten(:heavy, 0)
  before = copy session
  session.choose(:heavy)
  expect session.controls == before.controls
  session.wait_frames(20)
  expect session.doing() is :jumping(_) and not session.game.yard.is_stopped
}

test "when she's caught, the ropes change once she has walked back to her place" {
  var session = Session.exact(:heavy, mode: :pepper), frames = 0
  session.follow_to(15)
  while session.doing() != :tripped {
    session.circle_a_frame(if frames / 45 % 2 == 0 { -1.1 } else { 1.1 })
    frames += 1
  }

  session.choose(:light)
  while session.doing() != :waiting {
    expect session.game.rope_kind == :heavy
    session.frame()
  }

  expect session.game.rope_kind == :light and session.game.yard.shape() == :slack
  expect session.count() == 0 and session.points() == 0 and session.call() == "Salt"
  expect session.game.history.point_shares.best.heavy >= 15
    and session.game.history.point_shares.best.light == 0
}

test "a slip on the button, and back, costs heavy rope's best nothing and earns light cord none" {
  var session = Session.exact(:heavy)
  while session.count() < 10 { session.circle_a_frame(1.0) }
  session.rest()
  session.choose(:light)
  session.wait_frames(30)
  session.choose(:heavy)
  while session.count() < 20 { session.circle_a_frame(1.0) }
  expect session.game.history.count_shares.best == ByRope { heavy: 20, light: 0 }
}

test "one change of ropes isn't a tangle when the turning starts again, however soon" {
  set_time_limit(300s)
  (kind, tempo) = (each(RopeKind.all), each(0.8, -1.0, 1.4))
  var session = Session.exact(kind)
  while session.count() < 10 { session.circle_a_frame(tempo) }
  session.choose(other_than(kind))
  for _ in 0..16 {
    var resumed = copy session
    for _ in 0..60 * 7 {
      resumed.circle_a_frame(tempo)
      expect resumed.game.yard.shape() != :tangle
    }

    expect resumed.game.rope_kind == other_than(kind)
    session.wait_frames(7)
  }
}
