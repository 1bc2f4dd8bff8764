// Whole games of Pepper, from the controls through to the points.
import ./controls/controls { Controls }
import ./game { Game, Mode }
import ./rope_kind { RopeKind }
import ./session { Session, Way }

fn Session.word(self) -> Str { @game.pepper.advice?.word else "" }

test "a hand that keeps to Salt scores 12, and is told to go faster at each jump after that" {
  var session = Session(:heavy, mode: :pepper)
  tempo = each(0.9, -0.9)
  for _ in 0..60 * 30 {
    session.circle_a_frame(tempo)
    count = session.count()
    expect session.points() == min(count, 12)
    expect session.call() == if count < 12 { "Salt" } else { "Mustard" }
    expect session.word() == if count <= 12 { "" } else { "Faster" }
  }

  expect session.count() > 40 and session.game.history.best_points == 12
}

test "ten jumps near the called pace are ten points, and ten further from it are none" {
  var session = Session(each(RopeKind.heavy, RopeKind.light), mode: :pepper)
  (tempo, points, word) =
    each((0.8, 0, "Faster"), (0.85, 10, ""), (0.95, 10, ""), (1.0, 0, "Slower"))
  direction = each(1.0, -1.0)
  while session.count() < 10 {
    session.circle_a_frame(tempo * direction)
    expect session.word() == if session.count() == 0 { "" } else { word }
  }

  expect session.points() == points
}

test "the ropes and the jumper do just the same in Rhyme, which has no points" {
  kind = each(RopeKind.heavy, RopeKind.light)
  var pepper = Session(kind, mode: :pepper), rhyme = Session(kind)
  for frame in 0..60 * 25 {
    tempo = if frame < 60 * 20 { 0.9 } else { -0.9 }
    pepper.circle_a_frame(tempo)
    rhyme.circle_a_frame(tempo)
    expect pepper.game.yard.first.points() == rhyme.game.yard.first.points()
    expect pepper.game.yard.skipping.jumper.body() == rhyme.game.yard.skipping.jumper.body()
    expect pepper.count() == rhyme.count()
  }

  expect pepper.game.history.best_points == 12 and rhyme.game.history.best_points == 0
}

test "a hand that follows the beat takes her through every call without her leaving" {
  set_time_limit(300s)
  (kind, way) = (each(RopeKind.heavy, RopeKind.light), each(Way.all))
  var session = Session { ..Session(kind, mode: :pepper), frame_rate: each(30.0, 60.0, 144.0) }
  var calls = List<(Int, Text)>(), has_run_in = false

  // The hand can start anywhere in the beat's turn.
  session.wait(each(0.0, 0.3, 0.7))
  while session.game.seconds < 60.0 {
    session.follow_a_frame(way)
    is_in = session.doing() is :running_in(_) | :jumping(_)
    expect is_in or (session.doing() == :waiting and not has_run_in)
    has_run_in = is_in
    if calls.last()?.1 != session.call() { calls.push((session.points(), session.call())) }
    if session.game.seconds >= 45.0 { expect session.points() >= 48 }
  }

  both: List<(Int, Text)> = [(0, "Salt"), (12, "Mustard"), (24, "Vinegar"), (36, "Pepper")]
  expect calls == if kind == :heavy { both } else { both + [(48, "Chili"), (60, "Red hot")] }
  expect session.points() > 72
}

test "a rest keeps the points and the call, and they go on from there" {
  set_time_limit(120s)
  (kind, way) = (each(RopeKind.heavy, RopeKind.light), each(Way.all))
  var session = Session(kind, mode: :pepper)
  points = each(18, 42, 66)
  session.follow_to(points, way: way)

  // From the later of these moments, she has one more rope to jump on her way out.
  count = session.count()
  for _ in 0..each(0, 10) { session.follow_a_frame(way) }
  session.controls.stop()
  call: Text = session.call()
  for _ in 0..60 * 4 {
    session.frame()
    expect session.points() == points and session.word() == ""
  }

  expect session.doing() == :waiting and session.count() >= count and session.call() == call
  while session.points() == points { session.follow_a_frame(way) }
  expect session.points() == points + 1
}

test "a touch takes the points, the call and the beat straight back to Salt, and leaves the best" {
  var session = Session(:heavy, mode: :pepper)
  session.follow_to(15)
  var highest = 0, frames = 0
  while session.doing() != :tripped {
    highest = max(highest, session.points())
    session.circle_a_frame(if frames / 45 % 2 == 0 { -1.1 } else { 1.1 })
    frames += 1
  }

  expect session.count() == 0 and session.points() == 0 and session.call() == "Salt"
  expect session.game.beat.tempo == 0.9 and session.game.history.best_points == highest >= 15
}

test "a demonstration follows the beat, whatever pace its dot was left at" {
  var game = Game(each(RopeKind.heavy, RopeKind.light), true, mode: :pepper), controls = Controls()
  for _ in 0..60 * 45 { _ = game.advance(edit controls, 3.8, 1.0 / 60.0) }
  expect game.pepper.points > 60 and game.yard.hand.gauge_tempo().is_near(game.beat.tempo, 0.02)
}

test "each pulse of the beat is heard, even with the hand at rest, and Rhyme has none" {
  (mode, pulses) = each((Mode.pepper, 18), (Mode.rhyme, 0))
  var session = Session(:heavy, mode: mode)
  session.wait_frames(605)
  expect session.cues.count(cue => cue == :pulse) == pulses
}

// The rhyme has her turn her back, and put her hands above her head.
test "she acts the rhyme out, and its tune is sung, only in Rhyme" {
  mode = each(Mode.all)
  var game = Game(:heavy, true, mode: mode), controls = Controls()
  var is_sung = false, has_turned = false, has_reached_up = false
  while game.count() < 24 {
    if game.advance(edit controls, 1.0, 1.0 / 60.0).any(cue => cue is :jump(_)) { is_sung = true }
    if game.effects.manner.heading.sin() > 0.5 { has_turned = true }
    if game.effects.manner.hand.y > 0.2 { has_reached_up = true }
  }

  expect [is_sung, has_turned, has_reached_up] == [mode == :rhyme; 3]
}
