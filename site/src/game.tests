fn Game.play(edit self, edit controls: Controls, tempo: F64, frames: Int, rate: F64) -> List<Cue> {
  var cues = List<Cue>()
  for _ in 0..frames { cues.extend(@advance(edit controls, tempo, 1.0 / rate)) }
  cues
}

test "each jump is heard once, along with one slap" {
  var game = Game(each(RopeKind.heavy, RopeKind.light), true), controls = Controls()
  _ = game.play(edit controls, 1.0, 480, 60.0)
  before = game.count()
  cues = game.play(edit controls, 1.0, 120, 60.0)
  expect cues.filter(cue => cue is :jump(_)) == List.filled_by(4, i => Cue.jump(before + i + 1))
  expect cues.count(cue => cue is :slap(_)) == 4 and not cues.has(:trip)
}

test "dropping the ropes on her is heard once, and resets the count" {
  var game = Game(:heavy, false), controls = Controls()
  var trips = 0
  for _ in 0..20 {
    controls.tapping.tap()
    _ = game.play(edit controls, 0.0, 27, 60.0)
  }

  // Hurrying all at once breaks the arch while she's still inside it.
  expect game.count() > 0
  for _ in 0..10 {
    controls.tapping.tap()
    trips += game.play(edit controls, 0.0, 8, 60.0).count(cue => cue == :trip)
  }

  expect trips == 1 and game.count() == 0
}

test "the game goes the same way on a slow screen and a fast one" {
  var slow = Game(:heavy, true), fast = Game(:heavy, true)
  var slow_controls = Controls(), fast_controls = Controls()
  slow_cues = slow.play(edit slow_controls, 1.1, 30 * 8, 30.0)
  fast_cues = fast.play(edit fast_controls, 1.1, 144 * 8, 144.0)
  expect slow_cues == fast_cues and slow.count() == fast.count() and slow.count() > 0
}
