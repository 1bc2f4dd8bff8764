// What happens when the player stops turning, from the controls through to the count.
import ./controls/controls { Controls }
import ./game { Game }
import ./remark { Remark }
import ./rope_kind { RopeKind }
import ./rules/jumper { Doing }

// A game that's played by hand, and all that she has said in it.
data Session {
  game: Game,
  controls: Controls = Controls(),
  frame_rate: F64 = 60.0,
  remarks: Set<Remark> = Set(),
}

fn Session.new(kind: RopeKind) -> Session { Session { game: Game(kind, false) } }

fn Session.doing(self) -> Doing { @game.yard.skipping.jumper.doing }
fn Session.frames_in(self, seconds: F64) -> Int { (seconds * @frame_rate).round().to_int_clamped() }

fn Session.frame(edit self) {
  _ = @game.advance(edit @controls, 0.0, 1.0 / @frame_rate)
  @remarks.add(@game.effects.remark)
}

fn Session.wait(edit self, seconds: F64) {
  for _ in 0..@frames_in(seconds) { @frame() }
}

// This ends on the last tap.
fn Session.tap(edit self, times: Int, seconds_apart: F64) {
  for i in 0..times {
    if i > 0 { @wait(seconds_apart) }
    @controls.tapping.tap()
  }
}

test "she gets out with her count when the taps end, and adds to it when they begin again" {
  var session = Session(:heavy)
  session.tap(30, 0.5)
  at_last_tap = session.game.count()
  session.wait(5.0)
  kept = session.game.count()
  expect session.doing() == :waiting and not session.remarks.has(:tripped)
  expect kept >= at_last_tap > 15 and session.game.yard.shape() == :slack

  session.wait(10.0)
  expect session.game.count() == kept
  for frame in 0..session.frames_in(10.0) {
    if frame % 30 == 0 { session.controls.tapping.tap() }
    session.frame()
    if frame == session.frames_in(8.0) { expect session.doing().is_in_play() }
    if session.game.count() != kept { break }
  }

  expect session.game.count() == kept + 1
}
