// Whole games of Pepper, from the controls through to the points.
import math { tau }
import ./controls/controls { Controls }
import ./cues { Cue }
import ./game { Game }
import ./physics/vector { Vec2 }
import ./rope_kind { RopeKind }

// A game that's played by hand.
data Session {
  game: Game,
  controls: Controls = Controls(),
  frame_rate: F64 = 60.0,
  turns: F64 = 0.0,
}

fn Session.new(kind: RopeKind) -> Session { Session { game: Game(kind, false, mode: :pepper) } }

fn Session.points(self) -> Int { @game.pepper.points }
fn Session.call(self) -> Str { @game.pepper.call().label }
fn Session.word(self) -> Str { @game.pepper.advice?.word else "" }

fn Session.frame(edit self) -> List<Cue> { @game.advance(edit @controls, 0.0, 1.0 / @frame_rate) }

// One frame of circling. A mouse reports whole pixels.
fn Session.circle(edit self, tempo: F64) {
  @turns += tempo / @frame_rate
  place = Vec2.at_angle(tau * @turns) * 70.0
  @controls.circling.move_to(Vec2 { x: place.x.round(), y: place.y.round() })
  _ = @frame()
}

test "a hand that keeps to Salt scores 12, and is told to go faster at each jump after that" {
  var session = Session(:heavy)
  tempo = each(0.9, -0.9)
  for _ in 0..60 * 30 {
    session.circle(tempo)
    count = session.game.count()
    expect session.points() == min(count, 12)
    expect session.call() == if count < 12 { "Salt" } else { "Mustard" }
    expect session.word() == if count <= 12 { "" } else { "Faster" }
  }

  expect session.game.count() > 40 and session.game.best_points == 12
}

test "ten jumps near the called pace are ten points, and ten further from it are none" {
  var session = Session(each(RopeKind.heavy, RopeKind.light))
  (tempo, points, word) =
    each((0.8, 0, "Faster"), (0.85, 10, ""), (0.95, 10, ""), (1.0, 0, "Slower"))
  direction = each(1.0, -1.0)
  while session.game.count() < 10 {
    session.circle(tempo * direction)
    expect session.word() == if session.game.count() == 0 { "" } else { word }
  }

  expect session.points() == points
}

test "the ropes and the jumper do just the same in Rhyme, which has no points" {
  kind = each(RopeKind.heavy, RopeKind.light)
  var pepper = Session(kind), rhyme = Session { game: Game(kind, false) }
  for frame in 0..60 * 25 {
    tempo = if frame < 60 * 20 { 0.9 } else { -0.9 }
    pepper.circle(tempo)
    rhyme.circle(tempo)
    expect pepper.game.yard.first.points() == rhyme.game.yard.first.points()
    expect pepper.game.yard.skipping.jumper.body() == rhyme.game.yard.skipping.jumper.body()
    expect pepper.game.count() == rhyme.game.count()
  }

  expect pepper.game.best_points == 12 and rhyme.game.best_points == 0
}
