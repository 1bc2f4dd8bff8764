// A helper that plays a game by pointer or taps, with no page around it.
import math { tau }
import random { Rng }
import ./controls/controls { Controls }
import ./game { Game, Mode }
import ./physics/shape { Shape }
import ./physics/vector { Vec2 }
import ./remark { Remark }
import ./rope_kind { RopeKind }
import ./rules/jumper { Doing }

// A game that's played by hand, with all that she has said in it and the gauge has read.
pub data Session {
  game: Game,
  controls: Controls = Controls(),
  frame_rate: F64 = 60.0,

  // Half the width and height of the pointer's path, in pixels, the radians that it's tilted by,
  // and how far round it has got. Its middle is at zero.
  radii: Vec2 = Vec2 { x: 70.0, y: 70.0 },
  tilt: F64 = 0.0,
  turns: F64 = 0.0,
  remarks: Set<Remark> = Set(),
  shapes: Set<Shape> = Set(),
}

pub fn Session.new(kind: RopeKind, mode: Mode = :rhyme) -> Session {
  Session { game: Game(kind, false, mode: mode) }
}

pub fn between(edit rng: Rng, low: F64, high: F64) -> F64 { low + (high - low) * rng.float() }

pub fn either_way(edit rng: Rng) -> F64 {
  if rng.below(2) == 0 { 1.0 } else { -1.0 }
}

// Someone who draws a circle or an oval that's at least 40 pixels across, and at most twice as long
// as it's wide. Many are at those limits.
pub fn Session.drawn(edit rng: Rng, mode: Mode = :rhyme) -> Session {
  radius = max(between(edit rng, -20.0, 130.0), 20.0)
  stretch = between(edit rng, 0.7, 2.7).clamp(1.0, 2.0)
  Session {
    ..Session(RopeKind.all[rng.below(2)], mode: mode),
    frame_rate: [30.0, 60.0, 144.0][rng.below(3)],
    radii: Vec2 { x: radius * stretch, y: radius },
    tilt: between(edit rng, 0.0, tau),
    turns: rng.float(),
  }
}

pub fn Session.doing(self) -> Doing { @game.yard.skipping.jumper.doing }

pub fn Session.frames_in(self, seconds: F64) -> Int {
  (seconds * @frame_rate).round().to_int_clamped()
}

// The chalkboard goes by the gauge, so this covers it too.
pub fn Session.has_named_a_tangle(self) -> Bool { @shapes.has(:tangle) or @remarks.has(:tangled) }

pub fn Session.frame(edit self) {
  _ = @game.advance(edit @controls, 0.0, 1.0 / @frame_rate)
  @remarks.add(@game.effects.remark)
  @shapes.add(@game.yard.shape())
}

pub fn Session.wait(edit self, seconds: F64) {
  for _ in 0..@frames_in(seconds) { @frame() }
}

// Where the pointer is on its path.
pub fn Session.place(self) -> Vec2 {
  Vec2.at_angle(@tilt) * (@radii.x * (tau * @turns).cos())
    + Vec2 { x: -@tilt.sin(), y: @tilt.cos() } * (@radii.y * (tau * @turns).sin())
}

// One frame of circling. A mouse reports whole pixels.
pub fn Session.move(edit self, tempo: F64) {
  @turns += tempo / @frame_rate
  @controls.circling.move_to(Vec2 { x: @place().x.round(), y: @place().y.round() })
  @frame()
}

pub fn Session.circle(edit self, tempo: F64, seconds: F64) {
  for _ in 0..@frames_in(seconds) { @move(tempo) }
}

pub fn Session.wind_down(edit self, tempo: F64, seconds: F64) {
  frames = @frames_in(seconds)
  for frame in 0..frames { @move(tempo * (1.0 - (F64(frame) + 0.5) / F64(frames))) }
}

pub fn Session.head_for(edit self, point: Vec2, seconds: F64) {
  frames = @frames_in(seconds)
  step = (point - @controls.circling.pointer) / F64(frames)
  for _ in 0..frames {
    @controls.circling.move_to(@controls.circling.pointer + step)
    @frame()
  }
}

// The pointer comes into the yard at `point`, and goes straight to its path.
pub fn Session.come_in_from(edit self, point: Vec2, seconds: F64) {
  @controls.circling.lift()
  @controls.circling.move_to(point)
  @head_for(@place(), seconds)
}

// This ends on the last tap.
pub fn Session.tap(edit self, times: Int, seconds_apart: F64) {
  for i in 0..times {
    if i > 0 { @wait(seconds_apart) }
    @controls.tapping.tap()
  }
}
