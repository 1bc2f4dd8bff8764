// The simulated player, who plays a game by pointer or taps, with no page around it.
import math { tau }
import random { Rng }
import ./controls/controls { Controls }
import ./cues { Cue }
import ./game { Game, Mode }
import ./physics/shape { Shape }
import ./physics/vector { Vec2 }
import ./remark { Remark }
import ./rope_kind { RopeKind }
import ./rules/jumper { Doing }

// A game that's played by hand, with all that she has said in it, the gauge has read and has been
// heard. Its methods take seconds, unless they're named for frames.
pub data Session {
  game: Game,
  controls: Controls = Controls(),
  frame_rate: F64 = 60.0,

  // Half the width and height of the pointer's path, in pixels, the radians that it's tilted by,
  // and how far round it has got. Its middle is at zero.
  radii: Vec2 = Vec2 { x: 70.0, y: 70.0 },
  tilt: F64 = 0.0,
  turns: F64 = 0.0,

  // Whether its circles are rounded to whole pixels, as a mouse's are.
  is_on_whole_pixels: Bool = true,
  remarks: Set<Remark> = Set(),
  shapes: Set<Shape> = Set(),
  cues: List<Cue> = [],
}

pub fn Session.new(kind: RopeKind, mode: Mode = :rhyme) -> Session {
  Session { game: Game(kind, false, mode: mode) }
}

// Someone whose pointer is just where they mean it to be, even between two pixels.
pub fn Session.exact(kind: RopeKind, mode: Mode = :rhyme) -> Session {
  Session { ..Session(kind, mode: mode), is_on_whole_pixels: false }
}

pub fn other_than(kind: RopeKind) -> RopeKind {
  if kind == :heavy { :light } else { :heavy }
}

pub fn between(edit rng: Rng, low: F64, high: F64) -> F64 { low + (high - low) * rng.float() }

pub fn either_way(edit rng: Rng) -> F64 {
  if rng.below(2) == 0 { 1.0 } else { -1.0 }
}

// Someone who draws a circle or an oval that's at least 40 pixels across, and at most twice as long
// as it's wide. Many are at those limits.
pub fn Session.drawn(edit rng: Rng, mode: Mode = :rhyme) -> Session {
  radius = max(between(edit rng, -20.0, 130.0), 20.0)
  stretch = between(edit rng, 0.7, 2.7).clamp(1.0, 2.0)
  Session {
    ..Session(RopeKind.all[rng.below(2)], mode: mode),
    frame_rate: [30.0, 60.0, 144.0][rng.below(3)],
    radii: Vec2 { x: radius * stretch, y: radius },
    tilt: between(edit rng, 0.0, tau),
    turns: rng.float(),
  }
}

pub fn Session.count(self) -> Int { @game.count() }
pub fn Session.points(self) -> Int { @game.pepper.points }
pub fn Session.call(self) -> Str { @game.pepper.call().label }
pub fn Session.doing(self) -> Doing { @game.yard.skipping.jumper.doing }

pub fn Session.frames_in(self, seconds: F64) -> Int {
  (seconds * @frame_rate).round().to_int_clamped()
}

// The chalkboard goes by the gauge, so this covers it too.
pub fn Session.has_named_a_tangle(self) -> Bool { @shapes.has(:tangle) or @remarks.has(:tangled) }

pub fn Session.choose(edit self, kind: RopeKind) { @game.choose_rope(edit @controls, kind) }

pub fn Session.frame(edit self) {
  @cues.extend(@game.advance(edit @controls, 0.0, 1.0 / @frame_rate))
  @remarks.add(@game.effects.remark)
  @shapes.add(@game.yard.shape())
}

pub fn Session.wait_frames(edit self, frames: Int) {
  for _ in 0..frames { @frame() }
}

pub fn Session.wait(edit self, seconds: F64) { @wait_frames(@frames_in(seconds)) }

// Where the pointer is on its path.
pub fn Session.place(self) -> Vec2 {
  Vec2.at_angle(@tilt) * (@radii.x * (tau * @turns).cos())
    + Vec2 { x: -@tilt.sin(), y: @tilt.cos() } * (@radii.y * (tau * @turns).sin())
}

pub fn Session.point_at(edit self, point: Vec2) {
  pixel = Vec2 { x: point.x.round(), y: point.y.round() }
  @controls.circling.move_to(if @is_on_whole_pixels { pixel } else { point })
}

// This moves the pointer along its path, and takes no time.
pub fn Session.go_round(edit self, turns: F64) {
  @turns += turns
  @point_at(@place())
}

pub fn Session.circle_a_frame(edit self, tempo: F64) {
  @go_round(tempo / @frame_rate)
  @frame()
}

pub fn Session.circle(edit self, tempo: F64, seconds: F64) {
  for _ in 0..@frames_in(seconds) { @circle_a_frame(tempo) }
}

pub fn Session.wind_down(edit self, tempo: F64, seconds: F64) {
  frames = @frames_in(seconds)
  for frame in 0..frames {
    @circle_a_frame(tempo * (1.0 - (F64(frame) + 0.5) / F64(frames)))
  }
}

pub fn Session.head_for(edit self, point: Vec2, seconds: F64) {
  frames = @frames_in(seconds)
  step = (point - @controls.circling.pointer) / F64(frames)
  for _ in 0..frames {
    @controls.circling.move_to(@controls.circling.pointer + step)
    @frame()
  }
}

// The pointer comes into the yard at `point`, and goes straight to its path.
pub fn Session.come_in_from(edit self, point: Vec2, seconds: F64) {
  @controls.circling.lift()
  @controls.circling.move_to(point)
  @head_for(@place(), seconds)
}

// This ends on the last tap.
pub fn Session.tap(edit self, times: Int, seconds_apart: F64) {
  for i in 0..times {
    if i > 0 { @wait(seconds_apart) }
    @controls.tapping.tap()
  }
}

pub type Way = clockwise | counterclockwise | taps

// One frame of following Pepper's beat.
pub fn Session.follow_a_frame(edit self, way: Way) {
  match way {
    :clockwise => @circle_a_frame(@game.beat.tempo)
    :counterclockwise => @circle_a_frame(-@game.beat.tempo)
    :taps => {
      heard = @cues.size
      @frame()
      if @cues[heard..].has(:pulse) { @controls.tapping.tap() }
    }
  }
}

pub fn Session.follow_to(edit self, points: Int, way: Way = :clockwise) {
  while @points() < points { @follow_a_frame(way) }
}
