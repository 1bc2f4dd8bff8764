// The player's turning hand, and the pace that it's going at.
//
// The pace is measured in two ways. Feel answers a change at once, but is only true for a circle.
// Laps is true for any shape, but takes a lap to answer. Each user has the mix that suits it:
//
// - The ropes' swing goes by `swing_spin`. It has to keep up with the hand, so it's by feel, and
//   only an oval's is by laps.
// - The gauge and her advice go by `gauge_tempo`. That has to be true, so it's by laps whenever
//   there's one to trust. The gauge's needle eases toward it, in effects.stet.
// - The number of loops goes by `loops_tempo`. That's the gauge's without the jitter that frames
//   and taps put into each lap, which would make the loops flicker.
//
// A spin is in radians a second, counterclockwise. A tempo is in turns a second, either way.
import math { tau }
import ./feel { Feel }
import ./laps { Laps }
import ./vector { Vec2, ramp }

// How quickly the hand gets to where it's aimed, per second.
const quickness = 32.0

// How quickly `speed` follows the hand, per second. A hand that slows has to be noticed before the
// ropes have had time to fall.
const speed_feel = 16.0

// A hand with more stretch than this is drawing an oval, which takes a lap or two to learn.
const least_stretch = 0.12
const learning = 0.3

// A lap is trusted while the felt spin is between these shares of it. A steady circle feels like 1,
// and an oval three times as long as it's wide like 0.6. Half of that is a hand that has slowed,
// turned back or is only shaking, and twice a circle's is one that has left its last lap behind.
const least_felt_share = 0.3
const most_felt_share = 2.0

// How quickly the loops' tempo follows the gauge's, per second, and the greatest share of it that
// it falls behind by.
const steadying = 2.0
const furthest_behind = 0.09

pub type Hand {
  // Where it is, as a share of the arm's reach.
  pub readonly offset: Vec2 = Vec2 {},

  // A recent average of how fast it moves, whichever way, in reaches a second.
  pub readonly speed: F64 = 0.0,
  pub readonly loops_tempo: F64 = 0.0,
  feel: Feel = Feel(),
  laps: Laps = Laps(),

  // An average of its direction with the angle doubled, so that an oval's two ends add up. Its
  // length is a third for one that's twice as long as it's wide, and nothing for a circle.
  stretch: Vec2 = Vec2 {},
}

pub fn Hand.new() -> Hand { Hand {} }

pub fn Hand.follow(edit self, aim: Vec2, seconds: F64) {
  next = @offset + (aim.limited_to(1.0) - @offset) * (quickness * seconds)
  @feel.follow(@offset, next, seconds)
  @speed += ((next - @offset).length() / seconds - @speed) * speed_feel * seconds
  @offset = next
  @laps.follow(aim, seconds)
  if @trusted_lap() is not none {
    @stretch += (Vec2.at_angle(2.0 * @offset.angle()) - @stretch) * (learning * seconds)
  }

  tempo = @gauge_tempo()
  behind = (tempo - @loops_tempo).clamp(-furthest_behind * tempo, furthest_behind * tempo)
  @loops_tempo = tempo - behind * (1.0 - steadying * seconds)
}

// The last lap's spin, unless the hand now feels nothing like it.
fn Hand.trusted_lap(self) -> F64? {
  lap = try @laps.spin()
  if least_felt_share < @feel.spin() / lap < most_felt_share { lap } else { none }
}

pub fn Hand.swing_spin(self) -> F64 {
  is_oval = @stretch.length() > least_stretch
  if is_oval and @trusted_lap() is some(lap) { lap } else { @feel.spin() }
}

pub fn Hand.gauge_tempo(self) -> F64 {
  if @feel.is_too_small() { 0.0 } else { (@trusted_lap() else @feel.spin()).abs() / tau }
}

// How far round it has gone in all, in turns counterclockwise.
pub fn Hand.turns(self) -> F64 { @laps.turns }

// Whether it has just gone round one way, and is still going.
pub fn Hand.is_circling(self) -> Bool { @laps.spin() is not none }

// How much swing the hand is giving, from 0 to 1. Small or slow circles give little.
pub fn Hand.effort(self) -> F64 {
  ramp(@swing_spin().abs() / tau, 0.25, 0.65) * ramp(@offset.length(), 0.1, 0.5)
}
