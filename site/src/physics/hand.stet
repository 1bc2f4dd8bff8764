// The player's turning hand, and the swing that its circles put into a rope.
import math { tau }
import ./laps { Laps }
import ./vector { Vec2, ramp }

// How quickly the hand gets to where it's aimed, and how quickly a new pace is felt, per second.
const quickness = 32.0
const feel = 3.5

// A hand that slows is felt sooner, before the ropes have had time to fall.
const speed_feel = 16.0

// A hand with less spread than this is making circles that are too small to turn a rope.
const least_spread = 0.1

// A hand with more stretch than this is drawing an oval, which takes a lap or two to learn.
const least_stretch = 0.12
const learning = 0.3

// How quickly the steady tempo follows the tempo, per second, and the greatest share of it
// that it falls behind by.
const steadying = 2.0
const furthest_behind = 0.09

pub type Hand {
  // Where it is, as a share of the arm's reach.
  pub readonly offset: Vec2 = Vec2 {},

  // A recent average of how fast it moves, whichever way, in reaches a second.
  pub readonly speed: F64 = 0.0,

  // Its tempo, without the jitter that frames and taps put into each lap.
  pub readonly steady_tempo: F64 = 0.0,

  // Recent averages of how fast it goes round the middle of its reach, and how far out it is. Both
  // are weighted by the square of the radius, so a hand near the middle hardly counts.
  sweep: F64 = 0.0,
  spread: F64 = 0.0,
  laps: Laps = Laps(),

  // An average of its direction with the angle doubled, so that an oval's two ends add up. Its
  // length is a third for one that's twice as long as it's wide, and nothing for a circle.
  stretch: Vec2 = Vec2 {},
}

pub fn Hand.new() -> Hand { Hand {} }

pub fn Hand.follow(edit self, aim: Vec2, seconds: F64) {
  next = @offset + (aim.limited_to(1.0) - @offset) * (quickness * seconds)
  radius_squared = @offset.length() * next.length()
  spin = @offset.cross(next).atan2(@offset.dot(next).abs()) / seconds
  @sweep += (spin * radius_squared - @sweep) * feel * seconds
  @spread += (radius_squared - @spread) * feel * seconds
  @speed += ((next - @offset).length() / seconds - @speed) * speed_feel * seconds
  @offset = next
  @laps.follow(aim, seconds)
  if @timed_spin() is not none {
    @stretch += (Vec2.at_angle(2.0 * @offset.angle()) - @stretch) * (learning * seconds)
  }

  tempo = @tempo()
  behind = (tempo - @steady_tempo).clamp(-furthest_behind * tempo, furthest_behind * tempo)
  @steady_tempo = tempo - behind * (1.0 - steadying * seconds)
}

// This needs no whole lap, so it's quick to tell a start or a stop, but it's too slow for an oval.
// Shaking to and fro goes round neither way, and gives zero.
fn Hand.felt_spin(self) -> F64 { @sweep / max(@spread, least_spread) }

// The last lap's spin, unless the hand now feels nothing like it.
fn Hand.timed_spin(self) -> F64? {
  timed = try @laps.spin()
  if 0.3 < @felt_spin() / timed < 2.0 { timed } else { none }
}

// Radians a second, counterclockwise. A circle goes by feel, which answers a change sooner.
pub fn Hand.spin(self) -> F64 {
  is_oval = @stretch.length() > least_stretch
  if is_oval and @timed_spin() is some(timed) { timed } else { @felt_spin() }
}

// Turns a second, in either direction.
pub fn Hand.tempo(self) -> F64 {
  if @spread < least_spread { 0.0 } else { (@timed_spin() else @felt_spin()).abs() / tau }
}

// How far round it has gone in all, in turns counterclockwise.
pub fn Hand.turns(self) -> F64 { @laps.turns }

// Whether it has just gone round one way, and is still going.
pub fn Hand.is_circling(self) -> Bool { @laps.spin() is not none }

// How much swing the hand is giving, from 0 to 1. Small or slow circles give little.
pub fn Hand.effort(self) -> F64 {
  ramp(@spin().abs() / tau, 0.25, 0.65) * ramp(@offset.length(), 0.1, 0.5)
}
