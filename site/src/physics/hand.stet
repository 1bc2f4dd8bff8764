// The player's turning hand, and the swing that its circles put into a rope.
import math { tau }
import ./vector { Vec2, ramp }

// How quickly the hand gets to where it's aimed, and how quickly a new pace is felt, per second.
const quickness = 32.0
const feel = 3.5

// A hand that slows is felt sooner, before the ropes have had time to fall.
const speed_feel = 16.0

pub type Hand {
  // Where it is, as a share of the arm's reach.
  pub readonly offset: Vec2 = Vec2 {},

  // A recent average of how fast it moves, whichever way, in reaches a second.
  pub readonly speed: F64 = 0.0,

  // Recent averages of how fast it goes round the middle of its reach, and how far out it is. Both
  // are weighted by the square of the radius, so a hand near the middle hardly counts.
  sweep: F64 = 0.0,
  spread: F64 = 0.0,
}

pub fn Hand.new() -> Hand { Hand {} }

pub fn Hand.follow(edit self, aim: Vec2, seconds: F64) {
  next = @offset + (aim.limited_to(1.0) - @offset) * (quickness * seconds)
  radius_squared = @offset.length() * next.length()
  spin = @offset.cross(next).atan2(@offset.dot(next).abs()) / seconds
  @sweep += (spin * radius_squared - @sweep) * feel * seconds
  @spread += (radius_squared - @spread) * feel * seconds
  @speed += ((next - @offset).length() / seconds - @speed) * speed_feel * seconds
  @offset = next
}

// Radians a second, counterclockwise. Shaking to and fro goes round neither way, and gives zero.
pub fn Hand.spin(self) -> F64 { @sweep / max(@spread, 0.1) }

// Turns a second, in either direction.
pub fn Hand.tempo(self) -> F64 { @spin().abs() / tau }

// How much swing the hand is giving, from 0 to 1. Small or slow circles give little.
pub fn Hand.effort(self) -> F64 {
  ramp(@tempo(), 0.25, 0.65) * ramp(@offset.length(), 0.1, 0.5)
}
