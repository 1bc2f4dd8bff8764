// Feeling the hand's spin from the area that it sweeps. That needs no whole lap, so it's quick to
// tell a start or a stop, but it reads too slow for an oval.
import ./vector { Vec2 }

// How quickly a new pace is felt, per second.
const sensitivity = 3.5

// A hand with less spread than this is making circles that are too small to turn a rope.
const least_spread = 0.1

// Recent averages of how fast the hand goes round the middle of its reach, and how far out it is.
// Both are weighted by the square of the radius, so a hand near the middle hardly counts.
pub type Feel { sweep: F64 = 0.0, spread: F64 = 0.0 }

pub fn Feel.new() -> Feel { Feel {} }

pub fn Feel.follow(edit self, from: Vec2, to: Vec2, seconds: F64) {
  radius_squared = from.length() * to.length()
  spin = from.cross(to).atan2(from.dot(to).abs()) / seconds
  @sweep += (spin * radius_squared - @sweep) * sensitivity * seconds
  @spread += (radius_squared - @spread) * sensitivity * seconds
}

// Radians a second, counterclockwise. Shaking to and fro goes round neither way, and gives zero.
pub fn Feel.spin(self) -> F64 { @sweep / max(@spread, least_spread) }

pub fn Feel.is_too_small(self) -> Bool { @spread < least_spread }
