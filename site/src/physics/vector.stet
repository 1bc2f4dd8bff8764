// A point or a direction in a plane, with y pointing up.
pub data Vec2 { x: F64 = 0.0, y: F64 = 0.0 }
pub Vec2 is vector

// The unit vector at this many radians counterclockwise from the x axis.
pub fn Vec2.at_angle(angle: F64) -> Vec2 { Vec2 { x: angle.cos(), y: angle.sin() } }

pub fn Vec2.dot(self, other: Vec2) -> F64 { @x * other.x + @y * other.y }
pub fn Vec2.cross(self, other: Vec2) -> F64 { @x * other.y - @y * other.x }
pub fn Vec2.length(self) -> F64 { @dot(self).sqrt() }
pub fn Vec2.angle(self) -> F64 { @y.atan2(@x) }
pub fn Vec2.angle_to(self, other: Vec2) -> F64 { @cross(other).atan2(@dot(other)) }

pub fn Vec2.limited_to(self, length: F64) -> Vec2 {
  if @length() <= length { self } else { self * (length / @length()) }
}

// A place in the yard, in meters. x runs from the player to the partner, y is up, and z runs across
// the ropes, away from the viewer.
pub data Vec3 { x: F64 = 0.0, y: F64 = 0.0, z: F64 = 0.0 }
pub Vec3 is vector

pub fn Vec3.dot(self, other: Vec3) -> F64 { @x * other.x + @y * other.y + @z * other.z }
pub fn Vec3.length(self) -> F64 { @dot(self).sqrt() }
pub fn Vec3.toward(self, other: Vec3, share: F64) -> Vec3 { self + (other - self) * share }

pub fn Vec3.limited_to(self, length: F64) -> Vec3 {
  if @length() <= length { self } else { self * (length / @length()) }
}

// Hands and ropes turn in the plane that stands across the yard.
pub fn Vec2.across_yard(self) -> Vec3 { Vec3 { y: @y, z: @x } }
pub fn Vec3.seen_along_ropes(self) -> Vec2 { Vec2 { x: @z, y: @y } }

// Rises smoothly from 0 at `low` to 1 at `high`.
pub fn ramp(value: F64, low: F64, high: F64) -> F64 {
  share = ((value - low) / (high - low)).clamp(0.0, 1.0)
  share * share * (3.0 - 2.0 * share)
}
