// Turning by pointer. The player can circle anywhere, and drift as they go, since the middle of
// their circles is taken to be wherever the pointer has been lately.
import math { tau }
import ../physics/laps
import ../physics/vector { Vec2 }

// A circle of this many pixels' radius is a full swing of the arm.
const full_radius = 36.0

// How quickly the middle of the circles drifts toward the pointer, per second.
const drift = 2.0

// The laps' middle has to go home at the same rate, so that a pointer that came from far off leaves
// no trace in the pace.
expect drift == laps.homing

// How quickly past turns are forgotten, per second.
const forgetting = 0.45

// The pointer is at rest once it has kept within this many pixels of one spot for this many
// seconds. Any longer, and a quick arch would fall in before the turners could carry it.
const rest_radius = 1.5
const rest_seconds = 0.06

pub type Circling {
  // These are in pixels on the screen.
  pub readonly pointer: Vec2 = Vec2 {},
  pub readonly middle: Vec2 = Vec2 {},
  is_lifted: Bool = true,
  recent_radians: F64 = 0.0,
  spot: Vec2 = Vec2 {},
  seconds_at_spot: F64 = rest_seconds,
  has_just_moved: Bool = false,
}

pub fn Circling.new() -> Circling { Circling {} }

pub fn Circling.move_to(edit self, point: Vec2) {
  // A pointer that comes back somewhere else mustn't yank the hand there.
  if @is_lifted {
    @middle += point - @pointer
    @spot = point
  } else if (point - @spot).length() > rest_radius {
    @spot = point
    @seconds_at_spot = 0.0
    @has_just_moved = true
  }

  (before, after) = (@pointer - @middle, point - @middle)
  if not @is_lifted and min(before.length(), after.length()) > full_radius / 4.0 {
    @recent_radians += before.angle_to(after)
  }

  @pointer = point
  @is_lifted = false
}

// The finger has come off the screen, or the mouse has left the yard.
pub fn Circling.lift(edit self) {
  @is_lifted = true
  @seconds_at_spot = rest_seconds
}

// A pointer is only heard from between frames, and can miss one. So however slow the screen is, a
// rest takes two frames without a move. A coarse clock also gives frames that take no time, and
// those don't count.
pub fn Circling.begin_frame(edit self, seconds: F64) {
  if not @has_just_moved { @seconds_at_spot += min(seconds, rest_seconds / 2.0) }
  if seconds > 0.0 { @has_just_moved = false }
}

pub fn Circling.is_at_rest(self) -> Bool { @seconds_at_spot >= rest_seconds }

// Whether the pointer has been going round, and not just passing by.
pub fn Circling.has_gone_round(self) -> Bool { @recent_radians.abs() > tau }

pub fn Circling.forget_turns(edit self) { @recent_radians = 0.0 }

pub fn Circling.tick(edit self, seconds: F64) {
  @middle += (@pointer - @middle) * (drift * seconds)
  @recent_radians *= 1.0 - forgetting * seconds
}

// Down the screen is down in the yard, and right is toward the viewer, so both axes are flipped.
pub fn Circling.aim(self) -> Vec2 { (@middle - @pointer) / full_radius }
