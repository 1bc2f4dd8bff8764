// Timing the hand's turns as a stopwatch times laps, which gives its pace whatever shape it draws.
import math { tau }
import ./vector { Vec2 }

// How quickly the middle of the laps goes back to the middle of the hand's reach, per second.
pub const homing = 2.0

// How quickly the middle of the laps follows the aim, and how quickly the jump from one frame to
// the next is smoothed over, per second.
const following = 6.0
const smoothing = 32.0

// The middle has caught up with a hand that's this near it, as a share of the arm's reach.
const least_radius = 0.04

// The time is taken at this many marks round the middle.
const marks_per_turn = 16

// A lap that takes more than this many seconds is timed by its second half, to keep up to date.
const longest_lap = 1.6

pub type Laps {
  middle: Vec2 = Vec2 {},
  outward: Vec2 = Vec2 {},

  // How far round the hand has gone in all, in turns counterclockwise.
  pub readonly turns: F64 = 0.0,

  // The mark that it last passed, which way it was going, and how long ago that was.
  mark: F64 = 0.0,
  direction: F64 = 0.0,
  seconds_since_mark: F64 = 0.0,

  // The seconds from each mark of the last lap to the next. A halt or a turn back starts it afresh.
  splits: List<F64> = [],
}

pub fn Laps.new() -> Laps { Laps {} }

pub fn Laps.follow(edit self, aim: Vec2, seconds: F64) {
  @middle += ((aim - @middle) * following - @middle * homing) * seconds
  before = @outward
  @outward += (aim - @middle - @outward) * (smoothing * seconds)
  if @outward.length() < least_radius {
    @direction = 0.0
    @splits.clear()
    return
  }

  @turns += before.angle_to(@outward) / tau
  @seconds_since_mark += seconds
  past_mark = @turns * F64(marks_per_turn) - @mark
  if past_mark.abs() >= 1.0 { @pass_mark(past_mark.sign()) }
}

fn Laps.pass_mark(edit self, direction: F64) {
  if direction == @direction { @splits.push(@seconds_since_mark) } else { @splits.clear() }
  if @splits.size > marks_per_turn { _ = @splits.remove(0) }
  @mark += direction
  @direction = direction
  @seconds_since_mark = 0.0
}

// Radians a second over the last lap, counterclockwise, if the hand is still going round.
pub fn Laps.spin(self) -> F64? {
  by_half = 2.0 * try @seconds_for(marks_per_turn / 2)
  seconds = if by_half > longest_lap { by_half } else { try @seconds_for(marks_per_turn) }
  is_overdue = @seconds_since_mark > seconds / 5.0
  if is_overdue { none } else { @direction * tau / seconds }
}

fn Laps.seconds_for(self, marks: Int) -> F64? {
  if marks <= @splits.size { @splits[@splits.size - marks..].sum() } else { none }
}
