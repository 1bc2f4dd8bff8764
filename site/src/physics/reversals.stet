// Telling a hand that keeps changing direction from one that has only found its way to a circle.

// The hand has changed direction once it has gone back by this much of a turn.
const least_return = 0.375

// Coming in, curving and joining a circle can pass for three changes.
const fewest_for_a_habit = 4

// They're forgotten after this many seconds without another.
const longest_wait = 5.0

pub type Reversals {
  // Which way the hand is going, and the furthest round that it has got that way, in turns.
  direction: F64 = 1.0,
  furthest: F64 = 0.0,
  in_a_row: Int = 0,
  seconds_since_last: F64 = 0.0,
}

pub fn Reversals.new() -> Reversals { Reversals {} }

// `turns` is how far round the hand has gone in all.
pub fn Reversals.tick(edit self, turns: F64, seconds: F64) {
  @seconds_since_last += seconds
  if @seconds_since_last > longest_wait { @forget() }
  gone_back = (@furthest - turns) * @direction
  if 0.0 < gone_back < least_return { return }
  @furthest = turns
  if gone_back <= 0.0 { return }
  @direction = -@direction
  @in_a_row += 1
  @seconds_since_last = 0.0
}

pub fn Reversals.forget(edit self) { @in_a_row = 0 }
pub fn Reversals.are_a_habit(self) -> Bool { @in_a_row >= fewest_for_a_habit }
