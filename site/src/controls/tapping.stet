// Turning by keyboard. Each tap is half a turn, so there's one for each rope that hits the ground.

// After this many seconds without a tap, the player has stopped.
const longest_wait = 1.0

// Nobody taps faster than this on purpose, so two keys that go down together are one tap.
const shortest_wait = 0.08

// The pace of the first tap, before there's a second to measure against.
const first_tempo = 0.9

pub type Tapping { pace: F64 = first_tempo, seconds_since_tap: F64 = longest_wait }

pub fn Tapping.new() -> Tapping { Tapping {} }

pub fn Tapping.tap(edit self) {
  wait = @seconds_since_tap
  if wait < shortest_wait { return }
  @pace = if wait >= longest_wait { first_tempo } else { @pace + (0.5 / wait - @pace) * 0.45 }
  @seconds_since_tap = 0.0
}

pub fn Tapping.stop(edit self) { @seconds_since_tap = longest_wait }

pub fn Tapping.tick(edit self, seconds: F64) { @seconds_since_tap += seconds }

// Turns a second, for as long as the taps keep coming.
pub fn Tapping.tempo(self) -> F64? {
  if @seconds_since_tap < longest_wait { @pace } else { none }
}
