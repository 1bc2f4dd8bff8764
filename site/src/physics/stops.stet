// How the hand has been stopping and starting, which tells bursts from a rest.
import ./hand { Hand }

// A hand that's slower than this, in reaches a second, is letting the ropes drop.
const least_speed = 2.0

// A burst of work lasts for between these many seconds. Less is a twitch, and more is just turning.
const shortest_burst = 0.5
const longest_burst = 5.0

// A stop for this many seconds is a rest, and not just the moment of turning back.
const shortest_rest = 0.5

// What has happened since the ropes were last well under way, or long at rest, with no twist in
// them. A stop only counts if the hand has gone round since the last.
pub type Pattern = no_stops | one_stop | bursts

pub type Stops {
  pub readonly pattern: Pattern = :no_stops,
  pub readonly is_working: Bool = false,
  seconds_working: F64 = 0.0,
  seconds_stopped: F64 = 0.0,
  turns_at_last: F64 = 0.0,
}

pub fn Stops.new() -> Stops { Stops {} }

pub fn Stops.tick(edit self, hand: Hand, is_stopped: Bool, is_twisted: Bool, seconds: F64) {
  @is_working = not is_stopped and hand.speed >= least_speed
  @seconds_working = if @is_working { @seconds_working + seconds } else { 0.0 }
  @seconds_stopped = if is_stopped { @seconds_stopped + seconds } else { 0.0 }
  if is_stopped { @stop_at(hand.turns()) }

  is_settled = max(@seconds_working, @seconds_stopped) > longest_burst and not is_twisted
  if is_settled { @pattern = :no_stops }
}

fn Stops.stop_at(edit self, turns: F64) {
  has_gone_round = (turns - @turns_at_last).abs() >= 1.0
  if has_gone_round {
    @pattern = if @pattern == :no_stops { :one_stop } else { :bursts }
  }

  @turns_at_last = turns
}

pub fn Stops.is_resting(self) -> Bool { @seconds_stopped > shortest_rest }
pub fn Stops.is_more_than_a_twitch(self) -> Bool { @seconds_working >= shortest_burst }
