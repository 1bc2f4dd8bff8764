// Ropes often take a twist as they drop, or as they're picked up. This tells that from a tangle
// that the player has whipped up, by how the hand has been stopping and changing direction.
import ./hand { Hand }
import ./reversals { Reversals }
import ./shape { Shapes }

// A hand that's slower than this, in reaches a second, is letting the ropes drop.
const least_speed = 2.0

// A burst of work lasts for between these many seconds. Less is a twitch, and more is just turning.
const shortest_burst = 0.5
const longest_burst = 5.0

// A stop for this many seconds is a rest, and not just the moment of turning back.
const shortest_rest = 0.5

pub type Stops {
  // How many there have been since the ropes were last well under way, or long at rest, with no
  // twist in them. One only counts if the hand has gone round since the last.
  in_a_row: Int = 0,
  turns_at_last: F64 = 0.0,
  seconds_working: F64 = 0.0,
  seconds_stopped: F64 = 0.0,
  reversals: Reversals = Reversals(),
  is_twist_from_trip: Bool = false,
}

pub fn Stops.new() -> Stops { Stops {} }

// Returns true if the hand is whipping the ropes, so that a twist in them would be a tangle.
pub fn Stops.tick(
  edit self,
  hand: Hand,
  is_stopped: Bool,
  is_caught: Bool,
  shapes: Shapes,
  seconds: F64,
) -> Bool {
  is_working = not is_stopped and hand.speed >= least_speed
  @seconds_working = if is_working { @seconds_working + seconds } else { 0.0 }
  @seconds_stopped = if is_stopped { @seconds_stopped + seconds } else { 0.0 }
  if is_stopped {
    if (hand.turns() - @turns_at_last).abs() >= 1.0 { @in_a_row += 1 }
    @turns_at_last = hand.turns()
  }

  is_settled = max(@seconds_working, @seconds_stopped) > longest_burst and not shapes.is_twisted()
  if is_settled { @in_a_row = 0 }
  @reversals.tick(hand.turns(), seconds)
  if @seconds_stopped > shortest_rest { @reversals.forget() }
  @is_twist_from_trip = shapes.is_twisted() and (is_caught or @is_twist_from_trip)

  // Ropes that were dropped because she's caught aren't being whipped up, whatever the hand does.
  if is_caught or not is_working { return false }
  if @in_a_row >= 2 { return @seconds_working >= shortest_burst }

  // While the ropes are still whirling, the hand may only be darting off to stop.
  @has_earned_a_tangle() and not shapes.is_whirling()
}

// Bursts, changes of direction or a trip can make a tangle of a twist, and nothing else can.
pub fn Stops.has_earned_a_tangle(self) -> Bool {
  @in_a_row >= 2 or @reversals.are_a_habit() or (@is_twist_from_trip and @in_a_row == 0)
}
