// Ropes often take a twist as they drop, or as they're picked up again. This tells that from a
// tangle that the player has whipped up, by how the hand has been stopping.
import ./hand { Hand }
import ./shape { Shapes }

// A hand that's slower than this, in reaches a second, is letting the ropes drop.
const least_speed = 2.0

// A burst of work lasts for between these many seconds. Less is a twitch, and more is just turning.
const shortest_burst = 0.5
const longest_burst = 5.0

pub type Stops {
  // How many there have been since the ropes were last well under way, with no twist in them.
  in_a_row: Int = 0,
  seconds_working: F64 = 0.0,
}

pub fn Stops.new() -> Stops { Stops {} }

// Returns true if the hand is whipping the ropes, so that a twist in them would be a tangle.
pub fn Stops.tick(edit self, hand: Hand, is_stopped: Bool, shapes: Shapes, seconds: F64) -> Bool {
  is_working = not is_stopped and hand.speed >= least_speed
  if not is_working and @seconds_working >= shortest_burst { @in_a_row += 1 }
  @seconds_working = if is_working { @seconds_working + seconds } else { 0.0 }
  if @seconds_working > longest_burst and not shapes.is_twisted() { @in_a_row = 0 }
  is_working and match @in_a_row {
    // While the ropes are still whirling, the hand may only be darting off to stop.
    0 => not shapes.is_whirling()
    1 => false
    else => @seconds_working >= shortest_burst
  }
}
