// Ropes often take a twist as they drop, or as they're picked up. This decides when a twist is a
// tangle that the player has earned, and when the turners shake it out.
import ./hand { Hand }
import ./reversals { Reversals }
import ./shape { Shapes }
import ./stops { Stops }

// After this many seconds the turners shake out any twist.
const longest_twist = 3.0

// The three ways to earn a tangle.
type Way = bursts | changing_direction | turning_on_after_a_trip

pub type Tangles {
  stops: Stops = Stops(),
  reversals: Reversals = Reversals(),
  is_twist_from_trip: Bool = false,
}

pub fn Tangles.new() -> Tangles { Tangles {} }

pub fn Tangles.tick(
  edit self,
  hand: Hand,
  is_stopped: Bool,
  is_caught: Bool,
  shapes: Shapes,
  seconds: F64,
) {
  @stops.tick(hand, is_stopped, shapes.is_twisted(), seconds)
  @reversals.tick(hand.turns(), seconds)
  if @stops.is_resting() { @reversals.forget() }
  @is_twist_from_trip = shapes.is_twisted() and (is_caught or @is_twist_from_trip)
}

fn Tangles.earned_by(self) -> Way? {
  if @stops.pattern == :bursts { return :bursts }
  if @reversals.are_a_habit() { return :changing_direction }
  if @is_twist_from_trip and @stops.pattern == :no_stops { return :turning_on_after_a_trip }
  none
}

// Whether a twist would become a tangle now. It has to be earned, and the hand has to be whipping
// the ropes.
pub fn Tangles.can_form(self, is_caught: Bool, shapes: Shapes) -> Bool {
  // Ropes that were dropped because she's caught aren't being whipped up, whatever the hand does.
  if is_caught or not @stops.is_working { return false }
  way = @earned_by() else return false
  match way {
    :bursts => @stops.is_more_than_a_twitch()

    // While the ropes are still whirling, the hand may only be darting off to stop.
    :changing_direction | :turning_on_after_a_trip => not shapes.is_whirling()
  }
}

// Whether the ropes can slip free of each other. A twist that came by accident goes as soon as the
// hand is circling.
pub fn Tangles.are_shaken_out(self, hand: Hand, shapes: Shapes) -> Bool {
  is_accident = shapes.is_twisted() and shapes.current() != :tangle and @earned_by() is none
  shapes.seconds_twisted >= longest_twist or (is_accident and hand.is_circling())
}
