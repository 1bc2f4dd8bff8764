// The beat that the player follows in Pepper. It's only a guide, and no jump is judged by it.
import math { tau }
import ./physics/yard { tick_seconds }
import ./rules/memory { ticks_per_second }
import ./rules/pepper { Call }

// A sudden change of pace would send her out, so the beat takes this long to reach a faster call.
const rising_ticks = 2 * ticks_per_second

pub type Beat {
  // Turns a second, and how far round this turn it has got, from 0 to 1.
  pub readonly tempo: F64 = Call.salt.tempo(),
  turned: F64 = 0.0,
  call: Call = :salt,
  ticks_to_rise: Int = 0,
}

pub fn Beat.new() -> Beat { Beat {} }

pub fn Beat.is_rising(self) -> Bool { @ticks_to_rise > 0 }

// Radians, which go clockwise on the screen.
pub fn Beat.angle(self) -> F64 { tau * @turned }

// There's a pulse for each half turn, as there's a tap. This jumps to 1 at each, and fades to 0.
pub fn Beat.pulse(self) -> F64 { (1.0 - (2.0 * @turned).floor_mod(1.0)).pow(3.0) }

// It starts to rise to a faster call, and drops at once to a slower one.
pub fn Beat.hear(edit self, call: Call) {
  if call != @call {
    @ticks_to_rise = if call.pace > @call.pace { rising_ticks } else { 0 }
  }

  @call = call
  if not @is_rising() { @tempo = call.tempo() }
}

// Returns true if there's a pulse at this tick.
pub fn Beat.tick(edit self, call: Call) -> Bool {
  @hear(call)
  if @is_rising() {
    @tempo += (call.tempo() - @tempo) / F64(@ticks_to_rise)
    @ticks_to_rise -= 1
  }

  was_in_first_half = @turned < 0.5
  @turned = (@turned + @tempo * tick_seconds).floor_mod(1.0)
  was_in_first_half != (@turned < 0.5)
}
