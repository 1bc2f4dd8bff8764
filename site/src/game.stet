// One game, which turns the time between frames into whole ticks.
import math { tau }
import ./effects { Effects }
import ./physics/material { Material }
import ./physics/vector { Vec2 }
import ./physics/yard { Yard, tick_seconds }

// A hidden tab gets no frames, so a long gap counts as a short one.
const longest_frame = 0.1

pub type Game {
  pub readonly yard: Yard,
  pub readonly effects: Effects = Effects(),
  pub readonly seconds: F64 = 0.0,
  unspent_seconds: F64 = 0.0,
}

pub fn Game.new(material: Material) -> Game { Game { yard: Yard(material) } }

pub fn Game.advance(edit self, seconds: F64) {
  @unspent_seconds += seconds.clamp(0.0, longest_frame)
  while @unspent_seconds >= tick_seconds {
    @unspent_seconds -= tick_seconds
    @seconds += tick_seconds
    _ = @yard.tick(Vec2.at_angle(tau * 1.1 * @seconds))
    @effects.tick(@yard)
  }
}
