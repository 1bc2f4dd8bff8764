// Ropes that go round in perfect circles, for testing the jumper without any physics.
import math { tau }
import ./memory { Memory }
import ./outline { Outline }

pub type IdealRopes {
  // How many turns they've made, and the radius of their circles in millimeters.
  turned: F64 = 0.0,
  radius: F64,
  pub readonly first: Memory = Memory(),
  pub readonly second: Memory = Memory(),
}

pub fn IdealRopes.new(radius: F64 = 1050.0) -> IdealRopes { IdealRopes { radius } }

fn rope_at(across: F64, up: F64) -> Outline {
  (middle, height) = (across.to_int_clamped(), max(up, 10.0).to_int_clamped())
  Outline { near: middle - 10, far: middle + 10, low: height - 10, high: height + 10 }
}

pub fn IdealRopes.outlines(self) -> (Outline, Outline) {
  (across, up) = ((@turned * tau).sin() * @radius, (@turned * tau).cos() * @radius)
  (rope_at(across - 150.0, 1000.0 - up), rope_at(across + 150.0, 1000.0 + up))
}

// One tick, at the speed of a turn that lasts for `turn` ticks.
pub fn IdealRopes.tick(edit self, turn: Int) {
  @turned += 1.0 / F64(turn)
  (first, second) = @outlines()
  @first.note(first)
  @second.note(second)
}

pub fn turned_for(turns: [Int], radius: F64 = 1050.0) -> IdealRopes {
  var ropes = IdealRopes(radius: radius)
  for turn in turns {
    for _ in 0..turn { ropes.tick(turn) }
  }

  ropes
}
