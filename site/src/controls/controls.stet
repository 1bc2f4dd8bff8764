// Deciding where the player's hand should be, from the pointer, the keys or the demonstration.
import math { tau }
import ../physics/vector { Vec2 }
import ./circling { Circling }
import ./tapping { Tapping }

// The demonstration changes its pace by at most this many turns a second, each second.
const demo_acceleration = 0.7

pub type Controls {
  pub circling: Circling = Circling(),
  pub tapping: Tapping = Tapping(),

  // The turns a second that the demonstration is at, and how far round it or the keys have got.
  demo_tempo: F64 = 1.0,
  angle: F64 = 0.0,
}

pub fn Controls.new() -> Controls { Controls {} }

// Stops the player's hand at once, until the pointer moves or a key is tapped.
pub fn Controls.stop(edit self) {
  @circling.lift()
  @tapping.stop()
}

pub fn Controls.is_stopped(self) -> Bool { @tapping.tempo() is none and @circling.is_at_rest() }

// `demo` is the tempo that the demonstration should reach, if one is running.
pub fn Controls.next_aim(edit self, demo: F64?, seconds: F64) -> Vec2 {
  @circling.tick(seconds)
  @tapping.tick(seconds)
  if demo is some(wanted) {
    most = demo_acceleration * seconds
    @demo_tempo += (wanted - @demo_tempo).clamp(-most, most)
    return @go_round(@demo_tempo, seconds)
  }

  if @tapping.tempo() is some(tempo) { @go_round(tempo, seconds) } else { @circling.aim() }
}

fn Controls.go_round(edit self, tempo: F64, seconds: F64) -> Vec2 {
  @angle = (@angle + tau * tempo * seconds).floor_mod(tau)
  Vec2.at_angle(@angle)
}
