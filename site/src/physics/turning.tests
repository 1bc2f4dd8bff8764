// Helpers that turn the ropes as a player would.
import math { tau }
import ./material { Material }
import ./vector { Vec2 }
import ./yard { Yard, tick_seconds }

pub data Player { yard: Yard, angle: F64 = 0.0, slaps: Int = 0 }

pub fn Player.new(material: Material) -> Player { Player { yard: Yard(material) } }

pub fn ticks_in(seconds: F64) -> Int { (seconds / tick_seconds).round().to_int_clamped() }

pub fn Player.tick(edit self, tempo: F64) {
  @angle += tau * tempo * tick_seconds
  @slaps += @yard.tick(Vec2.at_angle(@angle)).size
}

pub fn Player.turn(edit self, tempo: F64, seconds: F64) {
  for _ in 0..ticks_in(seconds) { @tick(tempo) }
}

pub fn Player.rest(edit self, seconds: F64) {
  for _ in 0..ticks_in(seconds) { @slaps += @yard.tick(Vec2 {}).size }
}

// A figure of eight, which whips the ropes about without turning them.
pub fn scribble(seconds: F64) -> Vec2 {
  Vec2 { x: (9.0 * seconds).sin(), y: (18.0 * seconds).sin() }
}

pub fn Player.count(self) -> Int { @yard.skipping.tally.count }
