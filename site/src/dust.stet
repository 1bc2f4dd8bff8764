// The chalk dust that a rope kicks up.
import random { Rng }
import ./physics/rope { Slap }
import ./physics/vector { Vec3 }

const most_motes = 90
const lifetime = 0.7

// `age` runs from 0 to 1, and `size` is in meters.
pub data Mote { at: Vec3, velocity: Vec3, size: F64, age: F64 = 0.0 }

pub type Dust { pub readonly motes: List<Mote> = [], rng: Rng = random.new(1) }

pub fn Dust.new() -> Dust { Dust {} }

// `weight` is the rope's, since a heavy one raises more.
pub fn Dust.kick(edit self, slap: Slap, weight: F64) {
  if @motes.size >= most_motes { return }
  strength = min(slap.speed / 4.0, 1.0) * weight
  scatter = Vec3 { x: @rng.normal(), y: 0.7 + @rng.float(), z: @rng.normal() }
  @motes.push(Mote {
    at: slap.at,
    velocity: scatter * (0.25 + 0.5 * strength),
    size: 0.03 + 0.06 * strength,
  })
}

pub fn Dust.tick(edit self, seconds: F64) {
  for edit mote in @motes {
    mote.at += mote.velocity * seconds
    mote.velocity *= 1.0 - 4.0 * seconds
    mote.age += seconds / lifetime
  }

  @motes.retain(mote => mote.age < 1.0)
}

test "dust never piles up, and soon settles" {
  var dust = Dust()
  for _ in 0..500 { dust.kick(Slap { at: Vec3 {}, speed: 3.0 }, 1.0) }
  expect dust.motes.size == most_motes
  for _ in 0..8 { dust.tick(0.1) }
  expect dust.motes.is_empty()
}
