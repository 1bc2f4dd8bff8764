// The three children, and the poses that the state of the yard puts them in.
import ../manner { Manner }
import ../physics/rope { Rope, hand_height, links, span }
import ../physics/vector { Vec3 }
import ../physics/yard { Yard }
import ../rules/jumper { Doing }
import ../rules/outline { Side }
import ./figure { Figure, Outfit, left_of }
import ./head { Head, Look, Mood }

const player_outfit = Outfit {
  size: 1.32,
  top: "#f4efe6",
  stripe: "#e8505b",
  shorts: "#3f63b8",
  shoes: "#e8505b",
}

const partner_outfit = Outfit {
  size: 1.32,
  top: "#7fd18b",
  stripe: "#e9ffe0",
  shorts: "#2f3f7a",
  shoes: "#fff3e0",
}

const jumper_outfit = Outfit {
  size: 1.0,
  top: "#ff5d8f",
  stripe: "#ffd9e4",
  shorts: "#ffe066",
  shoes: "#ffffff",
}

const player_look = Look { skin: "#d99a6c", hair: "#33202a", style: :cap, trim: "#e8505b" }
const partner_look = Look { skin: "#f2bd98", hair: "#b8492b", style: :ponytail, trim: "#ffe066" }
const jumper_look = Look { skin: "#b06f45", hair: "#24131f", style: :puffs, trim: "#ffe066" }

pub fn player(yard: Yard) -> Figure {
  hands = [yard.second.player_hand(), yard.first.player_hand()]
  turner(player_outfit, player_look, 1.0, hands, turners_mood(yard))
}

pub fn partner(yard: Yard) -> Figure {
  hands = [yard.first.partner_hand(), yard.second.partner_hand()]
  turner(partner_outfit, partner_look, -1.0, hands, turners_mood(yard))
}

fn turners_mood(yard: Yard) -> Mood {
  if yard.shape() == :tangle { :startled } else { mood_of(yard.skipping.jumper.doing) }
}

table mood_of(doing: Doing) -> Mood {
  :running_in(_) or :jumping(_) => :happy
  :looking_for_exit(_) or :hopping_out(_) or :tripped => :startled
  else                          => :calm
}

// A turner stands behind the ropes' ends, and sways and leans after them. `direction` is 1 for the
// one who faces along x, and -1 for the other.
fn turner(outfit: Outfit, look: Look, direction: F64, hands: [Vec3; 2], mood: Mood) -> Figure {
  facing = Vec3 { x: direction }
  stance = facing * -(span / 2.0 + 0.44)
  grip = hands[0].toward(hands[1], 0.5)
  pull = grip - facing * (-span / 2.0) - Vec3 { y: hand_height }
  dip = (hands[0].y - hands[1].y).abs() * 0.09
  neck = stance + facing * 0.1 + Vec3 { x: pull.x, y: 1.19 - dip, z: pull.z * 0.4 }
  Figure {
    outfit,
    head: Head {
      look,
      at: neck + facing * 0.025 + Vec3 { y: 0.18 },
      radius: 0.16,
      facing,
      mood,
      bounce: dip,
    },
    facing,
    hips: stance + Vec3 { x: pull.x * 0.4, y: 0.71 - dip, z: pull.z * 0.15 },
    neck,
    hands,
    feet: [
      stance + left_of(facing) * 0.19 + facing * 0.1,
      stance - left_of(facing) * 0.19 - facing * 0.1,
    ],
  }
}

// She's drawn in the outline that the rules give her, so that what looks like a touch is one. Her
// hands and a running foot reach outside it, and have to be kept from where the ropes go.
pub fn jumper(yard: Yard, manner: Manner) -> Figure {
  state = yard.skipping.jumper
  lift = F64(state.lift) / 1000.0
  soles = Vec3 { y: lift, z: F64(state.across) / 1000.0 }
  facing = Vec3 { x: manner.heading.cos(), z: manner.heading.sin() }
  hips = Vec3 { ..soles, y: 0.54 + lift / 2.0 - manner.crouch }
  neck = hips + Vec3 { y: 0.36 } + facing * (manner.crouch * 0.5) + lean(yard) * 0.05
  step = facing * ((soles.z * 7.0).sin() * manner.stride)
  mood = mood_of(state.doing)
  hands = [
    neck + jumper_hand(yard, manner, facing, left_of(facing)) - step,
    neck + jumper_hand(yard, manner, facing, -left_of(facing)) + step,
  ]

  Figure {
    outfit: jumper_outfit,
    head: Head {
      look: jumper_look,
      at: neck + Vec3 { y: 0.15 },
      radius: 0.14,
      facing,
      mood,
      bounce: manner.hair,
    },
    facing,
    hips,
    neck,
    hands,
    feet: [soles + left_of(facing) * 0.06 + step, soles - left_of(facing) * 0.06 - step],
  }
}

// While she waits, she rocks back as either rope comes at her, and forward as they swing away. This
// goes from about -1 to 1.
fn rocking(yard: Yard) -> F64 {
  state = yard.skipping.jumper
  if state.doing != :waiting { return 0.0 }
  min(swing_from(yard.first, state.side), swing_from(yard.second, state.side))
}

// How far the middle of a rope has swung away from this side.
fn swing_from(rope: Rope, side: Side) -> F64 {
  F64(-side.sign) * (rope.beads[links / 2].at.z - rope.lane)
}

// She rocks to and from the ropes, even before she has turned to face them.
fn lean(yard: Yard) -> Vec3 {
  Vec3 { z: F64(-yard.skipping.jumper.side.sign) * rocking(yard) }
}

// Where a hand is, from her neck.
fn jumper_hand(yard: Yard, manner: Manner, facing: Vec3, outward: Vec3) -> Vec3 {
  hand = manner.hand
  facing * hand.x + lean(yard) * 0.07 + outward * hand.z + Vec3 { y: hand.y + rocking(yard) * 0.07 }
}
