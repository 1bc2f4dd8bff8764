// How the jumper carries herself. Each part eases toward what she's doing, so she never snaps from
// one pose to another.
import math { pi, tau }
import ./physics/vector { Vec3 }
import ./rules/jumper { Jumper }

// Headings are radians from the x axis toward z. This one faces the viewer, and a little toward the
// player.
const toward_viewer = -0.75 * pi

// Where a hand is from her neck, with x forward and z outward.
const hands_ready = Vec3 { x: 0.16, y: -0.3, z: 0.13 }
const hands_flung = Vec3 { x: 0.06, y: 0.08, z: 0.33 }

pub type Manner {
  pub readonly heading: F64 = -pi / 2.0,

  // These are in meters: how low she bends, how long her steps are and how far her hair has flown.
  pub readonly crouch: F64 = 0.0,
  pub readonly stride: F64 = 0.0,
  pub readonly hair: F64 = 0.0,
  pub readonly hand: Vec3 = hands_ready,
}

pub fn Manner.new() -> Manner { Manner {} }

pub fn Manner.follow(edit self, jumper: Jumper, seconds: F64) {
  lift = F64(jumper.lift) / 1000.0
  is_traveling = jumper.doing is :running_in(_) | :hopping_out(_) | :walking_off(_)
  turn = (heading_for(jumper) - @heading + pi).floor_mod(tau) - pi
  @heading += turn * 14.0 * seconds
  @crouch += (crouch_for(jumper) - @crouch) * 30.0 * seconds
  @stride += ((if is_traveling and lift == 0.0 { 0.14 } else { 0.0 }) - @stride) * 25.0 * seconds
  @hair += (lift * 0.3 - 0.03 - @hair) * 12.0 * seconds
  @hand = @hand.toward(hand_for(jumper), 18.0 * seconds)
}

fn heading_for(jumper: Jumper) -> F64 {
  outward = F64(jumper.side.sign) * pi / 2.0
  match jumper.doing {
    :waiting | :running_in(_) => -outward
    :hopping_out(_) | :walking_off(_) => outward
    else => toward_viewer
  }
}

fn crouch_for(jumper: Jumper) -> F64 {
  if jumper.doing == :tripped { return 0.13 }
  if jumper.doing.is_in_play() and jumper.lift == 0 { 0.08 } else { 0.01 }
}

fn hand_for(jumper: Jumper) -> Vec3 {
  if jumper.doing == :tripped { return hands_flung }
  hands_ready + Vec3 { x: -0.2, y: 0.35, z: 0.3 } * (F64(jumper.lift) / 1000.0)
}
