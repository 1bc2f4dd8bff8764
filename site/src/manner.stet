// How the jumper carries herself. Each part eases toward what she's doing, so she never snaps from
// one pose to another.
import math { pi, tau }
import ./physics/vector { Vec3 }
import ./rhyme { Line, Place, place_after }
import ./rules/jumper { Jumper }
import ./rules/skipping { Skipping }

// Headings are radians from the x axis toward z. This one faces the viewer, and a little toward the
// player.
const toward_viewer = -0.75 * pi

// Where a hand is from her neck, with x forward and z outward.
const hands_ready = Vec3 { x: 0.16, y: -0.3, z: 0.13 }
const hands_flung = Vec3 { x: 0.06, y: 0.08, z: 0.33 }

pub type Manner {
  pub readonly heading: F64 = -pi / 2.0,

  // These are in meters: how low she bends, how long her steps are and how far her hair has flown.
  pub readonly crouch: F64 = 0.0,
  pub readonly stride: F64 = 0.0,
  pub readonly hair: F64 = 0.0,
  pub readonly hand: Vec3 = hands_ready,
}

pub fn Manner.new() -> Manner { Manner {} }

pub fn Manner.follow(edit self, skipping: Skipping, seconds: F64, has_rhyme: Bool = true) {
  jumper = skipping.jumper
  is_acting = has_rhyme and jumper.doing is :jumping(_)
  place = if is_acting { place_after(skipping.tally.count) } else { none }
  lift = F64(jumper.lift) / 1000.0
  turn = (heading_for(jumper) + twirl_at(place) - @heading + pi).floor_mod(tau) - pi
  @heading += turn * 14.0 * seconds
  @crouch += (crouch_for(jumper) - @crouch) * 30.0 * seconds
  @stride += (stride_for(jumper) - @stride) * 25.0 * seconds
  @hair += (lift * 0.3 - 0.03 - @hair) * 12.0 * seconds
  @hand = @hand.toward(hand_for(jumper, place?.action()), 18.0 * seconds)
}

fn heading_for(jumper: Jumper) -> F64 {
  outward = F64(jumper.side.sign) * pi / 2.0
  match jumper.doing {
    :waiting | :running_in(_) => -outward
    :hopping_out(_) | :walking_off(_) => outward
    else => toward_viewer
  }
}

// She gets round in three hops, each of less than half a turn, so that she keeps going one way.
fn twirl_at(place: Place?) -> F64 {
  match place {
    some(Place { line: :turn_around, beat: 2 }) => 0.75 * pi
    some(Place { line: :turn_around, beat: 3 }) => 1.5 * pi
    else => 0.0
  }
}

fn crouch_for(jumper: Jumper) -> F64 {
  if jumper.doing == :tripped { return 0.13 }
  if jumper.doing.is_in_play() and jumper.lift == 0 { 0.08 } else { 0.01 }
}

// She gathers her feet before she leaps in, or her toe would reach into a late rope.
fn stride_for(jumper: Jumper) -> F64 {
  is_striding = match jumper.doing {
    :running_in(_) => jumper.across.abs() > 800
    :hopping_out(_) | :walking_off(_) => true
    else => false
  }

  if is_striding and jumper.lift == 0 { 0.14 } else { 0.0 }
}

table hand_acting(line: Line) -> Vec3 {
  :turn_around      => Vec3 { y: -0.25, z: 0.24 }
  :touch_the_ground => Vec3 { x: 0.17, y: -0.48, z: 0.08 }
  :reach_up_high    => Vec3 { x: 0.05, y: 0.34, z: 0.2 }
  :try_to_fly       => Vec3 { y: -0.02, z: 0.45 }
  :pat_your_head    => Vec3 { x: 0.06, y: 0.27, z: 0.08 }
  :go_to_bed        => Vec3 { x: 0.15, y: 0.02, z: 0.02 }
}

fn hand_for(jumper: Jumper, action_line: Line?) -> Vec3 {
  if action_line is some(line) { return hand_acting(line) }
  if jumper.doing == :tripped { return hands_flung }
  hands_ready + Vec3 { x: -0.2, y: 0.35, z: 0.3 } * (F64(jumper.lift) / 1000.0)
}
