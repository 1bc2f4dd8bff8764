// One rope, as a chain of beads. The first bead is the player's hand and the last is the partner's.
import math { pi }
import ./material { Loops, Material }
import ../rules/outline { Outline }
import ./vector { Vec2, Vec3 }

pub const links = 28
pub const thickness = 0.024

// The distance between the turners' hands, how high they hold them, and how far an arm circles.
pub const span = 4.0
pub const hand_height = 0.98
pub const reach = 0.27

const gravity = Vec3 { y: -9.8 }

// These are rates, per second. The first is the rope's own stiffness, which irons out kinks.
const smoothing = 22.0
const ground_friction = 9.0

// How firmly a swing draws a bead into its place. A faster rope takes a firmer grip.
const least_grip = 24.0
const spin_grip = 0.6

// The partner's hand is a weight on a spring, measured in the masses of a heavy rope's beads.
const hand_mass = 2.0
const arm_stiffness = 1100.0
const lean_stiffness = 7000.0
const arm_damping = 55.0
const longest_lean = 0.09

pub data Bead { at: Vec3, was: Vec3, velocity: Vec3 = Vec3 {} }

// The whirl that the turners are working for. They feel the rope through their wrists and keep it
// going, which nobody can do through a pointer, so each bead is nudged toward this motion instead.
pub data Swing { angle: F64 = 0.0, spin: F64 = 0.0, loops: Loops = 1, effort: F64 = 0.0 }

// Where the whirl is at `share` of the way along a rope, from the line between the turners. It's a
// standing wave whose still ends lie a little beyond the circling hands.
fn Swing.offset_at(self, share: F64, belly: F64) -> Vec2 {
  loops = F64(@loops)
  depth = belly * 1.25 / (loops + 0.25)
  beyond = reach / depth
  Vec2.at_angle(@angle) * (depth * (beyond + (pi * loops - 2.0 * beyond) * share).sin())
}

// A bead hitting the ground, and how fast it was falling.
pub data Slap { at: Vec3, speed: F64 }

pub type Rope {
  pub readonly material: Material,

  // How far from the middle of the yard its two hands rest.
  pub readonly lane: F64,
  pub beads: List<Bead>,
}

// The rope starts out hanging still.
pub fn Rope.new(material: Material, lane: F64) -> Rope {
  beads = List.filled_by(links + 1, i => {
    share = F64(i) / F64(links)
    sag = 4.0 * share * (1.0 - share) * (hand_height - thickness)
    at = Vec3 { x: span * (share - 0.5), y: hand_height - sag, z: lane }
    Bead { at, was: at }
  })

  Rope { material, lane, beads }
}

pub fn Rope.player_hand(self) -> Vec3 { @beads[0].at }
pub fn Rope.partner_hand(self) -> Vec3 { @beads[links].at }
pub fn Rope.points(self) -> List<Vec3> { @beads.map(bead => bead.at) }
pub fn Rope.top_speed(self) -> F64 { @beads.map(bead => bead.velocity.length()).max() else 0.0 }

fn Rope.resting_place(self, x: F64) -> Vec3 { Vec3 { x, y: hand_height, z: @lane } }

// The first half of a step: every bead flies on, and then the links pull them back together.
// Anything that the rope bumps into can move its beads before `settle` ends the step.
pub fn Rope.fly(edit self, hand: Vec2, swing: Swing, seconds: F64) {
  for i in 1..links {
    push = @acceleration_of(i, swing)
    @beads[i].velocity += push * seconds
  }

  arm = @arm_acceleration()
  @beads[links].velocity += arm * seconds
  for edit bead in @beads {
    bead.was = bead.at
    bead.at += bead.velocity * seconds
  }

  @beads[0].at = @resting_place(-span / 2.0) + hand.across_yard() * reach
  for i in 0..links { @tighten(i) }
  for i in reverse 0..links { @tighten(i) }
  @keep_partner_in_reach()
}

fn Rope.acceleration_of(self, i: Int, swing: Swing) -> Vec3 {
  velocity = @beads[i].velocity
  air = velocity * (-@material.drag * velocity.length() - 0.25)
  neighbors = (@beads[i - 1].velocity + @beads[i + 1].velocity) / 2.0
  gravity + air + (neighbors - velocity) * smoothing + @nudge(i, swing).across_yard() * swing.effort
}

fn Rope.nudge(self, i: Int, swing: Swing) -> Vec2 {
  bead = @beads[i]
  offset = swing.offset_at(F64(i) / F64(links), @material.belly)
  behind = offset - (bead.at - @resting_place(0.0)).seen_along_ropes()
  slower = Vec2 { x: -offset.y, y: offset.x } * swing.spin - bead.velocity.seen_along_ropes()
  behind * (swing.spin * swing.spin * spin_grip + least_grip) + slower * @material.response
}

// The partner has no rhythm of her own. Her hand goes where the rope pulls it, against her arm.
fn Rope.arm_acceleration(self) -> Vec3 {
  hand = @beads[links]
  moved = hand.at - @resting_place(span / 2.0)
  spring = Vec3 { ..moved * arm_stiffness, x: moved.x * lean_stiffness }
  -(spring + hand.velocity * arm_damping) / hand_mass
}

fn Rope.keep_partner_in_reach(edit self) {
  rest = @resting_place(span / 2.0)
  moved = @partner_hand() - rest
  circled = moved.seen_along_ropes().limited_to(reach).across_yard()
  @beads[links].at = rest + Vec3 { ..circled, x: moved.x.clamp(-longest_lean, longest_lean) }
}

// How easily a bead is moved. Nothing moves the player's hand but the player.
fn Rope.give_of(self, i: Int) -> F64 {
  if i == 0 { 0.0 } else if i == links { @material.weight.sqrt() / hand_mass } else { 1.0 }
}

fn Rope.tighten(edit self, link: Int) {
  along = @beads[link + 1].at - @beads[link].at
  length = max(along.length(), 1e-9)
  (start_give, end_give) = (@give_of(link), @give_of(link + 1))
  excess = along * ((length - @material.length / F64(links)) / length / (start_give + end_give))
  @beads[link].at += excess * start_give
  @beads[link + 1].at -= excess * end_give
}

// Ends a step, and returns the hardest slap on the ground if there was one.
pub fn Rope.settle(edit self, seconds: F64) -> Slap? {
  floor = thickness / 2.0
  bounce = @material.bounce
  var hardest: Slap? = none
  for edit bead in @beads {
    bead.velocity = (bead.at - bead.was) / seconds
    if bead.at.y >= floor { continue }
    falling = max(-bead.velocity.y, 0.0)
    bead.at.y = floor
    bead.velocity = Vec3 {
      ..bead.velocity * (1.0 - ground_friction * seconds),
      y: falling * bounce,
    }

    if falling > (hardest?.speed else 0.0) { hardest = Slap { at: bead.at, speed: falling } }
  }

  hardest
}

// The smallest rectangle round all of the rope that's within `half_depth` meters of halfway between
// the turners. The rope runs from one to the other, so some of it always is.
pub fn Rope.outline(self, half_depth: F64) -> Outline {
  var places = List<Vec3>()
  for i in 0..links {
    (start, end) = (@beads[i].at, @beads[i + 1].at)
    if start.x.abs() <= half_depth { places.push(start) }
    for edge in [-half_depth, half_depth] {
      if (start.x < edge) != (end.x < edge) {
        places.push(start.toward(end, (edge - start.x) / (end.x - start.x)))
      }
    }
  }

  (near, far) = extent(places.map(place => place.z))
  (low, high) = extent(places.map(place => place.y))
  Outline { near, far, low, high }
}

// From the least of these to the greatest, in millimeters, with room for the rope's thickness.
fn extent(meters: [F64]) -> (Int, Int) {
  least = (meters.min() else panic("the rope has a gap in it")) - thickness / 2.0
  greatest = (meters.max() else panic("the rope has a gap in it")) + thickness / 2.0
  ((least * 1000.0).floor().to_int_clamped(), (greatest * 1000.0).ceil().to_int_clamped())
}
