// Naming the shape that the ropes are in, by measuring the ropes themselves.
import math { pi }
import ./rope { Rope, hand_height, links }
import ./vector { Vec2 }

pub table Shape | label: Str {
  slack         | "Slack"
  wobble        | "Wobbling"
  arch          | "Smooth arch"
  double_loop   | "Double loop"
  triple_loop   | "Triple loop"
  tangle        | "Wild tangle"
}

// The shapes with one, two and three loops.
const whirls = [Shape.arch, Shape.double_loop, Shape.triple_loop]

// The weakest whirl that makes an arch, in square meters a second. Smaller loops need less.
const weakest_arch = 3.0

// A rope that's slower than this, in meters a second, is just hanging there.
const slowest_wobble = 0.5

// How quickly the measurements follow the rope, per second.
const attention = 4.0

// A twist is taken to last this many seconds after it comes undone, so that a name doesn't flicker.
const twist_lingers = 0.75

pub type Shapes {
  strengths: [F64; 3] = [0.0; 3],
  speed: F64 = 0.0,
  twist_left: F64 = 0.0,
  pub readonly seconds_twisted: F64 = 0.0,
  is_tangled: Bool = false,
}

pub fn Shapes.new() -> Shapes { Shapes {} }

// A twist becomes a tangle when `can_tangle` says so, and stays one until it comes undone.
pub fn Shapes.measure(edit self, first: Rope, second: Rope, can_tangle: Bool, seconds: F64) {
  for i in 0..whirls.size {
    @strengths[i] += (whirl_of(first, i + 1) - @strengths[i]) * attention * seconds
  }

  speed = first.beads.sum(bead => bead.velocity.length()) / F64(first.beads.size)
  @speed += (speed - @speed) * attention * seconds
  @twist_left = if are_wound(first, second) { twist_lingers } else { @twist_left - seconds }
  @seconds_twisted = if @is_twisted() { @seconds_twisted + seconds } else { 0.0 }
  @is_tangled = @is_twisted() and (@is_tangled or can_tangle)
}

pub fn Shapes.is_twisted(self) -> Bool { @twist_left > 0.0 }
pub fn Shapes.is_whirling(self) -> Bool { whirls.has(@current()) }

pub fn Shapes.current(self) -> Shape {
  if @is_tangled { return :tangle }
  var shape = if @speed < slowest_wobble { Shape.slack } else { Shape.wobble }
  var strongest = weakest_arch
  for i, strength in @strengths {
    weighted = strength.abs() * F64(i + 1)
    if weighted > strongest {
      shape = whirls[i]
      strongest = weighted
    }
  }

  shape
}

// How strongly the rope is going round in this many loops: the depth of that wave times its speed.
fn whirl_of(rope: Rope, loops: Int) -> F64 {
  var depth = Vec2 {}, velocity = Vec2 {}
  for i, bead in rope.beads {
    weight = (pi * F64(loops * i) / F64(links)).sin() * 2.0 / F64(links)
    depth += (bead.at.seen_along_ropes() - Vec2 { x: rope.lane, y: hand_height }) * weight
    velocity += bead.velocity.seen_along_ropes() * weight
  }

  depth.cross(velocity)
}

// Whether one rope winds more than halfway round the other somewhere along their length.
pub fn are_wound(first: Rope, second: Rope) -> Bool {
  var apart = (second.player_hand() - first.player_hand()).seen_along_ropes()
  var angle = apart.angle()
  for i in 1..=links {
    next = (second.beads[i].at - first.beads[i].at).seen_along_ropes()
    angle += apart.angle_to(next)
    apart = next
    if angle.abs() > 1.2 * pi { return true }
  }

  false
}
