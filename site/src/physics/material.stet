// What the ropes are made of.

pub data Material {
  // Its weight beside a heavy rope's, and its length and the depth of a full arch in meters.
  weight: F64,
  length: F64,
  belly: F64,

  // The share of its speed that the air takes in each meter, and that's left after a bounce.
  drag: F64,
  bounce: F64,

  // How quickly it takes up a change of pace, per second.
  response: F64,

  // The turns a second at which it breaks into more loops.
  two_loops: F64,
  three_loops: F64,
}

pub const heavy_rope = Material {
  weight: 1.0,
  length: 4.58,
  belly: 1.16,
  drag: 0.04,
  bounce: 0.1,
  response: 3.0,
  two_loops: 1.7,
  three_loops: 2.6,
}

pub const light_cord = Material {
  weight: 0.45,
  length: 4.5,
  belly: 1.14,
  drag: 0.3,
  bounce: 0.45,
  response: 5.0,
  two_loops: 2.1,
  three_loops: 3.1,
}

pub type Loops = Int where 1 <= it <= 3

// Within this many turns a second of a pace at which it breaks, a rope keeps the loops that it has.
const loops_margin = 0.035

// How many loops the turners' swing calls for at this tempo, if it has been calling for `current`.
pub fn Material.loops_at(self, tempo: F64, current: Loops) -> Loops {
  if tempo > @three_loops + (if current == 3 { -loops_margin } else { loops_margin }) { return 3 }
  if tempo > @two_loops + (if current >= 2 { -loops_margin } else { loops_margin }) { return 2 }
  1
}

// More than 0.05 inside one of the gauge's zones, a pace calls for that zone's loops, whatever came
// before. Nearer to a border, it keeps to the answer that it first gave.
pub proof fn the_gauge_gives_the_loops(is_heavy: Bool, tempo: F64, current: Loops) {
  spec material = if is_heavy { heavy_rope } else { light_cord }
  spec loops = material.loops_at(tempo, current)
  claim if tempo < material.two_loops - 0.05 { loops == 1 }
  claim if material.two_loops + 0.05 < tempo < material.three_loops - 0.05 { loops == 2 }
  claim if tempo > material.three_loops + 0.05 { loops == 3 }
  claim material.loops_at(tempo, loops) == loops
}
