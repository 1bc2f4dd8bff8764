// The rules look at the yard along the ropes, as a turner does. From there the jumper is a
// rectangle, and so is the short piece of each rope that's level with her.

// The two sides of the line between the turners. The near one faces the viewer.
pub table Side | sign: Int {
  near         | -1
  far          | 1
}

pub fn Side.opposite(self) -> Side {
  claim result != self

  if self == :near { :far } else { :near }
}

// A rectangle in millimeters, with its edges. `near` and `far` are measured across the yard from
// the line between the turners, and `low` and `high` up from the ground.
pub data Outline { near: Int, far: Int, low: Int, high: Int } where near <= far and low <= high

pub spec fn Outline.covers(self, across: Int, up: Int) -> Bool {
  @near <= across <= @far and @low <= up <= @high
}

// Whether there's more than `margin` of open air between the two.
pub fn Outline.is_clear_of(self, other: Outline, margin: Int) -> Bool {
  claim every across: Int {
    every up: Int {
      every step_across in -margin..=margin {
        every step_up in -margin..=margin {
          not (result and @covers(across, up) and other.covers(across + step_across, up + step_up))
        }
      }
    }
  }

  // Nor does it ask for more room than that.
  spec gap_across = max(@near, other.near) - min(@far, other.far)
  spec gap_up = max(@low, other.low) - min(@high, other.high)
  claim if margin >= 0 { result == (max(gap_across, gap_up) > margin) }

  @far + margin < other.near
    or other.far + margin < @near
    or @high + margin < other.low
    or other.high + margin < @low
}

// Where a rope is, as the jumper sees it.
pub type Sighting = touching | beside(Side) | beneath | overhead

// `body` takes in the whole jumper, so a rope that's beneath it is under both of her feet.
pub fn sight(rope: Outline, body: Outline) -> Sighting {
  spec shares_a_point = any across: Int {
    any up: Int { rope.covers(across, up) and body.covers(across, up) }
  }

  claim (result == :touching) == shares_a_point
  claim (result == :beside(:near)) == (rope.far < body.near)
  claim (result == :beside(:far)) == (rope.near > body.far)
  claim (result == :beneath) == (rope.high < body.low and result is not :beside(_))

  if rope.far < body.near { return :beside(:near) }
  if rope.near > body.far { return :beside(:far) }
  if rope.high < body.low { return :beneath }
  if rope.low > body.high { return :overhead }

  spec across = max(rope.near, body.near)
  spec up = max(rope.low, body.low)
  prove rope.covers(across, up) and body.covers(across, up)
  :touching
}
