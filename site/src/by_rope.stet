// A number for each rope, such as its share of a count, or its best.
import json { Json }
import ./rope_kind { RopeKind }

pub data ByRope { heavy: Int = 0, light: Int = 0 }
pub ByRope is Json

pub fn ByRope.with_rope(self, kind: RopeKind) -> Int {
  if kind == :heavy { @heavy } else { @light }
}

pub spec fn ByRope.is_within(self, most: ByRope) -> Bool {
  0 <= @heavy <= most.heavy and 0 <= @light <= most.light
}

pub fn ByRope.is_beaten_by(self, other: ByRope) -> Bool {
  claim result == any kind: RopeKind { other.with_rope(kind) > @with_rope(kind) }

  other.heavy > @heavy or other.light > @light
}

pub fn ByRope.raise_to(edit self, other: ByRope) {
  claim @heavy == max(old @heavy, other.heavy) and @light == max(old @light, other.light)

  @heavy = max(@heavy, other.heavy)
  @light = max(@light, other.light)
}
