// Splitting a count, or the points, between the ropes that it was made with.
import ./by_rope { ByRope }
import ./rope_kind { RopeKind }

// The total has moved by `gain` to `total`, with this rope in hand. That rope gets the gain and the
// other gets nothing, and a total of zero leaves neither with any.
pub spec fn is_shared_out(
  now: ByRope,
  before: ByRope,
  total: Int,
  gain: Int,
  in_hand: RopeKind,
) -> Bool {
  every kind: RopeKind {
    now.with_rope(kind)
      == if total == 0 {
        0
      } else {
        before.with_rope(kind) + if kind == in_hand { gain } else { 0 }
      }
  }
}

pub type Shares { pub readonly now: ByRope = ByRope {}, pub readonly best: ByRope = ByRope {} }
  claim @now.is_within(@best) and @now.heavy + @now.light <= Size.largest()

pub fn Shares.new() -> Shares { Shares {} }

pub fn Shares.total(self) -> Int { @now.heavy + @now.light }

// Call this at each step of a game, with a total that only ever falls to zero.
pub fn Shares.follow(edit self, total: Size, in_hand: RopeKind) {
  proved require total == 0 or total >= @total()
  claim @total() == total and is_shared_out(@now, old @now, total, total - old @total(), in_hand)
  claim @best.heavy == max(old @best.heavy, @now.heavy)
  claim @best.light == max(old @best.light, @now.light)

  @now = match in_hand {
    _ if total == 0 => ByRope {}
    :heavy => ByRope { ..@now, heavy: total - @now.light }
    :light => ByRope { ..@now, light: total - @now.heavy }
  }

  @best.raise_to(@now)
}
