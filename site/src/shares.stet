// Splitting a count, or the points, between the ropes that it was made with.
import ./by_rope { ByRope }
import ./rope_kind { RopeKind }

// The total has moved by `gain` to `total`, with this rope in hand. That rope gets the gain and the
// other gets nothing, and a total of zero leaves neither with any.
pub spec fn is_shared_out(
  now: ByRope,
  before: ByRope,
  total: Int,
  gain: Int,
  in_hand: RopeKind,
) -> Bool {
  every kind: RopeKind {
    now.with_rope(kind)
      == if total == 0 {
        0
      } else {
        before.with_rope(kind) + if kind == in_hand { gain } else { 0 }
      }
  }
}

pub type Shares {
  pub readonly now: ByRope = ByRope {},
  pub readonly best: ByRope = ByRope {},

  // The shares at the start and after each step, which only the proofs look at.
  pub readonly past: ProofOnly<List<ByRope>> = proof_only([ByRope {}]),
}
  claim @past.size > 0 and @past[0] == ByRope {} and @past[@past.size - 1] == @now
  claim @now.heavy + @now.light <= Size.largest()

  // A rope's best is the most that its own share has been.
  claim every shares in @past {
    0 <= shares.heavy <= @best.heavy and 0 <= shares.light <= @best.light
  }
  claim 0 <= @now.heavy <= @best.heavy and 0 <= @now.light <= @best.light
  claim any shares in @past { shares.heavy == @best.heavy }
  claim any shares in @past { shares.light == @best.light }

pub fn Shares.new() -> Shares { Shares {} }

pub fn Shares.total(self) -> Int { @now.heavy + @now.light }

// Call this at each step of a game, with a total that only ever falls to zero.
pub fn Shares.follow(edit self, total: Size, in_hand: RopeKind) {
  proved require total == 0 or total >= @total()
  claim @total() == total and is_shared_out(@now, old @now, total, total - old @total(), in_hand)
  claim @past == old @past + [@now]
  claim @best.heavy == max(old @best.heavy, @now.heavy)
  claim @best.light == max(old @best.light, @now.light)

  @now = match in_hand {
    _ if total == 0 => ByRope {}
    :heavy => ByRope { ..@now, heavy: total - @now.light }
    :light => ByRope { ..@now, light: total - @now.heavy }
  }

  @best.raise_to(@now)
  @past = proof_only(@past + [@now])
}
