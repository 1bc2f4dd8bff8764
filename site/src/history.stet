// What a game has been through, a step at a time, and the most that it has come to. A step is a
// tick or a change of ropes.
import ./by_rope { ByRope }
import ./physics/shape { Shape }
import ./physics/yard { Yard }
import ./rope_kind { RopeKind }
import ./rules/memory { ticks_per_second }
import ./shares { Shares, is_shared_out }

// How a game stood at its start, or after a step. Only the proofs look at these.
pub data Step {
  yard: Yard,
  rope_kind: RopeKind,
  points: Size = 0,
  count_shares: ByRope = ByRope {},
  point_shares: ByRope = ByRope {},
}

pub spec fn Step.count(self) -> Int { @yard.skipping.tally.count }

spec fn shares_its_gains(before: Step, now: Step) -> Bool {
  (jumps, points) = (now.count() - before.count(), now.points - before.points)
  is_shared_out(now.count_shares, before.count_shares, now.count(), jumps, now.rope_kind)
    and is_shared_out(now.point_shares, before.point_shares, now.points, points, now.rope_kind)
}

// A shape that lasts for this many steps was made, and not just passed through.
fn shortest_hold(shape: Shape) -> Int {
  if shape == :tangle { ticks_per_second * 4 / 5 } else { ticks_per_second * 5 / 2 }
}

pub type History {
  pub readonly best_count: Int = 0,
  pub readonly best_points: Int = 0,

  // How much of the count, and of the points, was made with each rope.
  pub readonly count_shares: Shares = Shares(),
  pub readonly point_shares: Shares = Shares(),
  shape: Shape,
  shape_age: Int = 0,
  pub readonly steps: ProofOnly<List<Step>>,
}
  // The shares start from nothing, and add up to the count and the points.
  claim @steps.size > 0 and @steps[0].count_shares == @steps[0].point_shares == ByRope {}
  claim @count_shares.now == @latest().count_shares and @count_shares.total() == @latest().count()
  claim @point_shares.now == @latest().point_shares and @point_shares.total() == @latest().points

  // Each jump and each point goes to the share of the rope that was in hand.
  claim every i in 1..@steps.size { shares_its_gains(@steps[i - 1], @steps[i]) }

  // The bests are the highest count and points that it has reached, even for one step.
  claim every step in @steps { step.count() <= @best_count and step.points <= @best_points }
  claim any step in @steps { step.count() == @best_count }
  claim any step in @steps { step.points == @best_points }

  // A rope's bests are the most that its own shares have been.
  claim every step in @steps {
    step.count_shares.is_within(@count_shares.best)
      and step.point_shares.is_within(@point_shares.best)
  }
  claim any step in @steps { step.count_shares.heavy == @count_shares.best.heavy }
  claim any step in @steps { step.count_shares.light == @count_shares.best.light }
  claim any step in @steps { step.point_shares.heavy == @point_shares.best.heavy }
  claim any step in @steps { step.point_shares.light == @point_shares.best.light }

  // A game that keeps to one rope gives it all of the credit, and the other none.
  claim if every step in @steps { step.rope_kind == :heavy } {
    @count_shares.best == ByRope { heavy: @best_count }
      and @point_shares.best == ByRope { heavy: @best_points }
  }
  claim if every step in @steps { step.rope_kind == :light } {
    @count_shares.best == ByRope { light: @best_count }
      and @point_shares.best == ByRope { light: @best_points }
  }

  // `shape_age` is the number of steps since the ropes last changed shape.
  claim 0 <= @shape_age < @steps.size
  claim every i in @steps.size - 1 - @shape_age..@steps.size { @steps[i].yard.shape() == @shape }
  claim if @shape_age < @steps.size - 1 {
    @steps[@steps.size - 2 - @shape_age].yard.shape() != @shape
  }

pub fn History.new(yard: Yard, rope_kind: RopeKind) -> History {
  proved require yard.skipping.tally.count == 0
  claim result.steps.size == 1 and result.ends_with(yard, rope_kind, 0)

  History { shape: yard.shape(), steps: proof_only([Step { yard, rope_kind }]) }
}

spec fn History.latest(self) -> Step { @steps[@steps.size - 1] }

pub spec fn History.ends_with(self, yard: Yard, rope_kind: RopeKind, points: Int) -> Bool {
  identical(@latest().yard, yard)
    and @latest().rope_kind == rope_kind
    and @latest().points == points
}

// Call this after each step. The count and the points only ever fall to zero.
pub fn History.add_step(edit self, yard: Yard, rope_kind: RopeKind, points: Size) {
  proved require yard.skipping.tally.count == 0 or yard.skipping.tally.count >= @latest().count()
  proved require points == 0 or points >= @latest().points
  claim @steps.size == old @steps.size + 1 and @ends_with(yard, rope_kind, points)
  claim identical(@steps[..old @steps.size], old @steps[..])
  claim if yard.skipping.tally.count == old @latest().count() { @count_shares == old @count_shares }
  claim if points == old @latest().points { @point_shares == old @point_shares }

  count = yard.skipping.tally.count
  @best_count = max(@best_count, count)
  @best_points = max(@best_points, points)
  @count_shares.follow(count, rope_kind)
  @point_shares.follow(points, rope_kind)
  @shape_age = if yard.shape() == @shape { @shape_age + 1 } else { 0 }
  @shape = yard.shape()
  spec (count_shares, point_shares) = (@count_shares.now, @point_shares.now)
  @steps = proof_only(@steps + [Step { yard, rope_kind, points, count_shares, point_shares }])
}

// The ropes have been in this shape for the last 2.5 seconds without a break, or 0.8 for a tangle.
pub spec fn History.has_held(self, shape: Shape) -> Bool {
  start = @steps.size - 1 - (if shape == :tangle { 96 } else { 300 })
  start >= 0 and every i in start..@steps.size { @steps[i].yard.shape() == shape }
}

pub spec fn History.has_reached(self, count: Int) -> Bool {
  any step in @steps { step.count() >= count }
}

pub fn History.held_shape(self) -> Shape? {
  claim every shape: Shape { (result == shape) == @has_held(shape) }

  if @shape_age >= shortest_hold(@shape) { @shape } else { none }
}
