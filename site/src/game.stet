// One game, which turns the time between frames into whole ticks.
import ./beat { Beat }
import ./controls/controls { Controls }
import ./cues { Cue, Listener }
import ./effects { Effects }
import ./physics/shape { Shape }
import ./physics/vector { Vec2 }
import ./physics/yard { Yard, tick_seconds }
import ./rope_kind { RopeKind }
import ./rules/memory { ticks_per_second }
import ./rules/pepper { Pepper, points_after }
import ./shares { Shares, is_shared_out }

pub table Mode | label: Str {
  rhyme        | "Rhyme"
  pepper       | "Pepper"
}

// A hidden tab gets no frames, so a long gap counts as a short one.
const longest_frame = 0.1

// A shape that lasts for this many ticks was made, and not just passed through.
fn shortest_hold(shape: Shape) -> Int {
  if shape == :tangle { ticks_per_second * 4 / 5 } else { ticks_per_second * 5 / 2 }
}

pub type Game {
  // These two hold from a game's start to its finish, so that unlike counts never mix.
  pub readonly is_demo: Bool,
  pub readonly mode: Mode,

  // The ropes in the player's hands, and the ones last chosen, which wait until she's in her place.
  pub readonly rope_kind: RopeKind,
  pub readonly chosen_rope: RopeKind,
  pub readonly yard: Yard,

  // In a game of Rhyme, these two stay at Salt.
  pub readonly pepper: Pepper,
  pub readonly beat: Beat = Beat(),
  pub readonly effects: Effects = Effects(),
  pub readonly seconds: F64 = 0.0,
  pub readonly best_count: Int = 0,
  pub readonly best_points: Int = 0,

  // How much of the count, and of the points, was made with each rope.
  pub readonly count_shares: Shares = Shares(),
  pub readonly point_shares: Shares = Shares(),
  shape_age: Int = 0,
  listener: Listener = Listener(),
  unspent_seconds: F64 = 0.0,

  // A choice of rope stops the hand for the next tick, even if it has moved again by then.
  is_stop_due: Bool = false,

  // The yard, the ropes in hand and the points, at the start and after every step. A step is a tick
  // or a change of ropes. Only the proofs look at these.
  pub readonly history: ProofOnly<List<Yard>>,
  pub readonly kinds: ProofOnly<List<RopeKind>>,
  pub readonly scores: ProofOnly<List<Int>> = proof_only([0]),
}
  // A game starts from nothing, and the rules are all that ever moves the jumper or the count.
  claim @history.size > 0 and @history[0].skipping.is_new()
  claim @kinds.size == @history.size
  claim every step in 1..@history.size {
    (before, now) = (@history[step - 1], @history[step])
    if @kinds[step] == @kinds[step - 1] {
      now.follows(before)
    } else {
      now.skipping.carries_on_from(before.skipping) and now.shape() == :slack
    }
  }
  claim identical(@history[@history.size - 1], @yard) and @kinds[@kinds.size - 1] == @rope_kind
  claim every step, yard in @history { yard.is_made_of(@kinds[step].material()) }

  // Its best is the highest count that it has reached, even for one tick.
  claim every yard in @history { yard.skipping.tally.count <= @best_count }
  claim any yard in @history { yard.skipping.tally.count == @best_count }

  // The points start from nothing too. Only Pepper's rule moves them, and only in Pepper.
  claim @scores.size == @history.size and @scores[0] == 0
  claim every step in 1..@history.size {
    (before, now) = (@history[step - 1], @history[step])
    @scores[step]
      == if @mode == :rhyme {
        0
      } else if @kinds[step] != @kinds[step - 1] {
        @scores[step - 1]
      } else {
        points_after(
          @scores[step - 1],
          @kinds[step],
          before.skipping.tally.count,
          now.skipping,
          now.is_stopped,
        )
      }
  }
  claim @scores[@scores.size - 1] == @pepper.points and @pepper.rope_kind == @rope_kind

  // They never exceed the count, and the best of them is the most that it has reached.
  claim @pepper.points <= @yard.skipping.tally.count
  claim (every points in @scores { points <= @best_points }) and @scores.has(@best_points)

  // The ropes never change while she's between them, and the change itself moves neither the count
  // nor the points.
  claim every step in 1..@history.size {
    (before, now) = (@history[step - 1], @history[step])
    if not now.is_made_of(before.material()) {
      before.skipping.jumper.across.abs() == 1850
        and now.skipping.jumper.across == before.skipping.jumper.across
        and now.skipping.tally.count == before.skipping.tally.count
        and @scores[step] == @scores[step - 1]
    }
  }

  // Each jump and each point goes to the share of the rope that was in hand.
  claim @count_shares.past.size == @history.size and @point_shares.past.size == @history.size
  claim @count_shares.total() == @yard.skipping.tally.count
  claim @point_shares.total() == @pepper.points
  claim every step in 1..@history.size {
    (was, now) = (@history[step - 1].skipping.tally.count, @history[step].skipping.tally.count)
    is_shared_out(
      @count_shares.past[step],
      @count_shares.past[step - 1],
      now,
      now - was,
      @kinds[step],
    )
  }
  claim every step in 1..@history.size {
    (was, now) = (@scores[step - 1], @scores[step])
    is_shared_out(
      @point_shares.past[step],
      @point_shares.past[step - 1],
      now,
      now - was,
      @kinds[step],
    )
  }

  // A game that keeps to one rope gives it all of the credit, and the other none.
  claim if not @kinds.has(:light) {
    (counts, points) = (@count_shares.best, @point_shares.best)
    counts.heavy == @best_count
      and points.heavy == @best_points
      and counts.light == points.light == 0
  }
  claim if not @kinds.has(:heavy) {
    (counts, points) = (@count_shares.best, @point_shares.best)
    counts.light == @best_count
      and points.light == @best_points
      and counts.heavy == points.heavy == 0
  }

  // `shape_age` is the number of steps since the ropes last changed shape.
  claim 0 <= @shape_age < @history.size
  claim every tick in @history.size - 1 - @shape_age..@history.size {
    @history[tick].shape() == @yard.shape()
  }
  claim if @shape_age < @history.size - 1 {
    @history[@history.size - 2 - @shape_age].shape() != @yard.shape()
  }

  // Nothing rewrites a game's past, or changes what kind of game it is.
  claim every method {
    @is_demo == old @is_demo
      and @mode == old @mode
      and @history.size >= old @history.size
      and identical(@history[..old @history.size], old @history[..])
      and @kinds[..old @kinds.size] == old @kinds[..]
  }

pub fn Game.new(rope_kind: RopeKind, is_demo: Bool, mode: Mode = :rhyme) -> Game {
  claim result.rope_kind == rope_kind and result.is_demo == is_demo and result.history.size == 1
  claim result.mode == mode and result.chosen_rope == rope_kind

  yard = Yard(rope_kind.material())
  Game {
    is_demo,
    mode,
    rope_kind,
    chosen_rope: rope_kind,
    history: proof_only([yard]),
    kinds: proof_only([rope_kind]),
    yard,
    pepper: Pepper(rope_kind),
  }
}

pub fn Game.count(self) -> Int { @yard.skipping.tally.count }

fn Game.is_waiting(self) -> Bool { @yard.skipping.jumper.doing == :waiting }

spec fn Game.is_change_overdue(self) -> Bool { @is_waiting() and @chosen_rope != @rope_kind }

// The ropes have been in this shape for the last 2.5 seconds without a break, or 0.8 for a tangle.
pub spec fn Game.has_held(self, shape: Shape) -> Bool {
  start = @history.size - 1 - (if shape == :tangle { 96 } else { 300 })
  start >= 0 and every tick in start..@history.size { @history[tick].shape() == shape }
}

pub spec fn Game.has_reached(self, count: Int) -> Bool {
  any yard in @history { yard.skipping.tally.count >= count }
}

pub fn Game.held_shape(self) -> Shape? {
  claim every shape: Shape { (result == shape) == @has_held(shape) }

  if @shape_age >= shortest_hold(@yard.shape()) { @yard.shape() } else { none }
}

// The ropes change at once if she's waiting. Otherwise the hand stops, so that she comes out.
pub fn Game.choose_rope(edit self, edit controls: Controls, kind: RopeKind) {
  claim @chosen_rope == kind and @count() == old @count() and @pepper.points == old @pepper.points
  claim @count_shares.best == old @count_shares.best
    and @point_shares.best == old @point_shares.best
  claim if kind == old @chosen_rope {
    identical(self, old self) and identical(controls, old controls)
  } else {
    @rope_kind == if old @is_waiting() { kind } else { old @rope_kind }
      and (old @is_waiting() or @is_stop_due)
  }

  if kind == @chosen_rope { return }
  @chosen_rope = kind
  if not @is_waiting() {
    controls.stop()
    @is_stop_due = true
  }

  @change_ropes_if_due()
}

fn Game.change_ropes_if_due(edit self) {
  claim @rope_kind == if old @is_waiting() { old @chosen_rope } else { old @rope_kind }

  if @chosen_rope == @rope_kind or not @is_waiting() { return }
  shape_before = @yard.shape()
  @rope_kind = @chosen_rope
  @yard.change_ropes(@rope_kind.material())
  @pepper.change_ropes(@rope_kind)
  @beat.hear(@pepper.call())
  @effects.change_ropes()
  @shape_age = if @yard.shape() == shape_before { @shape_age + 1 } else { 0 }
  @count_shares.follow(@yard.skipping.tally.count, @rope_kind)
  @point_shares.follow(@pepper.points, @rope_kind)
  @history = proof_only(@history + [@yard])
  @kinds = proof_only(@kinds + [@rope_kind])
  @scores = proof_only(@scores + [@pepper.points])
}

// Plays on for the length of a frame, and returns what there was to hear.
pub fn Game.advance(
  edit self,
  edit controls: Controls,
  demo_tempo: F64,
  seconds: F64,
) -> List<Cue> {
  // Only the player chooses the ropes, and a change never waits once she's back in her place.
  claim @chosen_rope == old @chosen_rope
  claim every step in old @kinds.size..@kinds.size {
    @kinds[step] == @chosen_rope or @kinds[step] == old @rope_kind
  }

  claim if not old @is_change_overdue() { not @is_change_overdue() }

  var cues = List<Cue>()
  controls.circling.begin_frame(seconds)
  @unspent_seconds += seconds.clamp(0.0, longest_frame)
  while @unspent_seconds >= tick_seconds {
    invariant @rope_kind == @chosen_rope or @rope_kind == old @rope_kind
    invariant every step in old @kinds.size..@kinds.size {
      @kinds[step] == @chosen_rope or @kinds[step] == old @rope_kind
    }

    @unspent_seconds -= tick_seconds
    var aim = controls.next_aim(if @is_demo { demo_tempo } else { none }, tick_seconds)

    // A demonstration of Pepper has no pace of its own.
    if @is_demo and @mode == :pepper { aim = Vec2.at_angle(@beat.angle()) }
    cues.extend(@tick(aim, @is_stop_due or (controls.is_stopped() and not @is_demo)))
    @change_ropes_if_due()
  }

  cues
}

fn Game.tick(edit self, aim: Vec2, is_stopped: Bool) -> List<Cue> {
  (shape_before, count_before) = (@yard.shape(), @yard.skipping.tally.count)
  slaps = @yard.tick(aim, is_stopped: is_stopped)
  if @mode == :pepper { @pepper.tick(count_before, @yard.skipping, is_stopped) }
  @is_stop_due = false
  @seconds += tick_seconds
  @shape_age = if @yard.shape() == shape_before { @shape_age + 1 } else { 0 }
  @best_count = max(@best_count, @yard.skipping.tally.count)
  @best_points = max(@best_points, @pepper.points)
  @count_shares.follow(@yard.skipping.tally.count, @rope_kind)
  @point_shares.follow(@pepper.points, @rope_kind)
  @history = proof_only(@history + [@yard])
  @kinds = proof_only(@kinds + [@rope_kind])
  @scores = proof_only(@scores + [@pepper.points])
  @effects.tick(@yard, slaps, @mode == :rhyme)
  var cues = @listener.hear(@yard.skipping, slaps, tick_seconds)
  if @mode == :rhyme { return cues }

  // A jump is heard as a piece of the rhyme's tune, and in Pepper the beat takes its place.
  cues.retain(cue => cue is not :jump(_))
  if @beat.tick(@pepper.call()) { cues.push(:pulse) }
  cues
}
