// One game, which turns the time between frames into whole ticks.
import ./beat { Beat }
import ./controls/controls { Controls }
import ./cues { Cue, Listener }
import ./effects { Effects }
import ./history { History, Step }
import ./physics/vector { Vec2 }
import ./physics/yard { Yard, tick_seconds }
import ./rope_kind { RopeKind }
import ./rules/pepper { Pepper, points_after }

pub table Mode | label: Str {
  rhyme        | "Rhyme"
  pepper       | "Pepper"
}

// A hidden tab gets no frames, so a long gap counts as a short one.
const longest_frame = 0.1

// She waits this many millimeters from the middle. The claims have their own figure, so that a slip
// in the rules' can't move it.
const her_place = 1850

// Each step is one tick of the rules, or else a change to slack ropes as she waits.
spec fn is_by_the_rules(before: Step, now: Step) -> Bool {
  if now.rope_kind == before.rope_kind {
    now.yard.follows(before.yard)
  } else {
    now.yard.skipping.carries_on_from(before.yard.skipping) and now.yard.shape() == :slack
  }
}

// Only Pepper's rule moves the points, and only in Pepper.
spec fn points_due(before: Step, now: Step, mode: Mode) -> Int {
  if mode == :rhyme { return 0 }
  if now.rope_kind != before.rope_kind { return before.points }
  points_after(before.points, now.rope_kind, before.count(), now.yard.skipping, now.yard.is_stopped)
}

// She's in her place and stays there, and neither the count nor the points move.
spec fn leaves_her_be(before: Step, now: Step) -> Bool {
  before.yard.skipping.jumper.across.abs() == her_place
    and now.yard.skipping.jumper.across == before.yard.skipping.jumper.across
    and now.count() == before.count()
    and now.points == before.points
}

pub type Game {
  // These two hold from a game's start to its finish, so that unlike counts never mix.
  pub readonly is_demo: Bool,
  pub readonly mode: Mode,

  // The ropes in the player's hands, and the ones last chosen, which wait until she's in her place.
  pub readonly rope_kind: RopeKind,
  pub readonly chosen_rope: RopeKind,
  pub readonly yard: Yard,

  // In a game of Rhyme, these two stay at Salt.
  pub readonly pepper: Pepper,
  pub readonly beat: Beat = Beat(),
  pub readonly effects: Effects = Effects(),
  pub readonly seconds: F64 = 0.0,
  pub readonly history: History,
  listener: Listener = Listener(),
  unspent_seconds: F64 = 0.0,

  // A choice of rope stops the hand for the next tick, even if it has moved again by then.
  is_stop_due: Bool = false,
}
  // A game starts from nothing, and its latest step is how it stands now.
  claim @history.steps[0].yard.skipping.is_new() and @history.steps[0].points == 0
  claim @history.ends_with(@yard, @rope_kind, @pepper.points) and @pepper.rope_kind == @rope_kind
  claim every step in @history.steps { step.yard.is_made_of(step.rope_kind.material()) }

  // The rules are all that ever moves the jumper, the count or the points.
  claim every i in 1..@history.steps.size {
    (before, now) = (@history.steps[i - 1], @history.steps[i])
    is_by_the_rules(before, now) and now.points == points_due(before, now, @mode)
  }
  claim @pepper.points <= @yard.skipping.tally.count

  // The ropes never change while she's between them, and a change costs her nothing.
  claim every i in 1..@history.steps.size {
    (before, now) = (@history.steps[i - 1], @history.steps[i])
    now.yard.is_made_of(before.yard.material()) or leaves_her_be(before, now)
  }

  // Nothing rewrites a game's past, or changes what kind of game it is.
  claim every method {
    @is_demo == old @is_demo
      and @mode == old @mode
      and @history.steps.size >= old @history.steps.size
      and identical(@history.steps[..old @history.steps.size], old @history.steps[..])
  }

pub fn Game.new(rope_kind: RopeKind, is_demo: Bool, mode: Mode = :rhyme) -> Game {
  claim result.rope_kind == rope_kind
    and result.is_demo == is_demo
    and result.history.steps.size == 1
  claim result.mode == mode and result.chosen_rope == rope_kind

  yard = Yard(rope_kind.material())
  Game {
    is_demo,
    mode,
    rope_kind,
    chosen_rope: rope_kind,
    history: History(yard, rope_kind),
    yard,
    pepper: Pepper(rope_kind),
  }
}

pub fn Game.count(self) -> Int { @yard.skipping.tally.count }

fn Game.is_waiting(self) -> Bool { @yard.skipping.jumper.doing == :waiting }

spec fn Game.is_change_overdue(self) -> Bool { @is_waiting() and @chosen_rope != @rope_kind }

// The ropes change at once if she's waiting. Otherwise the hand stops, so that she comes out.
pub fn Game.choose_rope(edit self, edit controls: Controls, kind: RopeKind) {
  claim @chosen_rope == kind and @count() == old @count() and @pepper.points == old @pepper.points
  claim @history.count_shares.best == old @history.count_shares.best
    and @history.point_shares.best == old @history.point_shares.best
  claim if kind == old @chosen_rope {
    identical(self, old self) and identical(controls, old controls)
  } else {
    @rope_kind == if old @is_waiting() { kind } else { old @rope_kind }
      and (old @is_waiting() or @is_stop_due)
  }

  if kind == @chosen_rope { return }
  @chosen_rope = kind
  if not @is_waiting() {
    controls.stop()
    @is_stop_due = true
  }

  @change_ropes_if_due()
}

fn Game.change_ropes_if_due(edit self) {
  claim @rope_kind == if old @is_waiting() { old @chosen_rope } else { old @rope_kind }
  claim @history.count_shares.best == old @history.count_shares.best
  claim @history.point_shares.best == old @history.point_shares.best

  if @chosen_rope == @rope_kind or not @is_waiting() { return }
  @rope_kind = @chosen_rope
  @yard.change_ropes(@rope_kind.material())
  @pepper.change_ropes(@rope_kind)
  @beat.hear(@pepper.call())
  @effects.change_ropes()
  @history.add_step(@yard, @rope_kind, @pepper.points)
}

// Plays on for the length of a frame, and returns what there was to hear.
pub fn Game.advance(
  edit self,
  edit controls: Controls,
  demo_tempo: F64,
  seconds: F64,
) -> List<Cue> {
  // Only the player chooses the ropes, and a change never waits once she's back in her place.
  claim @chosen_rope == old @chosen_rope
  claim every i in old @history.steps.size..@history.steps.size {
    @history.steps[i].rope_kind == @chosen_rope or @history.steps[i].rope_kind == old @rope_kind
  }

  claim if not old @is_change_overdue() { not @is_change_overdue() }

  var cues = List<Cue>()
  controls.circling.begin_frame(seconds)
  @unspent_seconds += seconds.clamp(0.0, longest_frame)
  while @unspent_seconds >= tick_seconds {
    invariant @rope_kind == @chosen_rope or @rope_kind == old @rope_kind
    invariant every i in old @history.steps.size..@history.steps.size {
      @history.steps[i].rope_kind == @chosen_rope or @history.steps[i].rope_kind == old @rope_kind
    }

    @unspent_seconds -= tick_seconds
    var aim = controls.next_aim(if @is_demo { demo_tempo } else { none }, tick_seconds)

    // A demonstration of Pepper has no pace of its own.
    if @is_demo and @mode == :pepper { aim = Vec2.at_angle(@beat.angle()) }
    cues.extend(@tick(aim, @is_stop_due or (controls.is_stopped() and not @is_demo)))
    @change_ropes_if_due()
  }

  cues
}

fn Game.tick(edit self, aim: Vec2, is_stopped: Bool) -> List<Cue> {
  count_before = @count()
  slaps = @yard.tick(aim, is_stopped: is_stopped)
  if @mode == :pepper { @pepper.tick(count_before, @yard.skipping, is_stopped) }
  @is_stop_due = false
  @seconds += tick_seconds
  @history.add_step(@yard, @rope_kind, @pepper.points)
  @effects.tick(@yard, slaps, @mode == :rhyme)
  var cues = @listener.hear(@yard.skipping, slaps, tick_seconds)
  if @mode == :rhyme { return cues }

  // A jump is heard as a piece of the rhyme's tune, and in Pepper the beat takes its place.
  cues.retain(cue => cue is not :jump(_))
  if @beat.tick(@pepper.call()) { cues.push(:pulse) }
  cues
}
