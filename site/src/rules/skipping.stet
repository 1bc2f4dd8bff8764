// The rules put together. Given where the ropes are at each tick, this moves the jumper and keeps
// the count. It knows nothing about how ropes move.
import ./gap { is_clear_gap }
import ./jumper { Jumper }
import ./memory { Memory }
import ./moves { Entry }
import ./outline { Outline, sight }
import ./tally { Glance, Tally }

pub type Skipping {
  pub readonly first: Memory = Memory(),
  pub readonly second: Memory = Memory(),
  pub readonly jumper: Jumper = Jumper(),
  pub readonly tally: Tally = Tally(),
}
  // The count and her memory are fed from the same ropes.
  claim @tally.first.seen.last() == @first.seen.last().map(rope => sight(rope, @jumper.body()))
  claim @tally.second.seen.last() == @second.seen.last().map(rope => sight(rope, @jumper.body()))

pub fn Skipping.new() -> Skipping {
  claim result.is_new()

  Skipping {}
}

pub spec fn Skipping.is_new(self) -> Bool {
  @jumper.doing == :waiting
    and @tally.count == 0
    and @first.seen.is_empty()
    and @second.seen.is_empty()
}

// She's waiting where she was, with the count that she had, and has seen nothing of the new ropes.
pub spec fn Skipping.carries_on_from(self, before: Skipping) -> Bool {
  before.jumper.doing == :waiting
    and identical(@jumper, before.jumper)
    and @tally.count == before.tally.count
    and @first.seen.is_empty()
    and @second.seen.is_empty()
}

// The old ropes' turns say nothing about the new ones, so she has to watch those afresh.
pub fn Skipping.change_ropes(edit self) {
  proved require @jumper.doing == :waiting
  claim @carries_on_from(old self)

  @first = Memory()
  @second = Memory()
  @tally.forget_ropes()
}

// What she remembers of the rope that she cleared in her latest counted jump.
pub fn Skipping.jumped_rope(self) -> read Memory {
  if @tally.has_jumped_first { @first } else { @second }
}

pub spec fn Skipping.is_touched(self, first: Outline, second: Outline, is_hit: Bool) -> Bool {
  is_hit or not first.is_clear_of(@jumper.body(), 0) or not second.is_clear_of(@jumper.body(), 0)
}

// A tick ago the rope was lower than her soles and right under her, and now it's off to one side.
spec fn came_out_from_under(rope: Memory, body_was: Outline, body: Outline) -> Bool {
  rope.seen.size >= 2 and {
    (was, now) = (rope.seen[rope.seen.size - 2], rope.seen[rope.seen.size - 1])
    was.high < body_was.low
      and was.near <= body_was.far
      and was.far >= body_was.near
      and (now.far < body.near or now.near > body.far)
  }
}

// The rope's turns are within 26% of each other, and it's within 98 cm of where it was a turn ago.
spec fn is_going_well(rope: Memory) -> Bool {
  rope.is_steady(26) and rope.surprise() is some(millimeters) and not millimeters > 980.0
}

// `is_hit` says that a rope has bounced off her since the last tick. That's a touch, even if the
// two are apart again by now. `is_hurried` says that the pace is too fast for an arch to last, and
// `is_stopped` that the player's hand has stopped.
pub fn Skipping.tick(
  edit self,
  first: Outline,
  second: Outline,
  is_hit: Bool = false,
  is_hurried: Bool = false,
  is_stopped: Bool = false,
) {
  // Each rope's histories get what was seen of that rope at this tick.
  claim @first.outlines.last() == some(first) and @second.outlines.last() == some(second)
  claim @first.seen == old @first.seen + [first] and @second.seen == old @second.seen + [second]
  claim @tally.first.seen == old @tally.first.seen + [sight(first, @jumper.body())]
  claim @tally.second.seen == old @tally.second.seen + [sight(second, @jumper.body())]

  // Any touch resets the count, and nothing else ever takes a jump away.
  claim if @is_touched(first, second, is_hit) {
    @tally.count == 0 and not @jumper.doing.is_in_play()
  } else if (old @tally).sees_a_pass(glance_at(first, second, @jumper.body())) {
    @tally.count == old @tally.count + (if old @tally.is_jump_spent { 0 } else { 1 })
  } else {
    @tally.count == old @tally.count
  }

  // A jump that has been counted or touched stays spent until she lands, and no longer.
  claim @tally.is_jump_spent
    == (@jumper.lift > 0
      and (old @tally.is_jump_spent
        or (old @tally).sees_a_pass(glance_at(first, second, @jumper.body()))
        or @is_touched(first, second, is_hit)))

  // The count never rises for a rope that she didn't jump, and `jumped_rope` is the one that she
  // did.
  claim if @tally.count > old @tally.count {
    came_out_from_under(@jumped_rope(), old @jumper.body(), @jumper.body())
  }

  // A touch catches her, and nothing else does.
  claim if not old @jumper.doing.is_caught() {
    @jumper.doing.is_caught() == @is_touched(first, second, is_hit)
  }

  claim if @jumper.doing == :tripped and old @jumper.doing != :tripped {
    @is_touched(first, second, is_hit)
  }

  // She enters only by a gap that she predicts from memories which are up to date.
  claim if @jumper.doing.is_in_play() and not old @jumper.doing.is_in_play() {
    old @jumper.doing == :waiting
      and @jumper.doing is :running_in(entry)
      and @jumper.clock == 0
      and entry.side == old @jumper.side
      and is_clear_gap(@first, @second, entry)
      and not is_hurried
      and not is_stopped
  }

  // She never runs in on a prediction that the ropes have already left behind.
  claim if @jumper.doing.is_in_play() and not old @jumper.doing.is_in_play() {
    @first.is_repeating() and @second.is_repeating()
  }

  // From the hundredth tick of her rest, she takes the first gap that comes while the hand is
  // neither hurried nor stopped.
  claim if old @jumper.doing == :waiting and @jumper.doing == :waiting {
    @jumper.clock == old @jumper.clock + 1 and @jumper.side == old @jumper.side
  }

  claim every entry: Entry {
    if old @jumper.doing == :waiting
        and old @jumper.clock >= 99
        and entry.side == old @jumper.side {
      @is_touched(first, second, is_hit)
        or is_hurried
        or is_stopped
        or not is_clear_gap(@first, @second, entry)
        or @jumper.doing == :running_in(entry)
    }
  }

  // She goes along the path that she checked, a tick at a time, until she lands or is touched.
  claim if old @jumper.doing is :running_in(entry) {
    if old @jumper.clock < entry.landing() {
      @jumper.body() == entry.body(old @jumper.clock + 1)
        and (@is_touched(first, second, is_hit)
          or (@jumper.doing == :running_in(entry) and @jumper.clock == old @jumper.clock + 1))
    } else {
      @jumper.body() == entry.body(entry.landing())
        and (@is_touched(first, second, is_hit) or @jumper.doing == :jumping(entry.turn))
    }
  }

  // She doesn't forget a stop for as long as she's in, and each time in starts afresh.
  claim if @jumper.doing.is_in_play() {
    @jumper.has_seen_stop
      == (old @jumper.doing.is_in_play() and (old @jumper.has_seen_stop or is_stopped))
  }

  // She starts to leave at the very tick that either rope goes wrong or is hurried, or that she has
  // both landed and seen a stop, and at no other.
  claim if old @jumper.doing is :jumping(_) and not @is_touched(first, second, is_hit) {
    if is_going_well(@first)
        and is_going_well(@second)
        and not is_hurried
        and not @jumper.has_seen_stop {
      @jumper.doing is :jumping(_)
    } else {
      @jumper.doing is :looking_for_exit(_) and @jumper.clock == 0
    }
  }

  // After that she neither stalls nor turns back, so she's in her place within 187 ticks.
  claim if not @is_touched(first, second, is_hit) {
    is_further_on = @jumper.doing == old @jumper.doing and @jumper.clock == old @jumper.clock + 1
    match old @jumper.doing {
      :looking_for_exit(_) => (is_further_on and @jumper.clock <= 100)
        or (@jumper.doing is :hopping_out(_) and @jumper.clock == 0)
      :hopping_out(_) => (is_further_on and @jumper.clock < 86) or @jumper.doing == :waiting
      else => true
    }
  }

  @first.note(first)
  @second.note(second)
  @jumper.step(@first, @second, is_hurried, is_stopped)
  glance = Glance { ..glance_at(first, second, @jumper.body()), is_hit }
  @tally.observe(glance)
  if glance.has_touch() { @jumper.trip() }
}

// How things stand one tick later, for the claims of those who call `tick`.
pub fn Skipping.after(
  self,
  first: Outline,
  second: Outline,
  is_hit: Bool,
  is_hurried: Bool,
  is_stopped: Bool,
) -> Skipping {
  var next = copy self
  next.tick(first, second, is_hit: is_hit, is_hurried: is_hurried, is_stopped: is_stopped)
  next
}

spec fn most_ticks_to_leave(jumper: Jumper) -> Int {
  match jumper.doing {
    :running_in(entry) => 189 + entry.landing() - jumper.clock
    :jumping(_) => 188
    :looking_for_exit(_) => max(187 - jumper.clock, 87)
    else => max(86 - jumper.clock, 1)
  }
}

// A resting hand can't keep her jumping. It never brings her in, and each tick of it counts down
// the 2.8 seconds that she has left at most.
pub proof fn a_resting_hand_lets_her_out(
  skipping: Skipping,
  first: Outline,
  second: Outline,
  is_hit: Bool,
  is_hurried: Bool,
) {
  spec next = skipping.after(first, second, is_hit, is_hurried, true)
  claim if next.jumper.doing.is_in_play() {
    skipping.jumper.doing.is_in_play()
      and 0 < most_ticks_to_leave(next.jumper) < most_ticks_to_leave(skipping.jumper) <= 336
  }
}

fn glance_at(first: Outline, second: Outline, body: Outline) -> Glance {
  claim result.first == sight(first, body) and result.second == sight(second, body)
  claim result.is_airborne == (body.low > 0) and not result.is_hit

  Glance { first: sight(first, body), second: sight(second, body), is_airborne: body.low > 0 }
}
