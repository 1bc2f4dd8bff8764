// The rules put together. Given where the ropes are at each tick, this moves the jumper and keeps
// the count. It knows nothing about how ropes move.
import ./gap { is_clear_gap }
import ./jumper { Jumper }
import ./memory { Memory }
import ./outline { Outline, sight }
import ./tally { Glance, Tally }

pub type Skipping {
  pub readonly first: Memory = Memory(),
  pub readonly second: Memory = Memory(),
  pub readonly jumper: Jumper = Jumper(),
  pub readonly tally: Tally = Tally(),
}

pub fn Skipping.new() -> Skipping { Skipping {} }

spec fn is_touched(first: Outline, second: Outline, body: Outline) -> Bool {
  not first.is_clear_of(body, 0) or not second.is_clear_of(body, 0)
}

// `is_hit` says that a rope has bounced off her since the last tick. That's a touch, even if the
// two are apart again by now.
pub fn Skipping.tick(edit self, first: Outline, second: Outline, is_hit: Bool = false) {
  // Any touch resets the count, and nothing else ever takes a jump away.
  claim if is_hit or is_touched(first, second, @jumper.body()) {
    @tally.count == 0 and not @jumper.doing.is_in_play()
  } else if (old @tally).sees_a_pass(glance_at(first, second, @jumper.body())) {
    @tally.count == old @tally.count + (if old @tally.is_jump_spent { 0 } else { 1 })
  } else {
    @tally.count == old @tally.count
  }

  // She enters only by a gap that she predicts from memories which are up to date.
  claim @first.outlines.last() == some(first) and @second.outlines.last() == some(second)
  claim if @jumper.doing.is_in_play() and not old @jumper.doing.is_in_play() {
    @jumper.doing is :running_in(entry) and is_clear_gap(@first, @second, entry)
  }

  @first.note(first)
  @second.note(second)
  @jumper.step(@first, @second)
  glance = Glance { ..glance_at(first, second, @jumper.body()), is_hit }
  @tally.observe(glance)
  if glance.has_touch() { @jumper.trip() }
}

fn glance_at(first: Outline, second: Outline, body: Outline) -> Glance {
  claim result.first == sight(first, body) and result.second == sight(second, body)
  claim result.is_airborne == (body.low > 0) and not result.is_hit

  Glance { first: sight(first, body), second: sight(second, body), is_airborne: body.low > 0 }
}
