// What the jumper does from one tick to the next: waiting, running in, jumping and getting out.
import ./gap { find_gap, is_clear_gap }
import ./memory { Memory, Turn }
import ./moves { Entry, body_at, exit_ticks, glide, hop_ticks, lift_at, waiting_place }
import ./outline { Outline, Side }

// She catches her breath for this many ticks before she looks for another gap.
pub const rest_ticks = 100
const stumble_ticks = 80
const walk_ticks = 110

// Once she's in, she puts up with turns that differ by this many percent, and with a rope that's
// this many millimeters from where she expected it.
const jumping_slack = 26
const worst_surprise = 980.0

// A rope that's within this many millimeters of where it was a turn ago will keep the same time.
const on_time = 150.0

// A slow rope can drag along the ground, so its speed only tells her about this many ticks ahead.
const longest_guess = 17

// How far her feet drop in a tick when she has been tripped in the air.
const fall_per_tick = 14

pub type Doing =
  | waiting
  | running_in(Entry)
  | jumping(Turn)
  | looking_for_exit(Turn)
  | hopping_out(Turn)
  | tripped
  | walking_off(from: Int)

pub fn Doing.is_in_play(self) -> Bool {
  self is :running_in(_) | :jumping(_) | :looking_for_exit(_) | :hopping_out(_)
}

// The length of turn that she's keeping time to, while she's in play.
pub fn Doing.turn(self) -> Turn? {
  claim (result is not none) == @is_in_play()

  match self {
    :running_in(entry) => entry.turn
    :jumping(turn) | :looking_for_exit(turn) | :hopping_out(turn) => turn
    else => none
  }
}

pub fn Doing.is_caught(self) -> Bool {
  claim result == not (self == :waiting or @is_in_play())

  self is :tripped | :walking_off(_)
}

data Hop { tick: Int, ticks: Int }

pub type Jumper {
  pub readonly doing: Doing = :waiting,

  // How many ticks she has been doing it for.
  pub readonly clock: Int = 0,

  // The side that she's waiting on, or last came from, or is heading for.
  pub readonly side: Side = :far,
  pub readonly across: Int = waiting_place(:far),
  pub readonly lift: Size = 0,

  // The player's hand has stopped since she started in, so she'll leave even if it moves again.
  pub readonly has_seen_stop: Bool = false,
  hop: Hop? = none,
}
  claim @clock >= 0

  // Until she has found a gap she stays out, and then she takes just the path that she checked.
  claim if @doing == :waiting { @across == waiting_place(@side) }
  claim if @doing is :running_in(entry) {
    0 <= @clock <= entry.landing()
      and @across == entry.across(@clock)
      and @lift == entry.lift(@clock)
  }

  // Once she's in, she keeps to the middle until she runs out.
  claim if @doing is :jumping(_) | :looking_for_exit(_) { @across == 0 }

pub fn Jumper.new() -> Jumper {
  claim result.doing == :waiting

  Jumper {}
}

pub fn Jumper.body(self) -> Outline {
  claim result.near == @across - 150 and result.far == @across + 150
  claim result.low == @lift and result.high >= 1200

  body_at(@across, @lift)
}

// `is_hurried` says that the ropes are being turned too fast to stay in an arch, and `is_stopped`
// that the player's hand has stopped.
pub fn Jumper.step(edit self, first: Memory, second: Memory, is_hurried: Bool, is_stopped: Bool) {
  // The only way into the ropes is through a gap that she has just predicted.
  claim if @doing.is_in_play() and not old @doing.is_in_play() {
    old @doing == :waiting
      and @doing is :running_in(entry)
      and @clock == 0
      and entry.side == old @side
      and is_clear_gap(first, second, entry)
      and not is_hurried
      and not is_stopped
  }

  claim if old @doing is :running_in(entry) {
    @doing == if old @clock < entry.landing() { :running_in(entry) } else { :jumping(entry.turn) }
  }

  // Once she's rested, she takes the first gap that comes.
  claim every entry: Entry {
    if old @doing == :waiting and old @clock >= rest_ticks and entry.side == old @side {
      is_hurried
        or is_stopped
        or not is_clear_gap(first, second, entry)
        or @doing == :running_in(entry)
    }
  }

  @has_seen_stop = @doing.is_in_play() and (@has_seen_stop or is_stopped)
  match @doing {
    :waiting => @wait(first, second, is_hurried or is_stopped)
    :running_in(entry) => @run_in(entry)
    :jumping(turn) => @jump(turn, first, second, is_hurried or @has_seen_stop)
    :looking_for_exit(turn) => @look_for_exit(turn, first, second)
    :hopping_out(turn) => @leave(0, exit_ticks(turn))
    :tripped => @stumble()
    :walking_off(from) => @leave(from, walk_ticks)
  }
}

// A rope has touched her. She can't be tripped again until she's back in her place.
pub fn Jumper.trip(edit self) {
  claim not @doing.is_in_play() and @doing != :waiting
  claim @across == old @across and @lift == old @lift

  if @doing.is_caught() { return }
  @begin(:tripped)
  @hop = none
}

fn Jumper.begin(edit self, doing: Doing) {
  proved require doing is not :waiting | :running_in(_)
  proved require if doing is :jumping(_) | :looking_for_exit(_) { @across == 0 }

  @doing = doing
  @clock = 0
}

fn Jumper.wait(edit self, first: Memory, second: Memory, must_stay_out: Bool) {
  proved require @doing == :waiting

  @clock += 1
  if @clock < rest_ticks or must_stay_out { return }
  entry = find_gap(first, second, @side) else return
  self = Jumper { doing: :running_in(entry), side: @side, across: @across }
}

fn Jumper.run_in(edit self, entry: Entry) {
  proved require @doing == :running_in(entry)

  if @clock >= entry.landing() { return @begin(:jumping(entry.turn)) }
  @clock += 1
  @across = entry.across(@clock)
  @lift = entry.lift(@clock)
}

fn Jumper.jump(edit self, turn: Turn, first: Memory, second: Memory, must_leave: Bool) {
  proved require @doing is :jumping(_)

  @keep_hopping(turn, first, second)
  if not must_leave and trusted_turn(first) is some(latest) and trusted_turn(second) is not none {
    @doing = :jumping(latest)
  } else {
    @begin(:looking_for_exit(turn))
  }
}

// The length of a rope's last turn, unless its rhythm has gone wrong.
fn trusted_turn(rope: Memory) -> Turn? {
  if (try rope.surprise()) > worst_surprise { none } else { rope.steady_turn(jumping_slack) }
}

// The safe way out is toward where the rope under her feet has just come from. If no rope comes,
// she bolts.
fn Jumper.look_for_exit(edit self, turn: Turn, first: Memory, second: Memory) {
  proved require @doing is :looking_for_exit(_)

  @keep_hopping(turn, first, second)
  latest = if first.ticks_since_beat < second.ticks_since_beat { first } else { second }
  if latest.ticks_since_beat <= turn / 8 {
    @side = latest.came_from
    @begin(:hopping_out(turn))
  } else if @clock > turn / 2 {
    @begin(:hopping_out(turn))
  }
}

// She takes off so as to be at the top of her hop when the next rope arrives.
fn Jumper.keep_hopping(edit self, turn: Turn, first: Memory, second: Memory) {
  proved require @doing is :jumping(_) | :looking_for_exit(_)

  @clock += 1
  @follow_hop()
  ticks = hop_ticks(turn)
  if @hop is none and (is_due(first, ticks / 2) or is_due(second, ticks / 2)) {
    @hop = Hop { tick: 0, ticks }
  }
}

fn is_due(rope: Memory, within: Int) -> Bool {
  if rope.surprise() is some(off) and off < on_time and rope.turns.last() is some(turn) {
    return turn - rope.ticks_since_beat <= within
  }

  rope.ticks_to_arrival() is some(ticks) and ticks <= F64(min(within, longest_guess))
}

fn Jumper.follow_hop(edit self) {
  proved require @doing is not :running_in(_)

  hop = @hop else return
  next = Hop { ..hop, tick: hop.tick + 1 }
  @lift = lift_at(next.tick, next.ticks)
  @hop = if next.tick < next.ticks { next } else { none }
}

fn Jumper.stumble(edit self) {
  proved require @doing == :tripped

  @clock += 1
  @lift = max(@lift - fall_per_tick, 0)
  if @clock < stumble_ticks { return }
  if @across != 0 {
    @side = if @across < 0 { :near } else { :far }
  }

  @begin(:walking_off(@across))
}

fn Jumper.leave(edit self, from: Int, ticks: Int) {
  proved require @doing is :hopping_out(_) | :walking_off(_)

  @clock += 1
  @follow_hop()
  @across = glide(from, waiting_place(@side), @clock, ticks)
  if @clock >= ticks { self = Jumper { side: @side, across: waiting_place(@side) } }
}
