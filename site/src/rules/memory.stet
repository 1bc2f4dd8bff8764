// What the jumper remembers of one rope, and what she expects it to do next.
import ./outline { Outline, Side }

pub const ticks_per_second = 120

// How many ticks a turn takes, for the turns that she's willing to jump.
pub const fastest_turn = 56
pub const slowest_turn = 200
pub type Turn = Int where fastest_turn <= it <= slowest_turn

const turns_watched = 3
const ticks_remembered = 410

// A rope has to cross the middle of the yard below this height to make a beat.
const beat_height = 330

// A rope that bounces back over the line this soon hasn't made another turn.
const bounce_ticks = 20

// A rope is repeating its last turn if it has strayed by no more than this many millimeters, for
// this many ticks.
const furthest_stray = 400
const ticks_compared = 30

// Whether the rope crosses the line between the turners, low down, as it goes between these places.
spec fn sweeps(from: Outline, to: Outline) -> Bool {
  (from.near + from.far < 0) != (to.near + to.far < 0) and to.high < 330
}

// The ticks at which a rope that was in these places made its beats.
spec fn beats_in(seen: [Outline]) -> [Int] {
  claim every beat in result { 0 < beat < seen.size }

  if seen.size < 2 { return [] }
  now = seen.size - 1
  earlier = beats_in(seen[..now])
  is_bounce = earlier.last() is some(beat) and now - beat <= 20
  if sweeps(seen[now - 1], seen[now]) and not is_bounce { earlier + [now] } else { earlier }
}

// How long it is from the last of these beats until `tick`. She only counts up to 410, which also
// stands for the time before the first beat.
spec fn wait_after(beats: [Int], tick: Int) -> Int {
  if beats.last() is some(beat) { min(tick - beat, 410) } else { 410 }
}

pub type Memory {
  // Where the rope was at each recent tick, and how long its last turns took, oldest first.
  pub readonly outlines: List<Outline> = [],
  pub readonly turns: List<Int> = [],

  // A beat is the moment that the rope sweeps the ground between the turners.
  pub readonly ticks_since_beat: Int = ticks_remembered,
  pub readonly came_from: Side = :far,

  // Where the rope was at every tick since the game began or the ropes were changed, which only the
  // proofs look at.
  pub readonly seen: ProofOnly<List<Outline>> = proof_only([]),
}
  // She remembers what the rope really did, in order: its last 410 places and its last three turns.
  claim @outlines == @seen[max(@seen.size - 410, 0)..]
  claim @turns.size == min(beats_in(@seen).size, 3)
  claim every i, turn in @turns {
    beats = beats_in(@seen)
    last = beats.size - @turns.size + i
    turn == wait_after(beats[..last], beats[last])
  }
  claim @ticks_since_beat == wait_after(beats_in(@seen), @seen.size - 1)
  claim if beats_in(@seen).last() is some(beat) {
    (@came_from == :near) == (@seen[beat - 1].near + @seen[beat - 1].far < 0)
  }

pub fn Memory.new() -> Memory {
  claim result.seen.is_empty()

  Memory {}
}

fn side_of(rope: Outline) -> Side {
  if rope.near + rope.far < 0 { :near } else { :far }
}

pub fn Memory.note(edit self, rope: Outline) {
  claim @outlines.last() == some(rope)
  claim @seen == old @seen + [rope]

  previous_side = side_of(@outlines.last() else rope)
  has_swept = side_of(rope) != previous_side and rope.high < beat_height
  @ticks_since_beat = min(@ticks_since_beat + 1, ticks_remembered)
  if has_swept and @ticks_since_beat > bounce_ticks {
    if @turns.size >= turns_watched { _ = @turns.remove(0) }
    @turns.push(@ticks_since_beat)
    @ticks_since_beat = 0
    @came_from = previous_side
  }

  if @outlines.size >= ticks_remembered { _ = @outlines.remove(0) }
  @outlines.push(rope)
  @seen = proof_only(@seen + [rope])
}

// The last three turns were all of a length that she can jump, none took more than `slack` percent
// longer than another, and the one that's under way isn't overdue.
pub spec fn Memory.is_steady(self, slack: Int) -> Bool {
  @turns.size == 3
    and (every turn in @turns { 56 <= turn <= 200 })
    and (every a in @turns {
      every b in @turns { a * 100 <= b * (100 + slack) }
    })
    and @ticks_since_beat * 100 <= @turns[2] * (100 + slack)
}

// She never trusts a rhythm that she hasn't watched. Its turns are the whole times between the
// rope's last four beats, and she still remembers every tick of the last two.
pub proof fn a_steady_rhythm_was_watched(rope: Memory, slack: u8) {
  require rope.is_steady(slack)

  spec beats = beats_in(rope.seen)
  claim beats.size >= 4
  claim every i in 0..3 {
    rope.turns[i] == beats[beats.size - 3 + i] - beats[beats.size - 4 + i]
  }

  claim rope.turns[1] + rope.turns[2] < rope.outlines.size
}

// The length of the last turn, if the rhythm is steady to within `slack` percent.
pub fn Memory.steady_turn(self, slack: u8) -> Turn? {
  claim (result is not none) == @is_steady(slack)
  claim if result is some(turn) { turn == @turns[2] }

  [oldest, middle, latest] = @turns[..] else return none
  shortest = try Turn.of(min(oldest, min(middle, latest)))
  longest = try Turn.of(max(oldest, max(middle, latest)))
  allowed = 100 + Int(slack)
  if longest * 100 > shortest * allowed { return none }
  if @ticks_since_beat * 100 > latest * allowed { return none }
  Turn.of(latest)
}

// For the last quarter of a second, the rope has been within 40 cm of where it was a turn before.
// One moment wouldn't do, since a rope that has turned back can cross that place.
pub spec fn Memory.is_repeating(self) -> Bool {
  @turns.last() is some(turn)
    and 0 < turn <= @seen.size - 30
    and every tick in @seen.size - 30..@seen.size {
      not @seen[tick].is_clear_of(@seen[tick - turn], 400)
    }
}

pub fn Memory.has_strayed(self, turn: Turn) -> Bool {
  proved require @turns.last() == some(Int(turn))
  claim result == not @is_repeating()

  start = @outlines.size - ticks_compared
  if start < turn { return true }
  for i in start..@outlines.size {
    if @outlines[i].is_clear_of(@outlines[i - turn], furthest_stray) { return true }
  }

  false
}

// Where the rope will be `ahead` ticks from now, if it keeps repeating the `period` ticks that led
// up to now.
pub fn Memory.replay(self, period: Int, ahead: Int) -> Outline? {
  claim (result is not none) == (0 < period < @outlines.size)
  claim if result is some(rope) and 0 <= ahead < period {
    rope == @outlines[@outlines.size - 1 + ahead - period]
  }

  // Before now, it's where the rope really was. From now on, it's where the rope was a whole number
  // of periods earlier.
  spec now = @seen.size - 1
  claim if result is some(rope) and -period <= ahead < 0 { rope == @seen[now + ahead] }
  claim if result is some(rope) and ahead >= 0 { rope == @seen[now - period + ahead % period] }

  if not 0 < period < @outlines.size { return none }
  @outlines[@outlines.size - 1 - period + ahead.floor_mod(period)]
}

// How far the rope is from where it was one turn ago, in millimeters.
pub fn Memory.surprise(self) -> F64? {
  expected = try @replay(try @turns.last(), 0)
  distance(middle_of(expected), middle_of(try @outlines.last()))
}

// How soon the rope will reach the ground between the turners, or none if it isn't closing in.
pub fn Memory.ticks_to_arrival(self) -> F64? {
  span = 4
  now = distance(middle_of(try @outlines.last()), (0.0, 0.0))
  before = distance(middle_of(try @replay(span, 0)), (0.0, 0.0))
  if now >= before { return none }
  now * F64(span) / (before - now)
}

fn middle_of(rope: Outline) -> (F64, F64) {
  (F64(rope.near + rope.far) / 2.0, F64(rope.low + rope.high) / 2.0)
}

fn distance(a: (F64, F64), b: (F64, F64)) -> F64 { (a.0 - b.0).hypot(a.1 - b.1) }
