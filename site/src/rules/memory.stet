// What the jumper remembers of one rope, and what she expects it to do next.
import ./outline { Outline, Side }

pub const ticks_per_second = 120

// How many ticks a turn takes, for the turns that she's willing to jump.
pub const fastest_turn = 56
pub const slowest_turn = 200
pub type Turn = Int where fastest_turn <= it <= slowest_turn

const turns_watched = 3
const ticks_remembered = 410

// A rope has to cross the middle of the yard below this height to make a beat.
const beat_height = 330

// A rope that bounces back over the line this soon hasn't made another turn.
const bounce_ticks = 20

pub type Memory {
  // Where the rope was at each recent tick, and how long its last turns took, oldest first.
  pub readonly outlines: List<Outline> = [],
  pub readonly turns: List<Int> = [],

  // A beat is the moment that the rope sweeps the ground between the turners.
  pub readonly ticks_since_beat: Int = ticks_remembered,
  pub readonly came_from: Side = :far,
}

pub fn Memory.new() -> Memory { Memory {} }

fn side_of(rope: Outline) -> Side {
  if rope.near + rope.far < 0 { :near } else { :far }
}

pub fn Memory.note(edit self, rope: Outline) {
  claim @outlines.last() == some(rope)

  previous_side = side_of(@outlines.last() else rope)
  has_swept = side_of(rope) != previous_side and rope.high < beat_height
  @ticks_since_beat = min(@ticks_since_beat + 1, ticks_remembered)
  if has_swept and @ticks_since_beat > bounce_ticks {
    if @turns.size >= turns_watched { _ = @turns.remove(0) }
    @turns.push(@ticks_since_beat)
    @ticks_since_beat = 0
    @came_from = previous_side
  }

  if @outlines.size >= ticks_remembered { _ = @outlines.remove(0) }
  @outlines.push(rope)
}

// The last three turns were all of a length that she can jump, none took more than `slack` percent
// longer than another, and the one that's under way isn't overdue.
pub spec fn Memory.is_steady(self, slack: Int) -> Bool {
  @turns.size == 3
    and (every turn in @turns { 56 <= turn <= 200 })
    and (every a in @turns {
      every b in @turns { a * 100 <= b * (100 + slack) }
    })
    and @ticks_since_beat * 100 <= @turns[2] * (100 + slack)
}

// The length of the last turn, if the rhythm is steady to within `slack` percent.
pub fn Memory.steady_turn(self, slack: u8) -> Turn? {
  claim (result is not none) == @is_steady(slack)
  claim if result is some(turn) { turn == @turns[2] }

  [oldest, middle, latest] = @turns[..] else return none
  shortest = try Turn.of(min(oldest, min(middle, latest)))
  longest = try Turn.of(max(oldest, max(middle, latest)))
  allowed = 100 + Int(slack)
  if longest * 100 > shortest * allowed { return none }
  if @ticks_since_beat * 100 > latest * allowed { return none }
  Turn.of(latest)
}

// Where the rope will be `ahead` ticks from now, if it repeats its last `period` ticks.
pub fn Memory.replay(self, period: Int, ahead: Int) -> Outline? {
  claim (result is not none) == (0 < period < @outlines.size)
  claim if result is some(rope) and 0 <= ahead < period {
    rope == @outlines[@outlines.size - 1 + ahead - period]
  }

  if not 0 < period < @outlines.size { return none }
  @outlines[@outlines.size - 1 - period + ahead.floor_mod(period)]
}

// How far the rope is from where it was one turn ago, in millimeters.
pub fn Memory.surprise(self) -> F64? {
  expected = try @replay(try @turns.last(), 0)
  distance(middle_of(expected), middle_of(try @outlines.last()))
}

// How soon the rope will reach the ground between the turners, or none if it isn't closing in.
pub fn Memory.ticks_to_arrival(self) -> F64? {
  span = 4
  now = distance(middle_of(try @outlines.last()), (0.0, 0.0))
  before = distance(middle_of(try @replay(span, 0)), (0.0, 0.0))
  if now >= before { return none }
  now * F64(span) / (before - now)
}

fn middle_of(rope: Outline) -> (F64, F64) {
  (F64(rope.near + rope.far) / 2.0, F64(rope.low + rope.high) / 2.0)
}

fn distance(a: (F64, F64), b: (F64, F64)) -> F64 { (a.0 - b.0).hypot(a.1 - b.1) }
