// Predicting a clear gap from the ropes' recent turns.
import ./memory { Memory }
import ./moves { Entry, body_at, hop_height }
import ./outline { Outline, Side, sight }

// She only runs in while the turns are within this many percent of each other.
pub const entry_slack = 14

// She wants this many millimeters to spare, even if a rope is `timing_error` ticks early or late.
const margin = 40
const timing_error = 2

// If the rope repeats its last `period` ticks, it stays well clear of her from her first step until
// she has landed in the middle.
spec fn misses_her(rope: Memory, period: Int, entry: Entry) -> Bool {
  every tick in 0..=entry.landing() {
    every error in -2..=2 {
      rope.replay(period, tick + error) is some(place) and place.is_clear_of(entry.body(tick), 40)
    }
  }
}

// All through its last turn, the rope went round the place where she'll be at the top of a hop.
spec fn goes_round_her(rope: Memory, period: Int) -> Bool {
  every tick in 0..period {
    rope.replay(period, tick) is some(place) and place.is_clear_of(body_at(0, 270), 40)
  }
}

// The rope is steady, is still doing what it did a turn ago, has room for her to jump in, and would
// miss her on the way whichever of its last two turns it repeated.
pub spec fn leaves_a_gap(rope: Memory, entry: Entry) -> Bool {
  rope.is_steady(14)
    and rope.is_repeating()
    and goes_round_her(rope, rope.turns[2])
    and misses_her(rope, rope.turns[2], entry)
    and misses_her(rope, rope.turns[2] + rope.turns[1], entry)
}

// A gap is no use unless she can jump what follows it, so her leap has to clear one of the ropes.
spec fn passes_under_her(rope: Memory, entry: Entry) -> Bool {
  rope.turns.last() is some(period) and any tick in entry.takeoff()..entry.landing() {
    rope.replay(period, tick) is some(place) and sight(place, entry.body(tick)) == :beneath
  }
}

pub spec fn is_clear_gap(first: Memory, second: Memory, entry: Entry) -> Bool {
  leaves_a_gap(first, entry)
    and leaves_a_gap(second, entry)
    and entry.turn == first.turns[2]
    and (passes_under_her(first, entry) or passes_under_her(second, entry))
}

// The way in from this side, if she predicts that starting now is safe.
pub fn find_gap(first: Memory, second: Memory, side: Side) -> Entry? {
  claim if result is some(entry) { entry.side == side and is_clear_gap(first, second, entry) }

  // She doesn't pass up a gap, either.
  claim every entry: Entry {
    if entry.side == side and is_clear_gap(first, second, entry) { result == some(entry) }
  }

  entry = Entry { side, turn: try first.steady_turn(entry_slack) }
  if not (has_gap(first, entry) and has_gap(second, entry)) { return none }
  if leaps_over(first, entry) or leaps_over(second, entry) { entry } else { none }
}

fn has_gap(rope: Memory, entry: Entry) -> Bool {
  claim result == leaves_a_gap(rope, entry)

  latest = rope.steady_turn(entry_slack) else return false
  if rope.has_strayed(latest) or not has_room_to_jump(rope, latest) { return false }
  stays_clear(rope, latest, entry) and stays_clear(rope, latest + rope.turns[1], entry)
}

fn has_room_to_jump(rope: Memory, period: Int) -> Bool {
  claim result == goes_round_her(rope, period)

  for tick in 0..period {
    place = rope.replay(period, tick) else return false
    if not place.is_clear_of(body_at(0, hop_height), margin) { return false }
  }

  true
}

fn stays_clear(rope: Memory, period: Int, entry: Entry) -> Bool {
  claim result == misses_her(rope, period, entry)

  for tick in 0..=entry.landing() {
    if not has_room(rope, period, tick, entry.body(tick)) { return false }
  }

  true
}

fn has_room(rope: Memory, period: Int, tick: Int, body: Outline) -> Bool {
  for error in -timing_error..=timing_error {
    place = rope.replay(period, tick + error) else return false
    if not place.is_clear_of(body, margin) { return false }
  }

  true
}

fn leaps_over(rope: Memory, entry: Entry) -> Bool {
  claim result == passes_under_her(rope, entry)

  period = rope.turns.last() else return false
  for tick in entry.takeoff()..entry.landing() {
    place = rope.replay(period, tick) else return false
    if sight(place, entry.body(tick)) == :beneath { return true }
  }

  false
}
