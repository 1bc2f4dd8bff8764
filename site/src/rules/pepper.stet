// Pepper, the game in which the pace is called and keeps rising. This has its calls and its points.
import ../rope_kind { RopeKind }
import ./memory { ticks_per_second }
import ./skipping { Skipping }

// A pace is in hundredths of a turn a second.
pub table Call | label: Str | from_points: Int | pace: Int | is_light_only: Bool {
  salt         | "Salt"     | 0                | 90        | false
  mustard      | "Mustard"  | 12               | 110       | false
  vinegar      | "Vinegar"  | 24               | 130       | false
  pepper       | "Pepper"   | 36               | 150       | false
  chili        | "Chili"    | 48               | 170       | true
  red_hot      | "Red hot"  | 60               | 190       | true
}

// A jump scores if its turn was within this many hundredths of the call's pace.
pub const pace_tolerance = 8

pub fn Call.tempo(self) -> F64 { F64(@pace) / 100.0 }
pub fn Call.pace_in_words(self) -> Text { "{@tempo().to_fixed(1)} turns a second" }

// The pace starts at 0.9, and rises by 0.2 for every dozen points, as far as the rope's last call.
spec fn pace_called(points: Int, kind: RopeKind) -> Int {
  min(90 + points / 12 * 20, if kind == :heavy { 150 } else { 190 })
}

pub fn call_at(points: Size, kind: RopeKind) -> Call {
  claim result.pace == pace_called(points, kind)

  Call.all.last_where(
    call => points >= call.from_points and (kind == :light or not call.is_light_only)
  ) else panic("the first call takes no points")
}

pub table Advice | word: Str {
  faster         | "Faster"
  slower         | "Slower"
}

// What to do about a turn that took this many ticks, or none if it was at the called pace.
fn Call.advice_on(self, turn: Int) -> Advice? {
  if 100 * ticks_per_second < (@pace - pace_tolerance) * turn { return :faster }
  if 100 * ticks_per_second > (@pace + pace_tolerance) * turn { return :slower }
  none
}

// The length of the turn that's judged, if a jump has just been counted with the hand moving.
spec fn judged_turn(count_before: Int, skipping: Skipping, is_stopped: Bool) -> Int? {
  if skipping.tally.count > count_before and not is_stopped {
    skipping.jumped_rope().turns.last()
  } else {
    none
  }
}

// The points one tick on. A turn of `turn` ticks is 12,000 / `turn` hundredths of a turn a second.
pub spec fn points_after(
  points: Int,
  kind: RopeKind,
  count_before: Int,
  skipping: Skipping,
  is_stopped: Bool,
) -> Int {
  is_scored = judged_turn(count_before, skipping, is_stopped) is some(turn)
    and (12_000 - pace_called(points, kind) * turn).abs() <= 8 * turn
  if skipping.tally.count == 0 { 0 } else if is_scored { points + 1 } else { points }
}

// Advice stays up for this many ticks, unless another jump comes first.
const advice_ticks = 180

pub type Pepper {
  pub readonly rope_kind: RopeKind,
  pub readonly points: Size = 0,

  // What the latest jump needed in order to score.
  pub readonly advice: Advice? = none,
  ticks_since_jump: Int = 0,
}

pub fn Pepper.new(rope_kind: RopeKind) -> Pepper { Pepper { rope_kind } }

pub fn Pepper.call(self) -> Call { call_at(@points, @rope_kind) }

pub fn Pepper.change_ropes(edit self, kind: RopeKind) {
  claim @rope_kind == kind and @points == old @points

  @rope_kind = kind
}

// Call this after each tick of `skipping`, with the count that it had before.
pub fn Pepper.tick(edit self, count_before: Size, skipping: Skipping, is_stopped: Bool) {
  claim @rope_kind == old @rope_kind
  claim @points == points_after(old @points, @rope_kind, count_before, skipping, is_stopped)

  // A jump that's too slow to score gets "Faster", and one that's too fast gets "Slower".
  spec pace = pace_called(old @points, old @rope_kind)
  claim if judged_turn(count_before, skipping, is_stopped) is some(turn) {
    (@advice == :faster) == (pace * turn - 12_000 > 8 * turn)
      and (@advice is none) == (@points > old @points)
  }

  claim if is_stopped and skipping.tally.count > count_before { @advice is none }

  count = skipping.tally.count
  if count == 0 {
    self = Pepper(@rope_kind)
  } else if count > count_before {
    @judge(if is_stopped { none } else { skipping.jumped_rope().turns.last() })
  } else {
    @ticks_since_jump += 1
    if @ticks_since_jump >= advice_ticks { @advice = none }
  }
}

fn Pepper.judge(edit self, turn: Int?) {
  @ticks_since_jump = 0
  @advice = none
  ticks = turn else return
  @advice = @call().advice_on(ticks)
  if @advice is none { @points += 1 }
}
