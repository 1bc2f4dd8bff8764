// The jumper's size, and the paths that her moves take, in millimeters and ticks.
import ./memory { Turn, fastest_turn }
import ./outline { Outline, Side }

pub const half_width = 150
pub const height = 1200
pub const hop_height = 270

// How far from the middle of the yard she waits.
pub const waiting_distance = 1850

// She tucks up her knees, so her head rises half as far as her feet do.
pub fn body_at(across: Int, lift: Size) -> Outline {
  claim result.low == lift and result.high >= height
  claim result.near == across - half_width and result.far == across + half_width

  Outline {
    near: across - half_width,
    far: across + half_width,
    low: lift,
    high: max(height + lift / 2, lift),
  }
}

pub fn waiting_place(side: Side) -> Int { side.sign * waiting_distance }

// Goes from one place to another in `ticks`, starting and stopping gently.
pub fn glide(from: Int, to: Int, tick: Int, ticks: Int) -> Int {
  claim if tick <= 0 { result == from } else if tick >= ticks { result == to } else { true }

  if tick <= 0 { return from }
  if tick >= ticks { return to }
  from + (to - from) * tick * tick * (3 * ticks - 2 * tick) / (ticks * ticks * ticks)
}

// How high her feet are, `tick` ticks into a hop that lasts for `ticks`.
pub fn lift_at(tick: Int, ticks: Int) -> Size {
  if not 0 < tick < ticks { return 0 }
  4 * hop_height * tick * (ticks - tick) / (ticks * ticks)
}

// A rope comes every half turn, so this leaves her a moment on the ground between two.
pub fn hop_ticks(turn: Turn) -> Int { min(turn * 34 / 100, 46) }

pub fn run_ticks(turn: Turn) -> Int { turn * 62 / 100 }

// She leaves faster than she came, if she can, since the ropes may be quicker than `turn` by now.
pub fn exit_ticks(turn: Turn) -> Int { max(turn * 43 / 100, run_ticks(fastest_turn)) }

// A run from her waiting place to the middle, which ends in a leap over the first rope.
pub data Entry { side: Side, turn: Turn }

pub fn Entry.takeoff(self) -> Int { run_ticks(@turn) - hop_ticks(@turn) / 2 }
pub fn Entry.landing(self) -> Int { @takeoff() + hop_ticks(@turn) }

pub fn Entry.across(self, tick: Int) -> Int {
  glide(waiting_place(@side), 0, tick, run_ticks(@turn))
}

pub fn Entry.lift(self, tick: Int) -> Size { lift_at(tick - @takeoff(), hop_ticks(@turn)) }
pub fn Entry.body(self, tick: Int) -> Outline { body_at(@across(tick), @lift(tick)) }

// Every way in starts where she waits, and ends with a leap that lands her in the middle.
pub proof fn an_entry_goes_all_the_way(entry: Entry) {
  claim entry.body(0) == body_at(waiting_place(entry.side), 0)
  claim entry.body(entry.landing()) == body_at(0, 0)
  claim 0 < entry.takeoff() < entry.landing() - 1
  claim every tick in 0..=entry.landing() {
    (entry.lift(tick) > 0) == (entry.takeoff() < tick < entry.landing())
  }
}
