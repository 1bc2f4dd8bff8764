// One game, which turns the time between frames into whole ticks.
import ./controls/controls { Controls }
import ./cues { Cue, Listener }
import ./effects { Effects }
import ./physics/yard { Yard, tick_seconds }
import ./rope_kind { RopeKind }

// A hidden tab gets no frames, so a long gap counts as a short one.
const longest_frame = 0.1

pub type Game {
  // These two hold from a game's start to its finish, so that unlike counts never mix.
  pub readonly is_demo: Bool,
  pub readonly rope_kind: RopeKind,
  pub readonly yard: Yard,
  pub readonly effects: Effects = Effects(),
  pub readonly seconds: F64 = 0.0,
  listener: Listener = Listener(),
  unspent_seconds: F64 = 0.0,
}

pub fn Game.new(rope_kind: RopeKind, is_demo: Bool) -> Game {
  Game { is_demo, rope_kind, yard: Yard(rope_kind.material()) }
}

pub fn Game.count(self) -> Int { @yard.skipping.tally.count }

pub fn Game.advance(
  edit self,
  edit controls: Controls,
  demo_tempo: F64,
  seconds: F64,
) -> List<Cue> {
  var cues = List<Cue>()
  @unspent_seconds += seconds.clamp(0.0, longest_frame)
  while @unspent_seconds >= tick_seconds {
    @unspent_seconds -= tick_seconds
    @seconds += tick_seconds
    aim = controls.next_aim(if @is_demo { demo_tempo } else { none }, tick_seconds)
    slaps = @yard.tick(aim)
    @effects.tick(@yard, slaps)
    cues.extend(@listener.hear(@yard.skipping, slaps, tick_seconds))
  }

  cues
}
