// The moments in a game that make a sound.
import ./physics/rope { Slap }
import ./rules/skipping { Skipping }

// `loudness` runs from 0 to 1.
pub type Cue = slap(loudness: F64) | jump(count: Int) | trip | pulse

// A rope lands a bead at a time, and all that lands within this many seconds is heard as one slap.
const slap_seconds = 0.2

pub type Listener { count: Int = 0, is_tripped: Bool = false, since_slap: F64 = slap_seconds }

pub fn Listener.new() -> Listener { Listener {} }

// The cues for one tick.
pub fn Listener.hear(edit self, skipping: Skipping, slaps: [Slap], seconds: F64) -> List<Cue> {
  var cues = List<Cue>()
  @since_slap += seconds
  if @since_slap >= slap_seconds and slaps.map(slap => slap.speed).max() is some(speed) {
    cues.push(:slap(min(speed / 5.0, 1.0)))
    @since_slap = 0.0
  }

  is_tripped = skipping.jumper.doing == :tripped
  if is_tripped and not @is_tripped { cues.push(:trip) }
  if skipping.tally.count > @count { cues.push(:jump(skipping.tally.count)) }
  @is_tripped = is_tripped
  @count = skipping.tally.count
  cues
}
