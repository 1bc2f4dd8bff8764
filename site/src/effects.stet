// Things that are only for show. Nothing here changes what the ropes or the jumper do.
import ./dust { Dust }
import ./manner { Manner }
import ./physics/rope { Slap }
import ./physics/vector { Vec3 }
import ./physics/yard { Yard, tick_seconds }
import ./remark { Remark, remark_on }

const trail_length = 18

// A remark stays up for this many seconds, so that it can be read.
const shortest_remark = 0.9

pub type Effects {
  // Each rope's shape at the last few ticks, oldest first.
  pub readonly first_trail: List<List<Vec3>> = [],
  pub readonly second_trail: List<List<Vec3>> = [],
  pub readonly dust: Dust = Dust(),
  pub readonly manner: Manner = Manner(),
  pub readonly remark: Remark = :start_turning,
  pub readonly remark_age: F64 = 0.0,

  // Where the gauge's needle points. It eases toward the hand's `gauge_tempo`, so as not to
  // flicker.
  pub readonly needle: F64 = 0.0,
}

pub fn Effects.new() -> Effects { Effects {} }

pub fn Effects.tick(edit self, yard: Yard, slaps: [Slap], has_rhyme: Bool) {
  extend_trail(edit @first_trail, yard.first.points())
  extend_trail(edit @second_trail, yard.second.points())
  for slap in slaps { @dust.kick(slap, yard.material().weight) }
  @dust.tick(tick_seconds)
  @manner.follow(yard.skipping, tick_seconds, has_rhyme: has_rhyme)
  @needle += (yard.hand.gauge_tempo() - @needle) * 6.0 * tick_seconds
  @keep_up_with(remark_on(yard))
}

// The new ropes are still, so they have no blur, and the gauge starts from zero.
pub fn Effects.change_ropes(edit self) {
  @first_trail.clear()
  @second_trail.clear()
  @needle = 0.0
}

fn Effects.keep_up_with(edit self, latest: Remark) {
  @remark_age += tick_seconds
  if latest != @remark and (latest.is_urgent or @remark_age > shortest_remark) {
    @remark = latest
    @remark_age = 0.0
  }
}

fn extend_trail(edit trail: List<List<Vec3>>, take points: List<Vec3>) {
  if trail.size >= trail_length { _ = trail.remove(0) }
  trail.push(points)
}
