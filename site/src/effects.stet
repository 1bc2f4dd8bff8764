// Things that are only for show. Nothing here changes what the ropes or the jumper do.
import ./manner { Manner }
import ./physics/vector { Vec3 }
import ./physics/yard { Yard, tick_seconds }

const trail_length = 18

pub type Effects {
  // Each rope's shape at the last few ticks, oldest first.
  pub readonly first_trail: List<List<Vec3>> = [],
  pub readonly second_trail: List<List<Vec3>> = [],
  pub readonly manner: Manner = Manner(),
}

pub fn Effects.new() -> Effects { Effects {} }

pub fn Effects.tick(edit self, yard: Yard) {
  extend_trail(edit @first_trail, yard.first.points())
  extend_trail(edit @second_trail, yard.second.points())
  @manner.follow(yard.skipping.jumper, tick_seconds)
}

fn extend_trail(edit trail: List<List<Vec3>>, take points: List<Vec3>) {
  if trail.size >= trail_length { _ = trail.remove(0) }
  trail.push(points)
}
