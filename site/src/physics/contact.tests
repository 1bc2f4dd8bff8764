import ./material { heavy_rope, light_cord }
import ../rules/moves { body_at, half_width }
import ./rope { thickness }
import ./turning { Player }
import ./vector { Vec2 }

test "crossed segments are closest where they cross, and parallel ones at their nearest ends" {
  along = Segment { start: Vec3 {}, end: Vec3 { x: 4.0 } }
  over = Segment { start: Vec3 { x: 1.0, y: 1.0, z: -1.0 }, end: Vec3 { x: 1.0, y: 1.0, z: 1.0 } }
  beyond = Segment { start: Vec3 { x: 5.0 }, end: Vec3 { x: 6.0 } }
  expect closest_shares(along, over) == (0.25, 0.5)
  expect closest_shares(along, beyond) == (1.0, 0.0)
}

test "ropes that lie too close are pushed apart" {
  var first = Rope(heavy_rope, -0.01), second = Rope(heavy_rope, 0.01)
  keep_ropes_apart(edit first, edit second)
  expect second.beads[links / 2].at.z - first.beads[links / 2].at.z > 0.04
}

type Across = Int where -400 <= it <= 400
type Lift = Int where 0 <= it <= 270

test "a rope that the jumper stops is a touch, before and after" (across: Across, lift: Lift) {
  var rope = Rope(heavy_rope, 0.0003)
  body = body_at(across, lift)
  half_depth = F64(half_width) / 1000.0
  before = copy rope
  has_hit = keep_out_of_jumper(edit rope, body)
  expect has_hit == (rope != before)
  if has_hit {
    expect not before.outline(half_depth).is_clear_of(body, 0)
    expect not rope.outline(half_depth).is_clear_of(body, 0)
  }
}

test "a rope stops against the jumper's ankles" {
  var rope = Rope(heavy_rope, 0.05)
  expect keep_out_of_jumper(edit rope, body_at(0, 0))
  expect rope.beads[links / 2].at.z > 0.12
}

data Jerk { x: i8, y: i8, ticks: u8 }

test "no way of waving the hand breaks a rope or drives it underground" (
  jerks: List<Jerk>,
  is_heavy: Bool,
) {
  set_time_limit(120s)
  material = if is_heavy { heavy_rope } else { light_cord }
  var player = Player(material)
  for jerk in jerks[..min(jerks.size, 12)] {
    for _ in 0..Int(jerk.ticks) % 24 {
      _ = player.yard.tick(Vec2 { x: F64(jerk.x), y: F64(jerk.y) } / 8.0)
    }

    for rope in [player.yard.first, player.yard.second] {
      expect rope.points().all(point => thickness / 2.0 <= point.y < 3.0)
      for i in 0..links {
        link = link_of(rope, i)
        expect (link.end - link.start).length() < 1.5 * material.length / F64(links)
      }
    }
  }
}
