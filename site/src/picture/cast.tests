import ../physics/material { heavy_rope }
import ../physics/rope { thickness }
import ../physics/turning { Player, ticks_in }
import ../physics/yard { tick_seconds }
import ../rhyme { rhyme_length }

test "the jumper is drawn where the rules have her, and the turners hold the ropes' ends" {
  var turning = Player(heavy_rope), manner = Manner()
  for _ in 0..ticks_in(18.0) {
    turning.tick(1.1)
    yard = turning.yard
    manner.follow(yard.skipping, tick_seconds)
    (figure, body) = (jumper(yard, manner), yard.skipping.jumper.body())
    expect figure.feet.all(foot => (foot.y * 1000.0).is_near(F64(body.low), 0.001))
    expect (figure.hips.z * 2000.0).is_near(F64(body.near + body.far), 0.001)
    expect 0.0 <= F64(body.high) - (figure.head.at.y + figure.head.radius) * 1000.0 < 100.0
    expect player(yard).hands == [yard.second.beads[0].at, yard.first.beads[0].at]
    expect partner(yard).hands == [yard.first.beads[links].at, yard.second.beads[links].at]
  }

  expect turning.count() > rhyme_length
}

// Whether a rope passes through a ball, looking at points a centimeter or so apart along it.
fn is_rope_through(yard: Yard, center: Vec3, radius: F64) -> Bool {
  [yard.first, yard.second].any(rope => {
    any link in 0..links {
      (start, end) = (rope.beads[link].at, rope.beads[link + 1].at)
      (start - center).length() < 0.4 and any step in 0..16 {
        (start.toward(end, F64(step) / 16.0) - center).length() < radius + thickness / 2.0
      }
    }
  })
}

test "a fast, heavy arch doesn't sweep through her hands as she waits" {
  var turning = Player(heavy_rope), manner = Manner()
  for _ in 0..ticks_in(5.0) {
    turning.tick(1.6)
    manner.follow(turning.yard.skipping, tick_seconds)
    if turning.yard.skipping.jumper.doing != :waiting { break }
    expect not jumper(turning.yard, manner).hands
      .any(hand => is_rope_through(turning.yard, hand, 0.037))
  }
}
