import ../physics/material { heavy_rope }
import ../physics/turning { Player, ticks_in }
import ../physics/yard { tick_seconds }
import ../rhyme { rhyme_length }

test "the jumper is drawn where the rules have her, and the turners hold the ropes' ends" {
  var turning = Player(heavy_rope), manner = Manner()
  for _ in 0..ticks_in(18.0) {
    turning.tick(1.1)
    yard = turning.yard
    manner.follow(yard.skipping, tick_seconds)
    (figure, body) = (jumper(yard, manner), yard.skipping.jumper.body())
    expect figure.feet.all(foot => (foot.y * 1000.0).is_near(F64(body.low), 0.001))
    expect (figure.hips.z * 2000.0).is_near(F64(body.near + body.far), 0.001)
    expect 0.0 <= F64(body.high) - (figure.head.at.y + figure.head.radius) * 1000.0 < 100.0
    expect player(yard).hands == [yard.second.beads[0].at, yard.first.beads[0].at]
    expect partner(yard).hands == [yard.first.beads[links].at, yard.second.beads[links].at]
  }

  expect turning.count() > rhyme_length
}
