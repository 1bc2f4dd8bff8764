import random
import ../physics/material { heavy_rope, light_cord }
import ../physics/turning { Player, ticks_in }
import ../physics/yard { tick_seconds }
import ../rhyme { rhyme_length }
import ./piercing { is_rope_through, is_rope_through_her }

test "the jumper is drawn where the rules have her, and the turners hold the ropes' ends" {
  var turning = Player(heavy_rope), manner = Manner()
  for _ in 0..ticks_in(18.0) {
    turning.tick(1.1)
    yard = turning.yard
    manner.follow(yard.skipping, tick_seconds)
    (figure, body) = (jumper(yard, manner), yard.skipping.jumper.body())
    expect figure.feet.all(foot => (foot.y * 1000.0).is_near(F64(body.low), 0.001))
    expect (figure.hips.z * 2000.0).is_near(F64(body.near + body.far), 0.001)
    expect 0.0 <= F64(body.high) - (figure.head.at.y + figure.head.radius) * 1000.0 < 100.0
    expect player(yard).hands == [yard.second.beads[0].at, yard.first.beads[0].at]
    expect partner(yard).hands == [yard.first.beads[links].at, yard.second.beads[links].at]
  }

  expect turning.count() > rhyme_length
}

test "a fast, heavy arch doesn't sweep through her hands as she waits" {
  var turning = Player(heavy_rope), manner = Manner()
  for _ in 0..ticks_in(5.0) {
    turning.tick(1.6)
    manner.follow(turning.yard.skipping, tick_seconds)
    if turning.yard.skipping.jumper.doing != :waiting { break }
    expect not jumper(turning.yard, manner).hands
      .any(hand => is_rope_through(turning.yard, hand, 0.037))
  }
}

// Her hands and a running foot reach outside her box, so this looks at her as she's drawn.
test "a rope is never seen to go through her without catching her" {
  set_time_limit(300s)
  var turning = Player(each(heavy_rope, light_cord)), manner = Manner()
  (tempo, unsteadiness) = (each(0.7, -1.0, 1.3, -1.6), each(0.02, 0.04))
  var rng = random.new(8), wander = 0.0
  for _ in 0..ticks_in(75.0) {
    wander += unsteadiness * rng.normal() - wander / 60.0
    turning.tick(tempo * (1.0 + wander))
    yard = turning.yard
    manner.follow(yard.skipping, tick_seconds)
    expect yard.skipping.jumper.doing.is_caught()
      or not is_rope_through_her(yard, jumper(yard, manner))
  }
}
