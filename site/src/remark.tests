import ./physics/material { heavy_rope }
import ./physics/turning { Player, ticks_in }

test "she says what's keeping her out" {
  (tempo, remark) = each((0.0, Remark.start_turning), (0.5, Remark.faster), (2.2, Remark.slower))
  var player = Player(heavy_rope)
  player.turn(tempo, 8.0)
  expect remark_on(player.yard) == remark
}

test "she talks her way into steady ropes" {
  var player = Player(heavy_rope), said = List<Remark>()
  player.turn(1.1, 1.5)
  for _ in 0..ticks_in(6.0) {
    player.tick(1.1)
    remark = remark_on(player.yard)
    if said.last() != remark { said.push(remark) }
  }

  expect said == [:watching, :ready, :running_in, :jumping]
}
