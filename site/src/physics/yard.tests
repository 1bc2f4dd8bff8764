import ./material { heavy_rope, light_cord }
import ./rope { hand_height, links }
import ./turning { Player, ticks_in }

// How far above and below its middle each bead of the first rope goes, at a steady tempo.
fn bellies(material: Material, tempo: F64) -> List<F64> {
  var player = Player(material)
  player.turn(tempo, 5.0)
  var lows = List.filled(links + 1, 9.0), highs = List.filled(links + 1, -9.0)
  for _ in 0..ticks_in(2.0) {
    player.tick(tempo)
    for i, point in player.yard.first.points() {
      lows[i] = min(lows[i], point.y)
      highs[i] = max(highs[i], point.y)
    }
  }

  List.filled_by(links + 1, i => (highs[i] - lows[i]) / 2.0)
}

// A loop is a stretch of rope that swings wider than the hands do.
fn loop_count(material: Material, tempo: F64) -> Int {
  widths = bellies(material, tempo)
  var count = 0
  for i in 1..widths.size {
    if widths[i - 1] <= 0.28 < widths[i] { count += 1 }
  }

  count
}

test "ropes that nobody turns hang down to the ground and keep still" {
  var player = Player(each(heavy_rope, light_cord))
  player.rest(4.0)
  expect player.yard.first.beads[links / 2].at.y < 0.1
  expect player.yard.first.beads.all(bead => bead.velocity.length() < 0.15)
}

test "hurrying breaks an arch into two loops and then three, and heavy rope breaks sooner" {
  tempos = [1.1, 1.9, 2.8, 3.4]
  expect tempos.map(tempo => loop_count(heavy_rope, tempo)) == [1, 2, 3, 3]
  expect tempos.map(tempo => loop_count(light_cord, tempo)) == [1, 1, 2, 3]
}

test "heavy rope bellies out further than light cord" {
  expect bellies(heavy_rope, 1.2)[7] > bellies(light_cord, 1.2)[7] + 0.04
}

test "the second hand mirrors the first, so one rope is up when the other is down" {
  var player = Player(heavy_rope)
  tempo = each(1.1, -1.1)
  player.turn(tempo, 4.0)
  for _ in 0..ticks_in(2.0) {
    player.tick(tempo)
    (first, second) = (player.yard.first, player.yard.second)
    expect (first.player_hand().y + second.player_hand().y).is_near(2.0 * hand_height, 1e-9)
    expect (second.player_hand().z - first.player_hand().z).is_near(2.0 * lane, 1e-9)
    if player.yard.skipping.first.ticks_since_beat == 0 {
      expect second.beads[links / 2].at.y > 1.8
    }

    if player.yard.skipping.second.ticks_since_beat == 0 {
      expect first.beads[links / 2].at.y > 1.8
    }
  }
}

test "the partner's hand follows the pull, and heavy rope pulls it further" {
  heavy = bellies(heavy_rope, 1.2)[links]
  light = bellies(light_cord, 1.2)[links]
  expect heavy > light > 0.1
}

test "an arch slaps the ground and a double loop doesn't" {
  var player = Player(each(heavy_rope, light_cord))
  player.turn(1.1, 4.0)
  expect player.slaps > 0
  player.turn(2.4, 3.0)
  player.slaps = 0
  player.turn(2.4, 2.0)
  expect player.slaps == 0
}

test "the jumper gets into a steady arch that turns either way, and counts every pass" {
  var player = Player(each(heavy_rope, light_cord))
  tempo = each(0.7, 1.0, 1.3, 1.6) * each(1.0, -1.0)
  player.turn(tempo, 12.0)
  before = player.count()
  expect before > 0
  player.turn(tempo, 10.0 / tempo.abs())
  expect player.count() == before + 20
}

test "the jumper stays out of two or three loops" {
  var player = Player(heavy_rope)
  tempo = each(2.0, 3.0)
  for _ in 0..ticks_in(10.0) {
    player.tick(tempo)
    expect not player.yard.skipping.jumper.doing.is_in_play()
  }
}
