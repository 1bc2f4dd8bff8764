import math { pi }
import random
import ../manner { Manner }
import ../picture/cast
import ../picture/piercing { is_rope_through_her }
import ../rules/outline { Side }
import ./material { heavy_rope, light_cord }
import ./rope { hand_height, links }
import ./turning { Player, scribble, ticks_in }
import ./vector { Vec3 }

// How far above and below its middle each bead of the first rope goes, at a steady tempo.
fn bellies(material: Material, tempo: F64) -> List<F64> {
  var player = Player(material)
  player.turn(tempo, 5.0)
  var lows = List.filled(links + 1, 9.0), highs = List.filled(links + 1, -9.0)
  for _ in 0..ticks_in(2.0) {
    player.tick(tempo)
    for i, point in player.yard.first.points() {
      lows[i] = min(lows[i], point.y)
      highs[i] = max(highs[i], point.y)
    }
  }

  List.filled_by(links + 1, i => (highs[i] - lows[i]) / 2.0)
}

// A loop is a stretch of rope that swings wider than the hands do.
fn loop_count(material: Material, tempo: F64) -> Int {
  widths = bellies(material, tempo)
  var count = 0
  for i in 1..widths.size {
    if widths[i - 1] <= 0.28 < widths[i] { count += 1 }
  }

  count
}

test "ropes that nobody turns hang down to the ground and keep still" {
  var player = Player(each(heavy_rope, light_cord))
  player.rest(4.0)
  expect player.yard.first.beads[links / 2].at.y < 0.1
  expect player.yard.first.beads.all(bead => bead.velocity.length() < 0.15)
}

test "hurrying breaks an arch into two loops and then three, and heavy rope breaks sooner" {
  tempos = [1.1, 1.9, 2.8, 3.4]
  expect tempos.map(tempo => loop_count(heavy_rope, tempo)) == [1, 2, 3, 3]
  expect tempos.map(tempo => loop_count(light_cord, tempo)) == [1, 1, 2, 3]
}

test "heavy rope bellies out further than light cord" {
  expect bellies(heavy_rope, 1.2)[7] > bellies(light_cord, 1.2)[7] + 0.04
}

test "the second hand mirrors the first, so one rope is up when the other is down" {
  var player = Player(heavy_rope)
  tempo = each(1.1, -1.1)
  player.turn(tempo, 4.0)
  for _ in 0..ticks_in(2.0) {
    player.tick(tempo)
    (first, second) = (player.yard.first, player.yard.second)
    expect (first.player_hand().y + second.player_hand().y).is_near(2.0 * hand_height, 1e-9)
    expect (second.player_hand().z - first.player_hand().z).is_near(2.0 * lane, 1e-9)
    if player.yard.skipping.first.ticks_since_beat == 0 {
      expect second.beads[links / 2].at.y > 1.8
    }

    if player.yard.skipping.second.ticks_since_beat == 0 {
      expect first.beads[links / 2].at.y > 1.8
    }
  }
}

test "the partner's hand follows the pull, and heavy rope pulls it further" {
  heavy = bellies(heavy_rope, 1.2)[links]
  light = bellies(light_cord, 1.2)[links]
  expect heavy > light > 0.1
}

test "an arch slaps the ground and a double loop doesn't" {
  var player = Player(each(heavy_rope, light_cord))
  player.turn(1.1, 4.0)
  expect player.slaps > 0
  player.turn(2.4, 3.0)
  player.slaps = 0
  player.turn(2.4, 2.0)
  expect player.slaps == 0
}

test "the jumper gets into a steady arch that turns either way, and counts every pass" {
  var player = Player(each(heavy_rope, light_cord))
  tempo = each(0.7, 1.0, 1.3, 1.6) * each(1.0, -1.0)
  player.turn(tempo, 12.0)
  before = player.count()
  expect before > 0
  player.turn(tempo, 10.0 / tempo.abs())
  expect player.count() == before + 20
}

test "the jumper stays out of two or three loops" {
  var player = Player(heavy_rope)
  tempo = each(2.0, 3.0)
  for _ in 0..ticks_in(10.0) {
    player.tick(tempo)
    expect not player.yard.skipping.jumper.doing.is_in_play()
  }
}

test "she gets into an arch at either end of the pace that the gauge promises" {
  material = each(heavy_rope, light_cord)
  var player = Player(material)
  player.turn(each(0.61, material.two_loops - 0.01), 15.0)
  expect player.count() > 4
}

// Points a centimeter or so apart, all along both ropes.
fn fine_points(yard: Yard) -> List<Vec3> {
  [yard.first, yard.second].flat_map(rope => {
    List.filled_by(
      links * 16,
      i => rope.beads[i / 16].at.toward(rope.beads[i / 16 + 1].at, F64(i % 16) / 16.0),
    )
  })
}

// This looks at the ropes themselves, and not at the outlines that the rules are given.
test "under an unsteady hand, a rope inside the jumper means zero, and a jump means a rope was under her" {
  set_time_limit(120s)
  var player = Player(each(heavy_rope, light_cord)), rng = random.new(each(1, 2))
  var wander = 0.0, touches = 0, jumps = 0, was_under = false
  for tick in 0..ticks_in(180.0) {
    wander += 0.024 * rng.normal() - wander / 60.0
    before = player.count()

    // She's seldom touched by wandering alone, so later on the hand also stalls now and then.
    is_stalled = tick > ticks_in(90.0) and tick % ticks_in(8.0) < ticks_in(1.0)
    player.tick(if is_stalled { 0.0 } else { 1.2 * (1.0 + wander) })
    jumper = player.yard.skipping.jumper
    (z, soles) = (F64(jumper.across) / 1000.0, F64(jumper.lift) / 1000.0)
    level =
      fine_points(player.yard).filter(point => point.x.abs() < 0.15 and (point.z - z).abs() < 0.15)
    if level.any(point => soles <= point.y <= 1.2) {
      expect player.count() == 0
      touches += 1
    }

    if player.count() > before {
      expect was_under and player.count() == before + 1
      jumps += 1
      was_under = false
    }

    was_under = jumper.lift > 0 and (was_under or level.any(point => point.y < soles))
  }

  expect touches > 0 and jumps > 10
}

// This hand catches her ankles in the very tick that she takes off, so she's already above the rope
// when the rules look.
test "a rope that bounces off her between two ticks is a touch" {
  var player = Player(heavy_rope), rng = random.new(183), wander = 0.0
  for _ in 0..ticks_in(5.0) {
    wander += 0.017 * rng.normal() - wander / 60.0
    player.tick(1.4 * (1.0 + wander))
    if player.yard.is_jumper_hit { break }
  }

  (yard, jumper) = (player.yard, player.yard.skipping.jumper)
  expect yard.is_jumper_hit
  expect [yard.first, yard.second].all(rope => rope.outline(0.15).is_clear_of(jumper.body(), 0))
  expect jumper.doing == :tripped
  player.turn(1.4, 0.3)
  expect player.count() == 0
}

test "the rules are told of all the rope that's level with any part of the jumper" {
  var yard = Yard(heavy_rope)
  for tick in 0..ticks_in(4.0) {
    _ = yard.tick(scribble(F64(tick) * tick_seconds))
    outlines = [yard.skipping.first.outlines.last(), yard.skipping.second.outlines.last()]
    for point in fine_points(yard).filter(point => point.x.abs() <= 0.15) {
      expect outlines.any(
        outline => outline is some(told)
          and F64(told.near) < point.z * 1000.0 < F64(told.far)
          and F64(told.low) < point.y * 1000.0 < F64(told.high)
      )
    }
  }
}

test "the rules are told of no more rope than there is" {
  var yard = Yard(heavy_rope)
  for tick in 0..ticks_in(4.0) {
    _ = yard.tick(scribble(F64(tick) * tick_seconds))
    told = yard.skipping.first.outlines.last() else panic("nothing was noted")
    level = fine_points(yard)[..links * 16].filter(point => point.x.abs() <= 0.165)

    // A rope is 24 mm thick, and its outline is rounded outward to a millimeter.
    expect level.any(point => point.z * 1000.0 < F64(told.near + 13))
    expect level.any(point => point.z * 1000.0 > F64(told.far - 13))
    expect level.any(point => point.y * 1000.0 < F64(told.low + 13))
    expect level.any(point => point.y * 1000.0 > F64(told.high - 13))
  }
}

test "loops keep as they are just by the pace at which they break, and no further from it" {
  material = each(heavy_rope, light_cord)
  (breaks_at, fewer, more) = each(
    (material.two_loops, Shape.arch, Shape.double_loop),
    (material.three_loops, Shape.double_loop, Shape.triple_loop),
  )

  var player = Player(material)
  for (change, shape) in [
    (-0.1, fewer),
    (0.02, fewer),
    (0.05, more),
    (-0.02, more),
    (-0.05, fewer),
  ] {
    player.turn(breaks_at + change, 8.0)
    expect player.yard.shape() == shape
  }
}

test "the turners let the ropes drop while she's caught, and then take them up again" {
  var player = Player(each(heavy_rope, light_cord))
  player.turn(1.0, 8.0)
  expect player.count() > 0
  player.yard.skipping.tick(
    player.yard.first.outline(0.15),
    player.yard.second.outline(0.15),
    is_hit: true,
  )
  player.turn(1.0, 0.8)
  while player.yard.skipping.jumper.doing.is_caught() {
    player.tick(1.0)
    expect fine_points(player.yard).all(point => point.y < 1.3)
  }

  player.turn(1.0, 10.0)
  expect player.count() > 0
}

// A throw across the yard and upward, in half meters a second at the rope's middle.
data Throw { across: i8, up: i8 }
data Fling { first: Throw, second: Throw, ticks_after: u8 }

fn throw(edit rope: Rope, how: Throw) {
  velocity = Vec3 { y: F64(how.up), z: F64(how.across) } / 2.0
  for i in 1..links {
    rope.beads[i].velocity = velocity * (pi * F64(i) / F64(links)).sin()
  }
}

// She has just hopped out to this side with a count, and has yet to turn round.
fn back_in_her_place(material: Material, side: Side) -> (Yard, Manner) {
  var player = Player(material), manner = Manner()

  // The ropes come from each side in turn, and she leaves toward where the last came from.
  while player.count() < (if side == :far { 2 } else { 3 }) { player.tick(1.5) }
  for _ in 0..ticks_in(3.0) {
    if not player.yard.skipping.jumper.doing.is_in_play() { break }
    _ = player.yard.tick(Vec2 {}, is_stopped: true)
    manner.follow(player.yard.skipping, tick_seconds)
  }

  expect player.yard.skipping.jumper.side == side and player.count() > 0
  (player.yard, manner)
}

// A hand that throws a rope far enough is one in thousands, so this throws the ropes themselves,
// and harder than any hand could.
test "however the ropes are flung, none touches her as she waits, or is seen to go through her" (
  flings: List<Fling>,
  is_heavy: Bool,
  side: Side,
) {
  set_time_limit(120s)
  var (yard, manner) = back_in_her_place(if is_heavy { heavy_rope } else { light_cord }, side)
  count = yard.skipping.tally.count
  for fling in flings[..min(flings.size, 12)] {
    throw(edit yard.first, fling.first)
    throw(edit yard.second, fling.second)
    for _ in 0..=Int(fling.ticks_after) % 60 {
      _ = yard.tick(Vec2 {}, is_stopped: true)
      manner.follow(yard.skipping, tick_seconds)
      expect yard.skipping.jumper.doing == :waiting and yard.skipping.tally.count == count
      expect not is_rope_through_her(yard, cast.jumper(yard, manner))
    }
  }
}
