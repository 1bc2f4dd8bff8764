import ./ideal_ropes { IdealRopes, turned_for }
import ./memory { Turn }

// How many ticks of the next turn she could start on.
fn openings(take ropes: IdealRopes, turn: Int, side: Side) -> Int {
  var found = 0
  for _ in 0..turn {
    ropes.tick(turn)
    if find_gap(ropes.first, ropes.second, side) is not none { found += 1 }
  }

  found
}

test "steady ropes leave a short gap in each turn, from either side" {
  turn = each(64, 100, 180)
  expect 0 < openings(turned_for(List.filled(5, turn)), turn, each(Side.near, Side.far)) < turn / 4
}

test "there's no gap in ropes that have only just begun" {
  expect openings(turned_for([100, 100]), 100, :far) == 0
}

test "there's no gap in an uneven rhythm" {
  expect openings(turned_for([80, 80, 140, 140, 80]), 80, :far) == 0
}

test "there's no gap in steady ropes that are too high to jump" {
  ropes = turned_for(List.filled(5, 100), radius: 730.0)
  expect ropes.first.steady_turn(entry_slack) == 100
  expect openings(ropes, 100, :far) == 0
}

test "ropes that keep their rhythm never touch her on the way in" (turn: Turn, side: Side) {
  var ropes = turned_for(List.filled(5, Int(turn)))
  for _ in 0..turn {
    ropes.tick(turn)
    entry = find_gap(ropes.first, ropes.second, side) else continue
    for tick in 1..=entry.landing() {
      ropes.tick(turn)
      expect ropes.outlines().0.is_clear_of(entry.body(tick), 0)
      expect ropes.outlines().1.is_clear_of(entry.body(tick), 0)
    }

    return
  }
}
