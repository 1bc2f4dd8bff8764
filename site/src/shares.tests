test "a rope keeps its share while the other is in hand, and loses it only to a zero" {
  var shares = Shares()
  shares.follow(50, :heavy)
  shares.follow(50, :light)
  expect shares.best == ByRope { heavy: 50, light: 0 }
  shares.follow(60, :light)
  shares.follow(63, :heavy)
  expect shares.best == ByRope { heavy: 53, light: 10 }
  shares.follow(0, :heavy)
  shares.follow(12, :light)
  expect shares.now == ByRope { heavy: 0, light: 12 }
  expect shares.best == ByRope { heavy: 53, light: 12 }
}

// Each step is a jump with that rope, or a touch.
test "the bests match a model that lists the rope of every jump" (steps: List<RopeKind?>) {
  var shares = Shares(), runs: List<List<RopeKind>> = [[]]
  for step in steps {
    if step is some(kind) { runs[runs.size - 1].push(kind) } else { runs.push([]) }
    shares.follow(runs[runs.size - 1].size, step else :heavy)
  }

  for kind in RopeKind.all {
    expect runs.map(run => run.count(it => it == kind)).max() == shares.best.with_rope(kind)
  }
}
