fn feats_for(shape: Shape) -> List<Feat> { Records {}.new_feats(Showing { best: 0, shape }) }

fn all_with(kind: RopeKind, amount: Size) -> ByRope {
  if kind == :heavy { ByRope { heavy: amount } } else { ByRope { light: amount } }
}

test "each shape earns its own feat" {
  expect feats_for(each(Shape.slack, Shape.wobble)).is_empty()
  expect feats_for(:arch) == [:arch] and feats_for(:tangle) == [:tangle]
  expect feats_for(:double_loop) == [:double_loop] and feats_for(:triple_loop) == [:triple_loop]
}

test "counts earn their feats once, on the very jump" {
  var records = Records {}
  for (best, feat_count) in [(23, 0), (24, 1), (99, 1), (100, 2), (101, 2)] {
    showing = Showing { best, shape: none, best_by_rope: all_with(:light, best) }
    expect records.is_beaten_by(showing)
    records.add(showing)
    expect records.feats.size == feat_count and not records.is_beaten_by(showing)
  }

  expect records == Records { counts: ByRope { light: 101 }, feats: [:whole_rhyme, :hundred] }
}

test "48 points with either rope earn the seventh feat, and a worse game takes nothing away" {
  var records = Records { feats: [:whole_rhyme, :hundred] }
  (rope_kind, other) = each((RopeKind.heavy, RopeKind.light), (RopeKind.light, RopeKind.heavy))
  games = [(0, false, 0), (47, true, 47), (48, true, 48), (3, false, 48), (49, true, 49)]
  for (points, is_better, kept) in games {
    showing = Showing {
      best: 200,
      shape: none,
      points,
      points_by_rope: all_with(rope_kind, points),
    }

    expect records.is_beaten_by(showing) == is_better
    expect records.new_feats(showing).has(:salt_to_pepper) == (points == 48)
    records.add(showing)
    expect records.points.with_rope(rope_kind) == kept and records.points.with_rope(other) == 0
    expect records.feats.has(:salt_to_pepper) == (kept >= 48)
  }
}

test "a count made with both ropes earns its feat, and each rope gets only its own share" {
  var records = Records { counts: ByRope { heavy: 15, light: 3 } }
  records.add(Showing { best: 24, shape: none, best_by_rope: ByRope { heavy: 14, light: 10 } })
  expect records == Records { counts: ByRope { heavy: 15, light: 10 }, feats: [:whole_rhyme] }
}
