fn feats_for(shape: Shape) -> List<Feat> {
  Records {}.new_feats(Showing { rope_kind: :heavy, best: 0, shape })
}

test "each shape earns its own feat" {
  expect feats_for(each(Shape.slack, Shape.wobble)).is_empty()
  expect feats_for(:arch) == [:arch] and feats_for(:tangle) == [:tangle]
  expect feats_for(:double_loop) == [:double_loop] and feats_for(:triple_loop) == [:triple_loop]
}

test "counts earn their feats once, on the very jump" {
  var records = Records {}
  for (best, feat_count) in [(23, 0), (24, 1), (99, 1), (100, 2), (101, 2)] {
    showing = Showing { rope_kind: :light, best, shape: none }
    expect records.is_beaten_by(showing)
    records.add(showing)
    expect records.feats.size == feat_count and not records.is_beaten_by(showing)
  }

  expect records == Records { light_best: 101, feats: [:whole_rhyme, :hundred] }
}
