test "Salt to pepper is never listed among the old feats, and is saved only if it took both ropes" {
  (points, is_saved) = each((ByRope { heavy: 40, light: 8 }, true), (ByRope { light: 48 }, false))
  feats: List<Feat> = [:hundred, :salt_to_pepper, :arch]
  saved = Saved.of(Records { counts: ByRope { heavy: 100, light: 9 }, points, feats })
  expect json.encode(saved.records)
    == `{"heavy_best":100,"light_best":9,"feats":["hundred","arch"]}`
  expect saved.points == points and saved.salt_to_pepper == is_saved
  expect saved.read().feats == [:hundred, :arch, :salt_to_pepper]
}
