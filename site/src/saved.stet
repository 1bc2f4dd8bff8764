// The form in which the records are saved, which has to suit older pages too. A tab that's still
// running the page from before Pepper drops any field that it doesn't know, and on meeting a feat
// that it doesn't know, starts again from none. So what came later has keys of its own.
import json { Json }
import ./by_rope { ByRope }
import ./records { Feat, Records, Showing, salt_to_pepper_points }
import ./rope_kind { RopeKind }

pub type OldFeat = Feat where it != :salt_to_pepper

// All that the page saved before it had Pepper.
pub data OldRecords { heavy_best: Int = 0, light_best: Int = 0, feats: List<OldFeat> = [] }
pub OldRecords is Json

// There's a field for each key. Salt to pepper is only saved if the best points don't show it,
// which is when it took both ropes.
pub data Saved {
  records: OldRecords = OldRecords {},
  points: ByRope = ByRope {},
  salt_to_pepper: Bool = false,
}

fn shows_salt_to_pepper(points: ByRope) -> Bool {
  max(points.heavy, points.light) >= salt_to_pepper_points
}

spec fn Saved.has_salt_to_pepper(self) -> Bool {
  @salt_to_pepper or any kind: RopeKind { @points.with_rope(kind) >= 48 }
}

pub fn Saved.read(self) -> Records {
  claim result.feats.has(:salt_to_pepper) == @has_salt_to_pepper()
  claim every feat: OldFeat { result.feats.has(feat) == @records.feats.has(feat) }

  var feats = List<Feat>()
  feats.extend(@records.feats)
  if @salt_to_pepper or shows_salt_to_pepper(@points) { feats.push(:salt_to_pepper) }
  counts = ByRope { heavy: @records.heavy_best, light: @records.light_best }
  Records { counts, points: @points, feats }
}

fn Saved.of(records: Records) -> Saved {
  claim every feat: OldFeat { result.records.feats.has(feat) == records.feats.has(feat) }

  Saved {
    records: OldRecords {
      heavy_best: records.counts.heavy,
      light_best: records.counts.light,
      feats: records.feats.filter_map(feat => OldFeat.of(feat)),
    },
    points: records.points,
    salt_to_pepper: records.feats.has(:salt_to_pepper) and not shows_salt_to_pepper(records.points),
  }
}

pub fn Saved.plus(self, showing: Showing) -> Saved {
  // What's saved is never lowered or lost, and gains just what the game has earned.
  claim result.records.heavy_best == max(@records.heavy_best, showing.best_by_rope.heavy)
  claim result.records.light_best == max(@records.light_best, showing.best_by_rope.light)
  claim result.points.heavy == max(@points.heavy, showing.points_by_rope.heavy)
  claim result.points.light == max(@points.light, showing.points_by_rope.light)
  claim every feat: OldFeat {
    result.records.feats.has(feat) == (@records.feats.has(feat) or showing.achieves(feat))
  }

  // It has Salt to pepper once it's earned, whether with one rope or with both.
  claim result.has_salt_to_pepper()
    == (@has_salt_to_pepper()
      or showing.achieves(:salt_to_pepper)
      or any kind: RopeKind { result.points.with_rope(kind) >= 48 })

  var records = @read()
  records.add(showing)
  Saved.of(records)
}
