// What the player has managed with their own hand, which is kept between visits.
import json { Json }
import ./game { Game }
import ./physics/shape { Shape }
import ./rhyme { rhyme_length }
import ./rope_kind { RopeKind }
import ./shares { ByRope }

pub table Feat | label: Str        | how: Str {
  arch         | "A smooth arch"   | "Circle about once a second."
  double_loop  | "A double loop"   | "Hurry, to a little over two turns a second."
  triple_loop  | "A triple loop"   | "Hurry even more. Heavy rope breaks sooner."
  tangle       | "A wild tangle"   | "With heavy rope, keep changing direction, or tap in bursts."
  whole_rhyme  | "The whole rhyme" | "That's 24 jumps without a touch."
  hundred      | "A hundred jumps" | "If she hops out untouched, she keeps her count."
}

expect rhyme_length == 24

// `shape` is one that the ropes have held for a moment, and `best` and `points` are the game's
// highest count and points. The feats go by those, and a rope's bests by the most that was made
// with it. The fields are private, so the page can only get one from `showing_of`.
pub type Showing {
  best: Int,
  shape: Shape?,
  points: Int = 0,
  best_by_rope: ByRope = ByRope {},
  points_by_rope: ByRope = ByRope {},
}

spec fn has_earned(game: Game, feat: Feat) -> Bool {
  match feat {
    :arch => game.has_held(:arch)
    :double_loop => game.has_held(:double_loop)
    :triple_loop => game.has_held(:triple_loop)
    :tangle => game.has_held(:tangle)
    :whole_rhyme => game.has_reached(24)
    :hundred => game.has_reached(100)
  }
}

// A demonstration isn't the player's doing, so it has nothing to show.
pub fn showing_of(game: Game) -> Showing? {
  claim (result is none) == game.is_demo
  claim if result is some(showing) {
    showing.best == game.best_count
      and showing.points == game.best_points
      and showing.best_by_rope == game.count_shares.best
      and showing.points_by_rope == game.point_shares.best
      and every feat: Feat { showing.achieves(feat) == has_earned(game, feat) }
  }

  if game.is_demo { return none }
  Showing {
    best: game.best_count,
    shape: game.held_shape(),
    points: game.best_points,
    best_by_rope: game.count_shares.best,
    points_by_rope: game.point_shares.best,
  }
}

fn Showing.achieves(self, feat: Feat) -> Bool {
  match feat {
    :arch => @shape == :arch
    :double_loop => @shape == :double_loop
    :triple_loop => @shape == :triple_loop
    :tangle => @shape == :tangle
    :whole_rhyme => @best >= rhyme_length
    :hundred => @best >= 100
  }
}

pub data Records { heavy_best: Int = 0, light_best: Int = 0, feats: List<Feat> = [] }
pub Records is Json
pub Feat is Json

pub fn Records.best(self, kind: RopeKind) -> Int {
  if kind == :heavy { @heavy_best } else { @light_best }
}

pub fn Records.new_feats(self, showing: Showing) -> List<Feat> {
  claim every feat: Feat {
    result.has(feat) == (showing.achieves(feat) and not @feats.has(feat))
  }

  Feat.all.filter(feat => showing.achieves(feat) and not @feats.has(feat))
}

pub fn Records.is_beaten_by(self, showing: Showing) -> Bool {
  claim result
    == ((any kind: RopeKind { showing.best_by_rope.with_rope(kind) > @best(kind) })
      or any feat: Feat { showing.achieves(feat) and not @feats.has(feat) })

  bests = showing.best_by_rope
  bests.heavy > @heavy_best or bests.light > @light_best or not @new_feats(showing).is_empty()
}

pub fn Records.add(edit self, showing: Showing) {
  // A record is never lowered or lost, and one rope's count isn't credited to the other.
  claim every kind: RopeKind {
    @best(kind) == max(old @best(kind), showing.best_by_rope.with_rope(kind))
  }

  claim every feat in old @feats { @feats.has(feat) }

  // A feat is added just when it's earned.
  claim every feat: Feat {
    @feats.has(feat) == (old @feats.has(feat) or showing.achieves(feat))
  }

  @feats.extend(@new_feats(showing))
  @heavy_best = max(@heavy_best, showing.best_by_rope.heavy)
  @light_best = max(@light_best, showing.best_by_rope.light)
}

// These are saved apart from the Records. A tab that's still running the page from before Pepper
// would drop them from there, and on meeting a feat that it didn't know, would start again from
// none.
pub data BestPoints { heavy: Int = 0, light: Int = 0 }
pub BestPoints is Json

// So the seventh feat isn't among the Feats. With one rope, it follows from the points.
pub const salt_to_pepper = "Salt to pepper"
pub const salt_to_pepper_points = 48

pub fn BestPoints.with_rope(self, kind: RopeKind) -> Int {
  if kind == :heavy { @heavy } else { @light }
}

pub fn BestPoints.has_feat(self) -> Bool {
  claim result == any kind: RopeKind { @with_rope(kind) >= 48 }

  max(@heavy, @light) >= salt_to_pepper_points
}

pub fn BestPoints.gains_feat(self, showing: Showing) -> Bool {
  claim result == (showing.points >= 48 and not @has_feat())

  showing.points >= salt_to_pepper_points and not @has_feat()
}

pub fn BestPoints.is_beaten_by(self, showing: Showing) -> Bool {
  showing.points_by_rope.heavy > @heavy or showing.points_by_rope.light > @light
}

pub fn BestPoints.add(edit self, showing: Showing) {
  // A best is never lowered, and only rises to what was reached with that very rope.
  claim every kind: RopeKind {
    @with_rope(kind) == max(old @with_rope(kind), showing.points_by_rope.with_rope(kind))
  }

  claim @has_feat()
    == (old @has_feat() or any kind: RopeKind { showing.points_by_rope.with_rope(kind) >= 48 })

  @heavy = max(@heavy, showing.points_by_rope.heavy)
  @light = max(@light, showing.points_by_rope.light)
}
