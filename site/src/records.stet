// What the player has managed with their own hand, which is kept between visits.
import json { Json }
import ./by_rope { ByRope }
import ./game { Game }
import ./history { History }
import ./physics/shape { Shape }
import ./rhyme { rhyme_length }
import ./rope_kind { RopeKind }

pub table Feat   | label: Str        | how: Str {
  arch           | "A smooth arch"   | "Circle about once a second."
  double_loop    | "A double loop"   | "Hurry, to a little over two turns a second."
  triple_loop    | "A triple loop"   | "Hurry even more. Heavy rope breaks sooner."
  tangle         | "A wild tangle"   | "With heavy rope, keep changing direction, or tap in bursts."
  whole_rhyme    | "The whole rhyme" | "That's 24 jumps without a touch."
  hundred        | "A hundred jumps" | "If she hops out untouched, she keeps her count."
  salt_to_pepper | "Salt to pepper"  | "Score 48 points in a game of Pepper."
}

pub Feat is Json

pub const salt_to_pepper_points = 48

expect rhyme_length == 24

// `shape` is one that the ropes have held for a moment, and `best` and `points` are the game's
// highest count and points. The feats go by those, and a rope's bests by the most that was made
// with it. The page can't build one, so it can only get one from `showing_of`.
pub type Showing {
  best: Int,
  shape: Shape?,
  points: Int = 0,
  pub readonly best_by_rope: ByRope = ByRope {},
  pub readonly points_by_rope: ByRope = ByRope {},
}

spec fn has_earned(history: History, feat: Feat) -> Bool {
  match feat {
    :arch => history.has_held(:arch)
    :double_loop => history.has_held(:double_loop)
    :triple_loop => history.has_held(:triple_loop)
    :tangle => history.has_held(:tangle)
    :whole_rhyme => history.has_reached(24)
    :hundred => history.has_reached(100)
    :salt_to_pepper => history.best_points >= 48
  }
}

// A demonstration isn't the player's doing, so it has nothing to show.
pub fn showing_of(game: Game) -> Showing? {
  claim (result is none) == game.is_demo
  claim if result is some(showing) {
    showing.best == game.history.best_count
      and showing.points == game.history.best_points
      and showing.best_by_rope == game.history.count_shares.best
      and showing.points_by_rope == game.history.point_shares.best
      and every feat: Feat { showing.achieves(feat) == has_earned(game.history, feat) }
  }

  if game.is_demo { return none }
  Showing {
    best: game.history.best_count,
    shape: game.history.held_shape(),
    points: game.history.best_points,
    best_by_rope: game.history.count_shares.best,
    points_by_rope: game.history.point_shares.best,
  }
}

pub fn Showing.achieves(self, feat: Feat) -> Bool {
  match feat {
    :arch => @shape == :arch
    :double_loop => @shape == :double_loop
    :triple_loop => @shape == :triple_loop
    :tangle => @shape == :tangle
    :whole_rhyme => @best >= rhyme_length
    :hundred => @best >= 100
    :salt_to_pepper => @points >= salt_to_pepper_points
  }
}

// Each rope's best count and best points, and the feats that have been earned.
pub data Records { counts: ByRope = ByRope {}, points: ByRope = ByRope {}, feats: List<Feat> = [] }

pub fn Records.new_feats(self, showing: Showing) -> List<Feat> {
  claim every feat: Feat {
    result.has(feat) == (showing.achieves(feat) and not @feats.has(feat))
  }

  Feat.all.filter(feat => showing.achieves(feat) and not @feats.has(feat))
}

pub fn Records.is_beaten_by(self, showing: Showing) -> Bool {
  claim result
    == ((any kind: RopeKind {
      showing.best_by_rope.with_rope(kind) > @counts.with_rope(kind)
    })
      or (any kind: RopeKind {
        showing.points_by_rope.with_rope(kind) > @points.with_rope(kind)
      })
      or any feat: Feat { showing.achieves(feat) and not @feats.has(feat) })

  @counts.is_beaten_by(showing.best_by_rope)
    or @points.is_beaten_by(showing.points_by_rope)
    or not @new_feats(showing).is_empty()
}

pub fn Records.add(edit self, showing: Showing) {
  // A record is never lowered or lost, and only rises to what was reached with that very rope.
  claim every kind: RopeKind {
    @counts.with_rope(kind)
      == max(old @counts.with_rope(kind), showing.best_by_rope.with_rope(kind))
  }

  claim every kind: RopeKind {
    @points.with_rope(kind)
      == max(old @points.with_rope(kind), showing.points_by_rope.with_rope(kind))
  }

  claim every feat in old @feats { @feats.has(feat) }

  // A feat is added just when it's earned.
  claim every feat: Feat {
    @feats.has(feat) == (old @feats.has(feat) or showing.achieves(feat))
  }

  @feats.extend(@new_feats(showing))
  @counts.raise_to(showing.best_by_rope)
  @points.raise_to(showing.points_by_rope)
}
