// Counting jumps. A jump counts once when a rope passes completely under both feet, and any touch
// resets the count to zero.
import ./outline { Side, Sighting }

type Stage = elsewhere | beside(Side) | beneath(from: Side)

// Whether a rope was beside the jumper on this side, and has been under her feet ever since.
spec fn came_under_from(seen: [Sighting], side: Side) -> Bool {
  any start in 0..seen.size - 1 {
    seen[start] == :beside(side) and every later in start + 1..seen.size { seen[later] == :beneath }
  }
}

// Follows one rope on its way under the jumper. `seen` is all that the rope has done since it
// came into play, which only the proofs look at.
pub type Crossing {
  stage: Stage = :elsewhere,
  pub readonly seen: ProofOnly<List<Sighting>> = proof_only([]),
}
  claim every side: Side {
    (@stage == :beside(side)) == (@seen.last() == some(:beside(side)))
  }
  claim every side: Side { (@stage == :beneath(side)) == came_under_from(@seen, side) }

// Whether `next` is the rope coming out on the other side from the one where it went under.
pub spec fn Crossing.is_completed_by(self, next: Sighting) -> Bool {
  any side: Side {
    came_under_from(@seen, side) and next == :beside(side.opposite())
  }
}

// Returns true at the moment that the rope has passed completely under her.
fn Crossing.follow(edit self, next: Sighting) -> Bool {
  claim result == (old self).is_completed_by(next)
  claim @seen == old @seen + [next]

  has_passed = @stage is :beneath(origin) and next == :beside(origin.opposite())
  @stage = match (next, @stage) {
    (:beside(side), _) => :beside(side)
    (:beneath, :beside(side)) | (:beneath, :beneath(side)) => :beneath(side)
    else => :elsewhere
  }

  @seen = proof_only(@seen + [next])
  has_passed
}

// Both ropes at one instant, whether the jumper is off the ground, and whether a rope has hit her
// since the last glance.
pub data Glance { first: Sighting, second: Sighting, is_airborne: Bool, is_hit: Bool = false }

pub fn Glance.has_touch(self) -> Bool {
  claim result == (@is_hit or @first == :touching or @second == :touching)

  @is_hit or [@first, @second].has(:touching)
}

pub type Tally {
  pub readonly count: Int = 0,

  // A jump is spent once it has been counted or touched, and stays so until she lands.
  pub readonly is_jump_spent: Bool = false,

  // Whether it was the first rope or the second that she cleared in her latest counted jump.
  pub readonly has_jumped_first: Bool = false,
  pub readonly first: Crossing = Crossing {},
  pub readonly second: Crossing = Crossing {},
  count_at_takeoff: ProofOnly<Int> = proof_only(0),
}
  // However the ropes thrash about while she's in the air, one jump is never counted twice.
  claim 0 <= @count <= @count_at_takeoff + (if @is_jump_spent { 1 } else { 0 })
  claim @count_at_takeoff >= 0

pub fn Tally.new() -> Tally {
  claim result.count == 0 and not result.is_jump_spent
  claim result.first.seen.is_empty() and result.second.seen.is_empty()

  Tally {}
}

// The count stays, and no rope is on its way under her any more.
pub fn Tally.forget_ropes(edit self) {
  claim @count == old @count and @is_jump_spent == old @is_jump_spent
  claim @first.seen.is_empty() and @second.seen.is_empty()

  @first = Crossing {}
  @second = Crossing {}
}

pub spec fn Tally.sees_a_pass(self, glance: Glance) -> Bool {
  @first.is_completed_by(glance.first) or @second.is_completed_by(glance.second)
}

pub fn Tally.observe(edit self, glance: Glance) {
  spec is_jump_counted = (old self).sees_a_pass(glance) and not old @is_jump_spent
  claim @count
    == if glance.has_touch() { 0 } else if is_jump_counted { old @count + 1 } else { old @count }
  claim @is_jump_spent
    == (glance.is_airborne and (old @is_jump_spent or is_jump_counted or glance.has_touch()))
  claim if @count > old @count {
    @has_jumped_first == (old @first).is_completed_by(glance.first)
  }

  claim @count_at_takeoff == if glance.is_airborne { old @count_at_takeoff } else { @count }
  claim @first.seen == old @first.seen + [glance.first]
  claim @second.seen == old @second.seen + [glance.second]

  first_passed = @first.follow(glance.first)
  second_passed = @second.follow(glance.second)
  if glance.has_touch() {
    @count = 0
    @is_jump_spent = true
  } else if (first_passed or second_passed) and not @is_jump_spent {
    @count += 1
    @has_jumped_first = first_passed
    @is_jump_spent = true
  }

  if not glance.is_airborne {
    @is_jump_spent = false
    @count_at_takeoff = proof_only(@count)
  }
}
