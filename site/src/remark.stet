// What the jumper says, which is also how the player learns what to do differently.
import ./physics/shape { Shape }
import ./physics/yard { Yard }
import ./rules/gap { entry_slack }
import ./rules/memory { slowest_turn, ticks_per_second }

// An urgent remark cuts the last one short.
pub table Remark | words: Str            | is_urgent: Bool {
  start_turning  | "Turn them for me!"   | false
  rounder        | "Big, round circles!" | false
  faster         | "A bit faster!"       | false
  slower         | "Too fast for me!"    | false
  tangled        | "What a tangle!"      | false
  watching       | "Keep it steady…"     | false
  ready          | "Wait for it…"        | true
  running_in     | "Now!"                | true
  jumping        | ""                    | true
  leaving        | "I'm out!"            | true
  tripped        | "Oops!"               | true
}

pub fn remark_on(yard: Yard) -> Remark {
  match yard.skipping.jumper.doing {
    :waiting => remark_while_waiting(yard)
    :running_in(_) => :running_in
    :jumping(_) => :jumping
    :looking_for_exit(_) | :hopping_out(_) => :leaving
    :tripped | :walking_off(_) => :tripped
  }
}

fn remark_while_waiting(yard: Yard) -> Remark {
  // The ropes swing on for a moment after a stop, but she won't go in, and has no advice on them.
  if yard.is_stopped and yard.shape() != :tangle { return :start_turning }
  tempo = yard.hand.gauge_tempo()
  is_slow = 0.25 < tempo < F64(ticks_per_second) / F64(slowest_turn)
  ropes = [
    yard.skipping.first.steady_turn(entry_slack),
    yard.skipping.second.steady_turn(entry_slack),
  ]
  waiting_remark(yard.shape(), is_slow, ropes.all(turn => turn is not none))
}

table waiting_remark(shape: Shape, is_slow: Bool, is_steady: Bool) -> Remark {
  :tangle                      | _    | _     => :tangled
  :double_loop or :triple_loop | _    | _     => :slower
  :slack                       | _    | _     => :start_turning
  _                            | true | _     => :faster
  :wobble                      | _    | _     => :rounder
  :arch                        | _    | true  => :ready
  :arch                        | _    | false => :watching
}
