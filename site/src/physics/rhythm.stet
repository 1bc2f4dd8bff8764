// The player's last steady turn, which the turners can carry on when the hand stops.
import ../rules/memory { Turn, slowest_turn }
import ./vector { Vec2 }

// A hand has been faltering for a while before anyone can tell, so this many ticks don't count.
const faltering_ticks = 40
const ticks_kept = slowest_turn + faltering_ticks

pub type Rhythm {
  // Where the hand was aimed at each recent tick, oldest first.
  aims: List<Vec2> = List.filled(ticks_kept, Vec2 {}),
  is_repeating: Bool = false,
}

pub fn Rhythm.new() -> Rhythm { Rhythm {} }

pub fn Rhythm.follow(edit self, aim: Vec2) {
  @aims.push(aim)
  _ = @aims.remove(0)
  @is_repeating = false
}

// Goes on for a tick without the hand, and returns where it would be if it had never faltered.
pub fn Rhythm.repeat(edit self, turn: Turn) -> Vec2 {
  if not @is_repeating {
    for i in ticks_kept - faltering_ticks..ticks_kept { @aims[i] = @aims[i - turn] }
  }

  aim = copy @aims[ticks_kept - turn]
  @follow(aim)
  @is_repeating = true
  aim
}
