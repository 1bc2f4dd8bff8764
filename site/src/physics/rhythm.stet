// The player's last steady turn, which the turners can carry on when the hand stops.
import ../rules/memory { Turn, slowest_turn }
import ./vector { Vec2 }

// A hand has been faltering for a while before anyone can tell, so this many ticks don't count.
const faltering_ticks = 60

// The turners catch up this many of the ticks that it lost. Any more would leave the ropes behind.
const most_caught_up = 16

pub type Rhythm {
  // Where the hand was aimed at each recent tick, oldest first.
  aims: List<Vec2> = List.filled(slowest_turn + faltering_ticks, Vec2 {}),

  // The turn that's being repeated, if one is, and how far round it they have got.
  steady_turn: List<Vec2> = [],
  tick: Int = 0,
}

pub fn Rhythm.new() -> Rhythm { Rhythm {} }

// Call this at every tick. For as long as it's given the length of a turn, it repeats the last
// steady one, and returns where that has the hand.
pub fn Rhythm.keep_time(edit self, aim: Vec2, turn: Turn?) -> Vec2? {
  @aims.push(aim)
  _ = @aims.remove(0)
  ticks = turn else {
    @steady_turn.clear()
    return none
  }

  if @steady_turn.is_empty() { @take_over(ticks) } else { @tick += 1 }
  @aim_at(@tick)
}

fn Rhythm.aim_at(self, tick: Int) -> Vec2 { @steady_turn[tick.floor_mod(@steady_turn.size)] }

fn Rhythm.take_over(edit self, turn: Turn) {
  @steady_turn = @aims[slowest_turn - turn..slowest_turn]

  // Find how far behind that turn the hand is, or how little ahead. This looks at the tick before,
  // since the keys aim nowhere once they have stopped.
  (hand, on_time) = (@aims[@aims.size - 2], faltering_ticks - 2)
  lags = List.filled_by(turn, i => i - turn / 8)
  nearest = lags.min_by(lag => @aim_at(on_time - lag).angle_to(hand).abs())
  lost = nearest else panic("a turn has ticks in it")
  @tick = on_time + 1 - lost + lost.clamp(0, most_caught_up)
}
