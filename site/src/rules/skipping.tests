import ./ideal_ropes { IdealRopes }
import ./memory { Turn }
import ./moves { waiting_distance }

type Session { ropes: IdealRopes = IdealRopes(), skipping: Skipping = Skipping() }

fn Session.tick(edit self, turn: Int, is_stopped: Bool = false) {
  @ropes.tick(turn)
  (first, second) = @ropes.outlines()
  @skipping.tick(first, second, is_stopped: is_stopped)
}

fn Session.turn_ropes(edit self, turn: Int, times: Int) {
  for _ in 0..turn * times { @tick(turn) }
}

fn Session.count(self) -> Int { @skipping.tally.count }

fn under_way(turn: Int) -> Session {
  var session = Session {}
  session.turn_ropes(turn, 8)
  expect session.skipping.jumper.doing is :jumping(_)
  session
}

const out_of_the_way = Outline { near: 0, far: 20, low: 2000, high: 2020 }

test "she watches three whole turns before she goes in" {
  var session = Session {}
  session.turn_ropes(100, 3)
  expect session.skipping.jumper.doing == :waiting
  session.turn_ropes(100, 3)
  expect session.skipping.jumper.doing is :jumping(_)
}

test "each turn of two steady ropes is two jumps" {
  turn = each(60, 75, 100, 140, 190)
  var session = under_way(turn)
  before = session.count()
  session.turn_ropes(turn, 10)
  expect session.count() == before + 20
}

test "she follows a gradual change of pace" {
  var session = under_way(120)
  before = session.count()
  for turn in [114, 108, 102, 96, 91, 86] { session.turn_ropes(turn, 1) }
  expect session.count() == before + 12
}

test "she hops out when the rhythm goes wrong, and keeps her count for when she's back" {
  var session = under_way(100)
  before = session.count()
  session.turn_ropes(135, 2)
  expect session.skipping.jumper.doing == :waiting
  expect session.skipping.jumper.across.abs() == waiting_distance
  expect session.count() >= before

  kept = session.count()
  session.turn_ropes(135, 6)
  expect session.skipping.jumper.doing is :jumping(_) and session.count() > kept
}

test "she stays out of the steadiest ropes while the hand is stopped" {
  var session = Session {}
  for _ in 0..800 {
    session.tick(100, is_stopped: true)
    expect session.skipping.jumper.doing == :waiting
  }

  session.turn_ropes(100, 2)
  expect session.count() > 0
}

test "the briefest stop as she runs in has her land and then leave, and she comes back" {
  var session = Session {}
  while not session.skipping.jumper.doing.is_in_play() { session.tick(100) }
  session.tick(100, is_stopped: true)
  while session.skipping.jumper.doing is :running_in(_) { session.tick(100) }
  expect session.skipping.jumper.across == 0 and session.skipping.jumper.lift == 0
  session.tick(100)
  expect session.skipping.jumper.doing is :looking_for_exit(_)
  session.turn_ropes(100, 1)
  expect session.skipping.jumper.doing == :waiting and session.count() > 0
  session.turn_ropes(100, 4)
  expect session.skipping.jumper.doing is :jumping(_)
}

test "a touch anywhere resets the count, and she walks off to wait" {
  var session = under_way(100)
  body = session.skipping.jumper.body()
  up = each(body.low, body.high)
  rope = Outline { near: -10, far: 10, low: up - 30, high: up + 30 }
  (first, second) = each((rope, out_of_the_way), (out_of_the_way, rope))
  session.skipping.tick(first, second)
  expect session.count() == 0 and session.skipping.jumper.doing == :tripped

  for _ in 0..200 { session.skipping.tick(out_of_the_way, out_of_the_way) }
  expect session.skipping.jumper.doing == :waiting and session.skipping.jumper.lift == 0
}

test "a rope that has hit her is a touch, wherever it is by now" {
  var session = under_way(100)
  expect session.count() > 0
  session.skipping.tick(out_of_the_way, out_of_the_way, is_hit: true)
  expect session.count() == 0 and session.skipping.jumper.doing == :tripped
}

test "wherever she's tripped, she comes down and walks off by the shortest way" {
  var session = Session {}
  while not session.skipping.jumper.doing.is_in_play() { session.tick(100) }
  for _ in 0..each(20, 55, 62, 112) { session.tick(100) }
  session.skipping.tick(out_of_the_way, out_of_the_way, is_hit: true)
  for _ in 0..190 {
    before = session.skipping.jumper.across
    session.skipping.tick(out_of_the_way, out_of_the_way)
    jumper = session.skipping.jumper
    expect jumper.across.abs() >= before.abs() and (jumper.doing == :tripped or jumper.lift == 0)
  }

  expect session.skipping.jumper.doing == :waiting
}

test "she never jumps from place to place, whatever the rhythm" (turns: List<Turn>) {
  var session = under_way(100)
  for turn in turns[..min(turns.size, 6)] {
    for _ in 0..turn {
      before = copy session.skipping.jumper
      session.tick(turn)
      expect (session.skipping.jumper.across - before.across).abs() < 90
      expect (session.skipping.jumper.lift - before.lift).abs() < 60
    }
  }
}
