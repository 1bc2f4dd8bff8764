import ./ideal_ropes { IdealRopes }
import ./outline { Outline }

// Each rope has its own pace, so that the two can differ.
data Session {
  pepper: Pepper,
  first: IdealRopes = IdealRopes(),
  second: IdealRopes = IdealRopes(),
  skipping: Skipping = Skipping(),
}

fn Session.count(self) -> Int { @skipping.tally.count }

fn Session.see(edit self, first: Outline, second: Outline, is_stopped: Bool = false) {
  before = @count()
  @skipping.tick(first, second, is_stopped: is_stopped)
  @pepper.tick(before, @skipping, is_stopped)
}

fn Session.tick(edit self, turn: Int, second_turn: Int, is_stopped: Bool = false) {
  @first.tick(turn)
  @second.tick(second_turn)
  @see(@first.outlines().0, @second.outlines().1, is_stopped: is_stopped)
}

fn Session.jump_to(edit self, count: Int, turn: Int) {
  while @count() < count { @tick(turn, turn) }
}

fn jumped_to(count: Int, turn: Int) -> Session {
  var session = Session { pepper: Pepper(:heavy) }
  session.jump_to(count, turn)
  session
}

test "the points set the call, and only light cord goes past Pepper" {
  (points, heavy, light) = each(
    (0, "Salt", "Salt"),
    (11, "Salt", "Salt"),
    (12, "Mustard", "Mustard"),
    (24, "Vinegar", "Vinegar"),
    (47, "Pepper", "Pepper"),
    (48, "Pepper", "Chili"),
    (60, "Pepper", "Red hot"),
    (9999, "Pepper", "Red hot"),
  )

  expect call_at(points, :heavy).label == heavy and call_at(points, :light).label == light
}

// 0.98 turns a second is 122.4 ticks to a turn, and 0.82 is 146.3.
test "a jump scores within 0.08 turns a second of the call, and otherwise says what to do" {
  (turn, points, word) = each((122, 0, "Slower"), (123, 5, ""), (146, 5, ""), (147, 0, "Faster"))
  session = jumped_to(5, turn)
  expect session.pepper.points == points and (session.pepper.advice?.word else "") == word
}

test "the jump that raises the call is judged by the call before it" {
  var session = jumped_to(12, 133)
  expect session.pepper.points == 12 and session.pepper.call() == :mustard
  expect session.pepper.advice is none
  session.jump_to(13, 133)
  expect session.pepper.points == 12 and session.pepper.advice == :faster
}

test "each jump is judged by the rope that was jumped" {
  var session = Session { pepper: Pepper(:heavy) }, words = List<Advice?>()
  (first_turn, second_turn) = each((146, 147), (147, 146))
  while session.count() < 8 {
    before = session.count()
    session.tick(first_turn, second_turn)
    if session.count() == before { continue }
    is_first_low = session.first.outlines().0.high < session.second.outlines().1.high
    turn = if is_first_low { first_turn } else { second_turn }
    expect (session.pepper.advice == :faster) == (turn == 147)
  }

  expect session.pepper.points == 4
}

test "while the hand is stopped, a jump gets neither a point nor a word" {
  turn = each(133, 150)
  var session = jumped_to(4, turn)
  points = session.pepper.points

  // The hand stops between two ropes, so she has one more to jump on her way out.
  for tick in 0..turn * 6 / 10 { session.tick(turn, turn, is_stopped: tick > turn / 4) }
  expect session.count() == 5 and session.pepper.points == points and session.pepper.advice is none
}

const out_of_the_way = Outline { near: 0, far: 20, low: 2000, high: 2020 }

test "hopping out keeps the points, and the word goes after a second and a half" {
  var session = jumped_to(14, 133)
  for _ in 0..179 { session.see(out_of_the_way, out_of_the_way) }
  expect session.pepper.advice == :faster
  for _ in 0..200 {
    session.see(out_of_the_way, out_of_the_way)
    expect session.pepper.advice is none and session.pepper.points == 12
  }

  expect session.skipping.jumper.doing == :waiting
}

test "a touch takes the points, the call and the word back to the start" {
  var session = jumped_to(14, 133)
  session.see(session.skipping.jumper.body(), out_of_the_way)
  expect session.pepper.points == 0 and session.pepper.call() == :salt
  expect session.pepper.advice is none
}
