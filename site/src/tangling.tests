// Which hands make a tangle, and which never do.
import ./physics/vector { Vec2 }
import ./session { Session }

test "coming in from the button and circling one way isn't a tangle, and she runs in" {
  var session = Session { ..Session(:heavy), radii: Vec2 { x: 140.0, y: 140.0 }, turns: 0.25 }
  session.wait(1.0)
  session.come_in_from(Vec2 { x: 400.0, y: 190.0 }, 0.3)
  session.circle(-1.0, 10.0)
  expect not session.has_named_a_tangle() and session.game.count() > 0
}

test "coming back after changing ropes isn't a tangle, and she carries on from her count" {
  var session = Session(:heavy)
  session.circle(1.0, 8.0)
  session.wait(3.0)
  kept = session.game.count()
  session.game.choose_rope(edit session.controls, :light)
  session.wait(1.0)
  session.come_in_from(Vec2 { x: -100.0, y: 190.0 }, 0.3)
  session.circle(1.0, 10.0)
  expect not session.has_named_a_tangle() and not session.remarks.has(:tripped)
  expect session.game.count() > kept > 0
}
