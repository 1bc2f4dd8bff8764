// Her waiting place is safe, whatever the hand does.
import ./session { Session }

test "she keeps her count when the ropes start again the other way, after any short rest" {
  set_time_limit(120s)
  var session = Session(:heavy)
  session.circle(-1.6, 8.0)
  session.wait_frames(70)
  expect session.doing() == :waiting and session.count() == 14
  for _ in 70..=130 {
    var resumed = copy session
    resumed.circle(1.6, 3.0)
    expect resumed.count() >= 14 and not resumed.remarks.has(:tripped)
    session.frame()
  }
}
