// Returns how many pulses there were.
fn Beat.pass(edit self, call: Call, ticks: Int) -> Int {
  var pulses = 0
  for _ in 0..ticks {
    if @tick(call) { pulses += 1 }
  }

  pulses
}

test "the beat pulses twice a turn, and is at its strongest just then" {
  var beat = Beat()
  expect beat.pass(:salt, 1210) == 18
  while not beat.tick(:salt) {}
  expect beat.pulse() > 0.9
  expect beat.pass(:salt, 60) == 0 and beat.pulse() < 0.01
}

test "the beat eases up to a new call over two seconds, and drops at once" {
  var beat = Beat()
  _ = beat.pass(:mustard, 120)
  expect beat.tempo.is_near(1.0, 1e-9) and beat.is_rising()
  _ = beat.pass(:mustard, 120)
  expect beat.tempo.is_near(1.1, 1e-9) and not beat.is_rising()
  _ = beat.pass(:vinegar, each(1, 120, 500))
  _ = beat.tick(:salt)
  expect beat.tempo == 0.9 and not beat.is_rising()
}
