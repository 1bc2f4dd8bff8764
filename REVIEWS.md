# Reviews

## 2027-01-09, at 9215996

**Tried in Chromium:** six sizes of window, a double click and quick taps on the ropes' buttons, a
hidden tab and the chalkboard during a change, two tabs, a reload, full storage and random steps.
**Tried through `Game.advance`,** with simulated hands: changing ropes at 60 moments of a turn by
mouse and by taps, README.md's table in both directions, and nearly six hours of random play with
444 changes. In that play the ropes changed only while she waited, and the count, the points and
each rope's best count always kept to their rules. Nobody played by hand, or listened.

### Bugs

**1. Changing ropes after one rest can chalk up "A wild tangle".**

- Input: a new player at 900 by 600 and 60 frames a second. Take the ropes, and circle the mouse
  clockwise round (400, 300), at a radius of 70 pixels and one turn a second, for eight seconds.
  Rest for three, click Light cord, and wait for one. Bring the mouse back in a straight line from
  (300, 490) to (470, 300) over 0.3 seconds, and circle as before.
- Right: no tangle. README.md says "One stop is never a tangle", including "as you start again after
  a single stop". The same moves with a click on Heavy rope, which changes nothing, give none.
- Seen, in Chromium: the gauge reads "Wild tangle", she says "What a tangle!", and the feat is
  chalked up and saved for good. Through `Game.advance`, over 1,920 such returns from the bar with
  either rope at 0.8 to 1.5 turns a second, 104 were called a tangle and 41 earned the feat, nearly
  all of them clockwise. Without the change of ropes, none was.

**2. Circling counterclockwise, a slow stop catches her more often than README.md allows.**

- Input: heavy rope, and a mouse circling counterclockwise at a radius of 70 pixels and one turn a
  second for ten seconds. Slow evenly to rest over one second, from each of 60 moments of a turn.
  In game.tests, that's `endings(:heavy, 0.0, 1.0, from: -1.0)`.
- Right: she gets out at least 30 times. Under "what you can count on, with either rope", README.md
  says that she "gets out at least half the time" if you come to rest over 0.4 to 1 second, and it
  says that you can circle either way.
- Seen, through `Game.advance`: she gets out 23 times, and loses her count in the rest. Over 0.7
  seconds it's 28. Clockwise, those are 33 and 41. With the mouse on whole pixels, the one-second
  stop gives 21 counterclockwise, and 29 clockwise.

### For the owner to decide

- **Reaching for the other rope with the mouse often loses the count.** Going straight from a circle
  to the button while she's jumping caught her in 104 of 240 tries when it took 0.4 seconds, and in
  166 when it took 0.8. README.md warns of it, but the chalkboard only says that you can change
  ropes and carry on. Should it say to stop first?
- **Tapping on after a choice can lose it too.** At 1.3 turns a second, choosing by keyboard and
  keeping the beat caught her in 12 of 120 tries. Tapping no more never did.
- **A pace that the gauge marks "scores" can be stuck in two loops.** With heavy rope at Pepper,
  hurry to 1.8 for two seconds, and then hold 1.52 to 1.58. She says "Too fast for me!" and scores
  nothing in 30 seconds, though the gauge has that pace under "she'll jump". At 1.5 she runs in.
  Light cord stays in two loops at 1.93 to 1.97 in the same way. README.md says that a rope has to
  slow "a little" below where it broke, which turns out to be 0.2 turns a second.
- **A rope can reach her in her waiting place.** It happened once in the random play, with heavy
  rope and taps at about 1.4, and took a count of 147. It's a touch by the rules, but a player would
  think her safe there. I found no short way to repeat it.
- **The count can be above "Your best",** which is README.md's open question. After 54 jumps with
  heavy rope and 15 with light cord, the page reads "69 jumps" over "Your best: 15".
