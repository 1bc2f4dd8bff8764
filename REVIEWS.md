# Reviews

## 2027-01-09, at 9215996

**Tried in Chromium:** six sizes of window, a double click and quick taps on the ropes' buttons, a
hidden tab and the chalkboard during a change, two tabs, a reload, full storage and random steps.
**Tried through `Game.advance`,** with simulated hands: changing ropes at 60 moments of a turn by
mouse and by taps, README.md's table in both directions, and nearly six hours of random play with
444 changes. In that play the ropes changed only while she waited, and the count, the points and
each rope's best count always kept to their rules. Nobody played by hand, or listened.

### Bugs

**1. Changing ropes after one rest can chalk up "A wild tangle".**

- Input: a new player at 900 by 600 and 60 frames a second. Take the ropes, and circle the mouse
  clockwise round (400, 300), at a radius of 70 pixels and one turn a second, for eight seconds.
  Rest for three, click Light cord, and wait for one. Bring the mouse back in a straight line from
  (300, 490) to (470, 300) over 0.3 seconds, and circle as before.
- Right: no tangle. README.md says "One stop is never a tangle", including "as you start again after
  a single stop". The same moves with a click on Heavy rope, which changes nothing, give none.
- Seen, in Chromium: the gauge reads "Wild tangle", she says "What a tangle!", and the feat is
  chalked up and saved for good. Through `Game.advance`, over 1,920 such returns from the bar with
  either rope at 0.8 to 1.5 turns a second, 104 were called a tangle and 41 earned the feat, nearly
  all of them clockwise. Without the change of ropes, none was.

**2. Circling counterclockwise, a slow stop catches her more often than README.md allows.**

- Input: heavy rope, and a mouse circling counterclockwise at a radius of 70 pixels and one turn a
  second for ten seconds. Slow evenly to rest over one second, from each of 60 moments of a turn.
  In game.tests, that's `endings(:heavy, 0.0, 1.0, from: -1.0)`.
- Right: she gets out at least 30 times. Under "what you can count on, with either rope", README.md
  says that she "gets out at least half the time" if you come to rest over 0.4 to 1 second, and it
  says that you can circle either way.
- Seen, through `Game.advance`: she gets out 23 times, and loses her count in the rest. Over 0.7
  seconds it's 28. Clockwise, those are 33 and 41. With the mouse on whole pixels, the one-second
  stop gives 21 counterclockwise, and 29 clockwise.

### For the owner to decide

- **Reaching for the other rope with the mouse often loses the count.** Going straight from a circle
  to the button while she's jumping caught her in 104 of 240 tries when it took 0.4 seconds, and in
  166 when it took 0.8. README.md warns of it, but the chalkboard only says that you can change
  ropes and carry on. Should it say to stop first?
- **Tapping on after a choice can lose it too.** At 1.3 turns a second, choosing by keyboard and
  keeping the beat caught her in 12 of 120 tries. Tapping no more never did.
- **A pace that the gauge marks "scores" can be stuck in two loops.** With heavy rope at Pepper,
  hurry to 1.8 for two seconds, and then hold 1.52 to 1.58. She says "Too fast for me!" and scores
  nothing in 30 seconds, though the gauge has that pace under "she'll jump". At 1.5 she runs in.
  Light cord stays in two loops at 1.93 to 1.97 in the same way. README.md says that a rope has to
  slow "a little" below where it broke, which turns out to be 0.2 turns a second.
- **A rope can reach her in her waiting place.** It happened once in the random play, with heavy
  rope and taps at about 1.4, and took a count of 147. It's a touch by the rules, but a player would
  think her safe there. I found no short way to repeat it.
- **The count can be above "Your best",** which is README.md's open question. After 54 jumps with
  heavy rope and 15 with light cord, the page reads "69 jumps" over "Your best: 15".

## 2027-01-09, at 57370f1

This looked away from changing ropes. The code is as it was, so the two bugs above still stand.

**Tried in Chromium:** 288 sizes of window in both games with a count over 100, five more from 1 by
1 to 3840 by 2160, four feats' toasts in Pepper, two fingers, rotating a phone, blocked storage, the
Back button, arrow keys in the chalkboard, and 1,000 jumps with sound on, which kept the heap under
4 MB. **Tried through `Game.advance`,** with simulated hands: steady paces all across "she'll jump",
every place of the demonstration's dot, README.md's table clockwise at radii of 20 to 200 pixels and
30 to 144 frames a second, stopping at every call, and following the beat. The table's only miss
was bug 2 above, at 27 to 29 of 60. None of 864 steady ovals got her touched. In 30 hours of
unsteady play, no rope went through her head, hands or shoes without catching her. Nobody played by
hand, or listened.

### Bugs

**1. The gauge reads too slow for a small oval, and says that a pace scores when it doesn't.**

- Input: at 900 by 600 and 60 frames a second, choose Pepper and take the ropes. Move the mouse
  clockwise round an oval that's 70 pixels wide and 40 high, at 1.05 turns a second, for 20 seconds.
- Right: the gauge reads 1.0 or 1.1, with its needle past "scores", as it does for a circle that's
  70 pixels wide. The ropes do turn at 1.05, and the mark is there to show the paces that score.
- Seen, in Chromium: the gauge reads "0.9 turns a second", which is just what Salt calls for, and
  its needle stays on "scores". Yet each jump gets "Slower", and 34 jumps make 0 points. At a true
  0.9 every jump scores, while the gauge reads 0.8 and its needle is off the mark. Through
  `Game.advance`, a rounder oval of 72 by 48 reads about 1.5 at a true 1.62, and 1.75 at a true 1.9.

**2. A new player's first circles can chalk up "A wild tangle", with no change of ropes.**

This widens bug 1 above, so try its cure on this input too.

- Input: a new player at 900 by 600 and 60 frames a second. Click "Take the ropes", and wait a
  second. Move the mouse straight from (800, 490) to (400, 440) over 0.3 seconds, and go on
  counterclockwise round (400, 300), at a radius of 140 pixels and one turn a second.
- Right: no tangle. README.md and the chalkboard give it for changing direction again and again, or
  for bursts. This hand only comes in from the button, and then circles one way without a stop.
- Seen, in Chromium: within two seconds the gauge reads "Wild tangle", and the feat is chalked up
  and saved for good. Through `Game.advance`, 25 of 1,440 such starts were called a tangle, and 13
  earned the feat, mostly with wide circles. None of 1,440 starts by finger, or by circling during
  the demonstration, was.

**3. At 900 by 600, a second toast covers the partner's head.**

- Input: a new player takes the ropes, and circles at 2.2 turns a second for 3.5 seconds, and then
  at 3. That's the chalkboard's advice for a double loop and then a triple.
- Right: README.md says that "a toast covers nobody at 900 by 600", and the ticket asked for the top
  of her head to be left clear.
- Seen, in Chromium: the second toast pushes the first down over the top half of her head, until the
  first one goes. That was about half a second here. Any two feats within four seconds stack so.

### For the owner to decide

- **A slower beat of taps can turn the ropes faster.** A tap every 0.98 seconds gives 0.5 turns a
  second, but one every 1.05 gives about 0.9, since each is a fresh start. She then runs in and out
  again and again, scores at Salt, and "A wild tangle" is chalked up. The hint says "about one a
  second", and only README.md says that a turn is two taps. Should the hint say so too?
- **After a click on the gauge's dot, ← and → don't take the ropes.** They move the dot, which is
  deliberate, but the hint still says to tap them, even with the mouse back in the yard.
- **One stray arrow key while circling loses the count** in 136 of 240 tries, as the keys take the
  hand from the mouse for a second.
- **A pause of 0.2 seconds in mid-circle catches her** in 30 of 120 tries, if the hand then goes on.
  A pause of 0.1 or of 0.5 never did.
- **A browser that stalls can lose the count.** If the hand circles on through one frame of 0.3
  seconds, she's caught in 5 of 120 tries at one turn a second, and in 64 at 1.5. A frame of 0.15
  seconds never caught her.
- **A second finger stays ignored after the first has lifted,** until it's put down again. So a
  thumb that brushes the yard first leaves the player circling with nothing happening.
- **In a window of up to 540 by 480, the rhyme covers the count and the title.** At 390 by 480, as
  on half of a phone's screen, the gauge also loses its pace, and its words are too small to read.
- **A rope can reach her in her waiting place,** as the last review saw once. This repeats it in
  Chromium, with heavy rope, a radius of 70 pixels and 60 frames a second. Circle counterclockwise
  at 1.6 turns a second for 480 frames, rest for 87, and circle clockwise at 1.6. Within a second,
  her count of 16 is 0. It's rare: 1 of 960 tries near that input did it.
