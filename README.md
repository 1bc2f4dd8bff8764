# Turning the Long Ropes

This is a game of Double Dutch in a schoolyard at sunset, and you're the one turning the ropes. You
circle one hand, your other hand mirrors it, and a partner at the far end follows the pull. A
cautious jumper watches your rhythm, runs in when it looks steady, and hops out when it goes wrong.

It's a web page written in Stet, whose pages are experimental. It has only been tried in Chromium.

## Get her jumping

Run this, and open http://127.0.0.1:8080.

```sh
stet run --watch
```

The page opens on a demonstration, whose pace you set by dragging the dot on the gauge. To take
over, **draw circles anywhere in the yard, about one a second,** with a finger or a mouse, which
needn't be held down. Or tap ← and → twice a second, since two taps make a turn. After about four
steady turns she runs in, and the count starts to rise.

A simulated player can do the same with no browser. This one circles once a second for ten seconds,
and prints "12 jumps".

```sh
stet eval site/src/session.tests <<'END'
{ var you = Session(:heavy); you.circle(1.0, 10.0); Console.print("{you.count()} jumps") }
END
```

There's more to try once she's in.

- Hurry, and the arch breaks into two loops and then three. Keep changing direction, or tap in short
  bursts, and the ropes tangle.
- Stop for a rest, and she hops out with her count. Stop before you reach for a button, too.
- Change ropes. Heavy rope bellies out further, pulls your partner harder and breaks sooner than
  light cord.
- Change games. In **Rhyme,** which comes first, she skips to a rhyme at any pace you like. In
  **Pepper,** the pace is called and keeps rising, and you or the demonstration follow a beat.
- Open the chalkboard for things to try and your bests, which stay in your browser.
- Turn on the sound, which starts off.

## What's proved

`stet prove --thorough` proves that every game starts from zero with her waiting, and that only
these rules then move her, the count or the points. No rule relies on a check at run time.

The rules look along the ropes at each tick, 120 times a second. They see her as a box from her
soles to the top of her head, without her hair, her outstretched arms or a running foot. They see
each rope as a box round the piece that's level with her.

**She enters only after predicting a clear gap from the ropes' recent turns.** She predicts from
what their boxes really did, and follows the very path that she checked until she lands or is
touched. Once she has rested, she takes the first clear gap, unless she's touched, your hand is
stopped or your pace calls for a second loop. A gap is clear when all of these hold:

- Each rope's last three turns were from 0.6 to about 2.1 a second and within 14% of each other, and
  its next isn't overdue. A turn ends when the rope crosses the line between the turners below
  33 cm, unless it's bouncing back within a sixth of a second.
- For the last quarter of a second, each rope has been within 40 cm, across and up, of where it was
  a turn before.
- All through its last turn, each rope would have missed her by over 4 cm at the top of a hop.
- If each rope repeats its last turn, or the one before, it misses her by over 4 cm from her first
  step until she lands, even when it's two ticks early or late. One of them passes under her leap.

**A jump counts once when a rope passes completely under both feet.** The rope has to go from one
side of her to the other, beneath her all the way. A jump that has been counted or touched earns
nothing more until she lands.

**Any touch resets the count and the points to zero.** A touch is a rope's box meeting hers, or a
rope bouncing off her between two ticks. Nothing else in a game lowers them, or trips her.

**She hops out when it goes wrong.** Unless she's touched, she's then back in her place within 1.6
seconds, with her count. While she's jumping, she starts to leave just when one of these happens:

- A rope's turns differ by more than 26%, are too slow or too fast for her, or are overdue.
- A rope is over 98 cm from where she expected it.
- Your pace calls for a second loop. The turners swing for just one until she's out.
- Your hand has stopped since she started in, even if it has moved again.

**Resting can't run up a count.** While your hand is stopped she doesn't run in, and if she's in,
she's out or caught within 2.8 seconds. Only then can the turners carry the swing for you, and her
jumps and touches count as usual. The ropes never come to be called a tangle during a stop.

**In Pepper, a counted jump scores a point just when it's at the called pace, with your hand
moving.** The latest turn of the rope that she jumped has to be within 0.08 turns a second of the
call from before the jump. A slower one gets "Faster" and a faster one "Slower", unless your hand is
stopped. The points never exceed the count, and Rhyme has none. They set the call.

| Points | 0 | 12 | 24 | 36 | 48, light cord only | 60, light cord only |
|-|-|-|-|-|-|-|
| Call | Salt | Mustard | Vinegar | Pepper | Chili | Red hot |
| Turns a second | 0.9 | 1.1 | 1.3 | 1.5 | 1.7 | 1.9 |

**The ropes never change while she's between them.** They change only to the rope that you chose,
and as soon as she's waiting in her place, whether she hopped out or was caught. So choosing the
ropes in your hands again calls a change off. A change leaves her, the count, the points and the
bests as they were. The new ropes start slack, she watches them afresh, and their calls apply.

**The records are earned.** Both games count toward them, and a demonstration never does. Adding a
game never lowers a best or loses a feat, and only chalking up a game can save them.

- Each jump and each point goes to the rope in your hands, and a touch takes both ropes' shares to
  zero. A rope's bests rise only to the most that its own share has been, which is all of it if you
  never change ropes. After 50 jumps with heavy rope and 10 more with light cord, the count is 60,
  though the bests are 50 and 10.
- Each feat is added just when it's earned. A shape's takes 2.5 seconds in that shape, or 0.8 for a
  tangle. Those for 24 and 100 jumps, and "Salt to pepper" for 48 points, go by the whole game. You
  also have that one if either rope's best points are 48 or more.

**A pace over 0.05 inside a zone of the gauge calls for that zone's loops,** as the page measures
it, whatever pace came before.

## What's only tested

`stet test --thorough --scripts` runs the tests, many of them in Chromium. The feel was tuned with
simulated hands. The tests check when each sound is due and that playing it breaks nothing, but
nobody has listened.

Each proof is about one game, in its own seconds of 120 ticks, and says nothing about a call that
panics. So these parts are only tested, as are all of the rules from here on:

- The proofs take the physics at its word. That includes the ropes' boxes and how they match the
  drawing, bounces, shapes and your pace. Tests that ignore the boxes check the count against the
  ropes themselves, and that no rope goes through her head, hands or shoes without catching her.
- They don't show that steady ropes leave her a gap, keep to one arch or miss her once she's in. Nor
  do they cover when she takes off, how far off she finds a rope, which way she leaves, or how she
  walks off after a trip.
- They leave out the page, which follows your pointer or taps, keeps time with the clock, starts new
  games, shows this one, and chalks it up and saves it, even from two tabs at once.

**Your hand has stopped** a second after the last tap, unless the pointer is moving. It stops when
your finger lifts, the mouse leaves the yard or the chalkboard opens, and when the pointer keeps
within 1.5 pixels of one spot for 60 ms and at least two frames. Letting go of the mouse's button
isn't a stop, and the chalkboard doesn't stop a demonstration. If she's in, the turners repeat your
last steady turn until she's out or caught, and then let the ropes drop.

**Choosing the other rope carries your game on.** Unless she's waiting, it stops your hand and sends
her out, even if you go on turning or call the change off. The button shows your choice, and the
rest of the page goes by the ropes in your hands. Changing the game, changing between the
demonstration and your own hand, or changing ropes in a demonstration starts a new game, with the
rope that you last chose.

**She isn't sure to get out untouched,** since you can change your mind. This is how she does with
either rope, when a mouse is circling clockwise at one turn a second. Each row is tried at 60
moments of a turn. From other paces, or counterclockwise, it can go worse.

| If you | She |
|-|-|
| ease to 0.9 or 1.15 turns a second, over two seconds | stays in, every time |
| slow to 0.5 over six seconds | gets out, every time |
| slow to 0.5 over three seconds | gets out at least nine times in ten |
| speed up to 1.4 over one second, or to 2.4 over three or 14 | gets out, every time |
| stop dead, lift your finger, or cross the yard's edge in mid-circle | gets out at least 19 times in 20 |
| come to rest within a fifth of a second | gets out at least nine times in ten |
| come to rest over 0.4 to 1 second | gets out at least half the time |
| head straight for the buttons, taking 0.2, 0.4 or 0.8 seconds | is caught about one time in four, at least half the time, or about four times in five |
| reverse at once | is usually caught |

The rows for stopping dead and within a fifth of a second also hold at 0.7 and 1.5 turns a second.
When taps in that range end, she gets out at least 19 times in 20.

**No rope reaches her while she waits in her place,** whatever your hand does. A whipped rope stops
about 4 cm short of her box, and she leans away from it.

**A tangle has to be earned.** Ropes often take a twist as they drop, but coming in from anywhere
and circling one way never makes a tangle, and nor does slowing to a single stop or starting again.
There are three ways to earn one:

- You change direction four times, with at most five seconds from each to the next, and no rest of
  half a second.
- You turn in bursts. That's stopping, going round at least once, stopping again within five
  seconds, and starting within five more.
- A trip leaves a twist, and you keep turning.

The turners let the ropes drop while she's caught, and shake out any twist after three seconds. One
that wasn't earned goes as soon as you've gone round once.

**The gauge shows your true pace,** by timing your last turn. For a steady circle or oval that's at
least 40 pixels across its narrow way, and at most twice as long as it's wide, the needle is within
0.05 after three seconds, whatever came before. The ropes break where they do for a circle, and if
the needle is well inside "scores", she runs in and scores. Other shapes do less well.

| For | The needle | She |
|-|-|-|
| an oval up to three times as long as it's wide | is as true, from 0.6 turns a second | may stay out, or be tripped, if it's tall |
| a smaller one, down to 40 by 20 pixels, or a circle of 30 | is as true, from 0.6 turns a second | may stay out at some paces |
| a thinner one | can read low, and waver | often stays out |
| a circle of 20 pixels or less | reads zero | hardly ever comes in |
| a crawl, under 0.35 turns a second | can be up to 0.2 out | stays out |

**The ropes take the shape that a steady pace calls for** within three seconds, and don't flicker.
Within 0.05 of a border on the gauge they can have either shape, and a trip or a tangle can take
longer.

**The beat is a mark that goes round clockwise, and pulses twice a turn.** You can circle either
way. It eases up to a faster call over two seconds and drops at once to a slower one, and it still
goes round if you've asked for less motion. Following it exactly, by circles or taps, takes her
through every call without her leaving, and scores 48 points within 45 seconds. Jumps are judged by
the call, so a few get "Faster" as the beat eases up. That word, or "Slower", stays until the next
jump or a touch, and for 1.5 seconds at most. The rhyme's tune isn't sung in Pepper, so that the
beat can be heard.

**The page can be read in any window from 320 by 440.** The count, the rhyme or the call, the gauge
and the buttons are legible and cover none of each other, which is tried in 102 sizes. The call
takes the title's place on a small, upright screen, and so does the rhyme in a window that's both
short and narrow. The call covers nobody in 16 sizes, and the gauge can be read at every call in
seven. The hint has a strip below the children, so it covers nobody, and your turner is marked "You"
while it shows. One toast covers nobody at 900 by 600. Toasts and tooltips let the mouse through, so
a toast can't be dismissed, and goes by itself after four seconds.

**A tab that's still running the page from before Pepper can't lose your records.** The best points
are saved apart from the rest, and so is "Salt to pepper" if it took both ropes.

## Known limits

The owner has accepted these.

- With heavy rope, a stop that takes a second gets her out about half the time clockwise, and 23
  times in 60 counterclockwise.
- A stray arrow key while circling catches her about half the time. So, sometimes, does a pause of
  0.2 seconds, a stalled frame, or tapping on after choosing a rope.
- Taps over a second apart each start afresh, at 0.9 turns a second.
- A second finger stays ignored until it's put down again.
- After a click on the gauge's dot, the arrow keys move the dot.

There are a few more.

- A tall, slow oval can trip her, rarely, even when it's steady.
- Six taps a second at 30 frames a second can flip light cord between two loops and three.
- A second toast, or one in a short window, can cover a child. In a window under 380 pixels high,
  the call may cover her speech bubble.

## The code

Each rope is a chain of beads with gravity, drag and collisions, and the partner's hand is a weight
on a spring. A pointer can't feel a rope as a real turner does, so the beads are also nudged toward
the whirl that your pace calls for. The paces at which a rope breaks are chosen, in material.stet.

| In site/src | What it has |
|-|-|
| rules/ | The jumper, her prediction, the count and the points, in whole millimeters and ticks. Start at skipping.stet |
| physics/ | The hand, the ropes, their collisions and their tangles. yard.stet joins them to the rules |
| controls/ | Turning a pointer or taps into a place for the hand |
| picture/ | The camera and everything that's drawn |
| game.stet, history.stet, beat.stet, play.stet | One game, its steps and bests, Pepper's beat, and the page's state |
| records.stet, saved.stet, saving.stet | The records, the form that they're saved in, and the browser's storage |
| app.stet, stage.stet, caller.stet, gauge.stet, chalkboard.stet | The views, whose layouts are mapped in site/style.css |
| session.tests, page_helpers.tests | The simulated player, and the helpers that play the page |

The page uses Stet's look, icons, dialog, toasts and tooltips. It leaves out widgets/shortcuts, as
its only keys are a beat and not commands, and extra/gestures, which pans and zooms and doesn't
follow a mouse that isn't pressed. The game is chosen by the look's segmented buttons and not by
widgets/tabs, whose arrow keys would change the game as you tapped.
