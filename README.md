# Turning the Long Ropes

A game of Double Dutch in a schoolyard at sunset, where you're the one turning the ropes. You circle
one hand, your other hand mirrors it, and a partner at the far end follows the pull. A cautious
jumper watches your rhythm, runs in when it looks steady, and hops out when it goes wrong.

- **Draw circles anywhere in the yard,** with a mouse or a finger. A mouse needn't be held down. Or
  tap ← and → to a beat, at two taps to a turn.
- About one turn a second makes an arch that she'll jump. Hurry, and it breaks into two loops and
  then three. Keep changing direction, or tap in short bursts, and the ropes tangle.
- You can stop for a rest. The turners keep the swing going while she hops out with her count.
- Heavy rope bellies out further, pulls your partner harder and breaks sooner than light cord. You
  can change ropes and carry on, with your count and your points.
- The page opens on a demonstration, whose pace you set by dragging the dot on the gauge. The
  chalkboard has things to try and your bests, which stay in your browser. Sound starts off.
- There are two games. In **Rhyme,** which the page opens on, she skips to a rhyme at any pace you
  like. In **Pepper,** the pace is called and keeps rising, and there's a beat to follow, which
  the demonstration follows too.

It's written in Stet, whose pages are experimental. It has only been tried in Chromium.

    stet run --watch                    # serves it at http://127.0.0.1:8080
    stet prove --thorough               # proves the claims
    stet test --thorough --scripts      # runs the tests, many of them in Chromium

## The rules

The rules look along the ropes at each tick, 120 times a second. They see the jumper as a box from
her soles to the top of her head, and each rope as a box round the piece that's level with her. Her
hair, her outstretched arms and a running foot are outside her box. A touch is a rope's box meeting
hers, or a rope bouncing off her between two ticks.

It's proved that every game starts from zero with her waiting, and that from then on only these
rules move her or the count. Each proof is about one game. What the proofs all leave out is under
[Where the proofs stop](#where-the-proofs-stop).

**She enters only after predicting a clear gap from the ropes' recent turns.** It's proved that she
has no other way in, and that she follows the very path that she checked, a tick at a time, until
she lands in the middle or is touched. A gap is clear when all of these hold:

- Each rope's last three turns were at a pace that she jumps, from 0.6 to about 2.1 a second, and
  within 14% of each other, and its next isn't overdue.
- For the last quarter of a second, each rope's box has been within 40 cm, across and up, of where
  it was a turn before.
- All through its last turn, each rope would have missed her by more than 4 cm at the top of a hop.
- If each rope repeats its last turn, or the turn before, it misses her by more than 4 cm from her
  first step until she lands, even when it's two ticks early or late.
- On that prediction, one of the ropes passes under her leap.

It's proved that she predicts from what the ropes' boxes really did. It's also proved that, once she
has rested, she takes the first clear gap, unless she's touched, your hand is stopped or your pace
calls for a second loop. A prediction can still be wrong, since you can change your mind.

A turn ends when a rope sweeps the ground, which means that its box crosses the line between the
turners below 33 cm. Bouncing back within a sixth of a second isn't another turn.

**A jump counts once when a rope passes completely under both feet.** It's proved that the count
goes up by one just when a rope goes from one side of her to the other, beneath her all the way, in
a jump that hasn't yet been counted or touched. That jump stays spent until she lands, so it never
earns two.

**Any touch resets the count to zero.** It's proved that the count is zero at every tick with a
touch, that nothing else in a game lowers it, and that nothing else trips her.

**No rope reaches her while she waits in her place,** whatever your hand does. A whipped rope is
stopped about 4 cm short of her box, and she leans away from it, so it isn't drawn going through her
either. That's only tested, with ropes that are flung harder than a hand can.

**She hops out when it goes wrong.** It's proved that, while she's jumping, she starts to leave just
when one of these happens:

- A rope's turns differ by more than 26%, are too slow or too fast for her, or are overdue.
- A rope is over 98 cm from where she expected it.
- Your pace calls for a second loop.
- Your hand has stopped since she started in, even if it has moved again.

Unless she's touched, she's then back in her place within 1.6 seconds, with her count. It's also
proved that the turners swing for just one loop while she's in, however you hurry. That the ropes
then keep to one arch is only tested.

**The turners carry the swing only while your hand is stopped and she's between the ropes.** They
repeat your last steady turn until she's out or caught, and then let the ropes drop. Your hand has
stopped:

- a second after the last tap, unless the pointer is moving
- when your finger lifts, the mouse leaves the yard or the chalkboard opens
- when you choose the other rope, unless she's waiting
- when the pointer is **at rest: within 1.5 pixels of one spot for 60 ms,** and at least two frames

Once the page has taken your hand to be stopped, it's proved that she doesn't run in, and that if
she's in already, she's out or caught within 2.8 seconds. So resting can't run up a count. It's also
proved that the turners never carry the swing unless the page has taken your hand to be stopped and
she's in. Her jumps and touches count as usual while they do. How well they carry it is only tested.

She isn't sure to get out untouched, and that part is only tested. This is what you can count on,
with either rope, when she's jumping at one turn a second and you change the pace of a mouse. Each
row is tried at 60 moments of a turn, circling clockwise. From other paces, or counterclockwise, it
can go worse.

| If you | She |
|-|-|
| ease to 0.9 or 1.15 turns a second, over two seconds | stays in, every time |
| slow to 0.5 over six seconds | gets out, every time |
| slow to 0.5 over three seconds | gets out at least nine times in ten |
| speed up to 1.4 over one second, or to 2.4 over three | gets out, every time |
| creep up to 2.4 over 14 seconds | gets out, every time |
| stop dead, lift your finger, or cross the yard's edge in mid-circle | gets out at least 19 times in 20 |
| come to rest within a fifth of a second | gets out at least nine times in ten |
| come to rest over 0.4 to 1 second | gets out at least half the time |
| break off and head straight for the bar, taking 0.4 seconds | is caught at least half the time |
| reverse at once | is usually caught |

Heading for the bar of buttons spoils the swing, and isn't a stop until the mouse has left the yard.
It catches her about one time in four if it takes 0.2 seconds, and about four in five if it takes
0.8. To leave safely, or to change ropes, stop first.

The rows for stopping dead and within a fifth of a second are also tried at 0.7 and 1.5 turns a
second, and hold there too. When the taps end, over beats in that range, she gets out at least 19
times in 20.

**One stop is never a tangle.** Ropes often take a twist as they drop. It's proved that they never
come to be called a tangle while your hand is stopped. It's only tested that they aren't called one
as you slow to a stop, or as you start again after a single stop.

**A tangle has to be earned.** A hand that comes in from anywhere, and then circles one way without a
stop, never makes one. A twist is only called a tangle after one of these, which is only tested:

- You change direction four times, with at most five seconds from each to the next, and no rest of
  half a second.
- You turn in bursts. That's stopping, going round at least once, stopping again within five seconds,
  and starting within five more.
- A trip leaves it, and you keep turning.

**The gauge shows your true pace,** by timing your last turn. A *fair oval* is a circle or an oval
that's at least 40 pixels across its narrow way, and at most twice as long as it's wide. For a steady
one, the needle is within 0.05 after three seconds, whatever came before. The ropes break where they
do for a circle, and if the needle is well inside "scores", she runs in and scores. All of that is
only tested. These are its limits:

| For | The needle | She |
|-|-|-|
| an oval up to three times as long as it's wide | is as true, from 0.6 turns a second | may stay out, or be tripped, if it's tall |
| a smaller one, down to 40 by 20 pixels, or a circle of 30 | is as true, from 0.6 turns a second | may stay out at some paces |
| a thinner one | can read low, and waver | often stays out |
| a circle of 20 pixels or less | reads zero | hardly ever comes in |
| a crawl, under 0.35 turns a second | can be up to 0.2 out | stays out |

**The ropes take the shape that the gauge marks.** Once a steady pace has been more than 0.05 inside
"she'll jump", "2 loops" or "3 loops" for three seconds, they have that shape, whatever pace came
before. Nearer to a border they can have either. A hurried arch still waits until she's out, and a
trip or a tangle can take longer. It's proved that a pace so far inside a zone, as the page measures
it, calls for that many loops. That the ropes follow in time, and don't flicker, is only tested. Six
taps a second on a screen of 30 frames a second are too uneven, and can flip light cord between two
loops and three.

**In Pepper, a point comes only from a counted jump at the called pace, with your hand moving.**
The points set the call.

| Points | Call | Turns a second |
|-|-|-|
| 0 | Salt | 0.9 |
| 12 | Mustard | 1.1 |
| 24 | Vinegar | 1.3 |
| 36 | Pepper | 1.5 |
| 48, light cord only | Chili | 1.7 |
| 60, light cord only | Red hot | 1.9 |

All of the rules above hold in Pepper too, and these are proved:

- The points start from zero and never exceed the count. Rhyme has none.
- A counted jump scores one point just when your hand isn't stopped, and the latest turn of the rope
  that she jumped was within 0.08 turns a second of the call. That's the call from before the jump.
- Any other jump gets "Faster" if it was too slow, and "Slower" if it was too fast. A jump with your
  hand stopped gets neither.
- A touch sets the points to zero, and nothing else lowers them. So hopping out keeps the points and
  the call.

**The beat** is a mark that goes round, and pulses twice a turn. It eases up to a new call over two
seconds, and drops at once after a touch. A hand that follows it exactly, by circles or taps, takes
her through every call without her leaving, and has 48 points within 45 seconds. All of that is only
tested. Jumps are judged by the call and not by the beat, so a few get "Faster" as it eases up.

**The ropes never change while she's between them, and changing them keeps the count and the
points.** If she's waiting, they change at once. Otherwise choosing stops your hand, and they change
once she's back in her place, whether she hopped out or was caught. Choosing the ropes in your hands
again calls that off, though she still hops out. The button shows your choice, and the rest of the
page goes by the ropes in your hands. The new ropes start slack, and she watches them afresh. The
call is the one for your points with the new rope, and the beat eases up to it or drops at once.

It's proved that they change only to the rope that you chose, and as soon as she's waiting in her
place, never before. The change leaves her, the count, the points and the bests as they were. She
remembers nothing of the old ropes, and later jumps are judged by the new rope's calls. It's only
tested that the button carries your game on and doesn't start another, that it stops your hand and
sends her out, and that the beat follows.

**Each rope's bests take only its own share, and the feats go by the whole count and points.** After
50 jumps with heavy rope and 10 more with light cord, the count is 60, and the bests are 50 and 10.
Points go the same way. The count can therefore be above "Your best".

**The records are earned.** Both games count toward them, and a demonstration never does. It's
proved that:

- Each jump and each point goes to the rope that's in your hands. A touch takes both ropes' shares
  back to zero.
- A rope's best count and best points rise only to the most that its own share of a game has been.
  If you never change ropes, that's the game's highest count and points.
- The feats for 24 and 100 jumps go by the whole count. A shape's feat takes 2.5 seconds in that
  shape, or 0.8 for a tangle. Each is added just when it's earned.
- Adding a game to the records never lowers a best or loses a feat.

The compiler checks that only chalking up a game can save the records.

"Salt to pepper" is for 48 points in one game. It's proved that you have it once either rope's best
points are 48 or more. Earning it with both ropes together is only tested.

### Where the proofs stop

The proofs take the physics at its word: where the ropes' boxes are, when a rope has bounced off
her, and what shape the ropes are in. They say nothing about the page around the game, or about a
call that panics. No rule relies on a check at run time. These are only tested:

- That the boxes match the ropes and the drawing. One test ignores the boxes, and checks the count
  against the ropes themselves under an unsteady hand. Another checks that no rope goes through her
  head, hands or shoes as they're drawn, unless it catches her.
- All of the physics, including finding a bounce, measuring your pace, keeping the ropes from her
  waiting places, and naming the ropes' shapes.
- That steady ropes do leave her a gap, and that a steady hand doesn't get her touched once she's
  in. An oval that isn't a fair one may never bring her in, and a tall, slow oval can still trip
  her, rarely.
- When she takes off once she's in, measuring how far a rope is from where she expected it, which
  way she leaves, and walking off after a trip.
- That the hand in the yard follows your pointer or taps, and telling when you have stopped.
- That the game keeps time with the clock. The seconds in the proofs are the game's own, of 120
  ticks each.
- Which buttons start a new game, and so take the count and the points back to zero.
- That the page chalks up the game that's being played and saves it, even from two tabs at once.
- What the page shows. In windows at least 320 wide and 440 high, the count, the rhyme or the call,
  the gauge and the buttons are legible and cover none of each other, which is tried in 102 sizes.
  The hint covers nobody, the call covers nobody in 16 sizes, the gauge can be read at every call in
  seven, and one toast covers nobody at 900 by 600. A second toast, or one in a short window, can
  cover a child.

The tests check when each sound is due, and that playing them breaks nothing. Nobody has listened to
them, and the feel was tuned with simulated hands.

The owner accepts some smaller limits, such as a stray arrow key losing the count. They're among the
findings in REVIEWS.md.

## Where the brief was silent

- Changing the game, or changing between the demonstration and your own hand, starts a new game with
  the rope that you last chose. Changing ropes in a demonstration starts a new one.
- "Faster" or "Slower" stays until the next jump or a touch, and for 1.5 seconds at most.
- In Pepper the rhyme's tune isn't sung, so that the beat can be heard. The mark goes clockwise, but
  you can circle either way. It still goes round if you've asked for less motion.
- On a small, upright screen, the call takes the title's place, and so does the rhyme in a window
  that's both short and narrow. In a window under 380 pixels high, the call may cover her speech
  bubble.
- The best points are saved apart from the other records, so that a tab that's still running the
  page from before Pepper can't lose either. So is "Salt to pepper", if it took both ropes.
- Choosing a rope sends her out even if your hand goes straight on turning.
- Letting go of the mouse's button isn't a stop, and the chalkboard doesn't stop a demonstration.
- The hint has a strip at the foot of the yard, and the camera keeps the children above it. While it
  shows, your turner is marked "You".
- Toasts and tooltips let the mouse through to the yard, so a toast can't be dismissed. It goes by
  itself after four seconds.
- The turners let the ropes drop while she's caught, and shake out any twist after three seconds. One
  that wasn't earned goes as soon as you've gone round once.
- Each rope is a chain of beads with gravity, drag and collisions, and the partner's hand is a
  weight on a spring. But a real turner feels the rope and a pointer can't, so the beads are also
  nudged toward the whirl that your pace calls for. The paces at which a rope breaks are chosen for
  it, in `material.stet`, and don't come out of the physics.

## The code

| In site/src | |
|-|-|
| rules/ | The jumper, her prediction, the count and the points, in whole millimeters and ticks. Start at skipping.stet |
| physics/ | The hand, the ropes and their collisions. yard.stet joins them to the rules |
| controls/ | Turning a pointer or taps into a place for the hand |
| picture/ | The camera and everything that's drawn |
| game.stet, beat.stet, shares.stet, play.stet | One game, Pepper's beat, each rope's share, and the page's state |
| app.stet, stage.stet, caller.stet, gauge.stet, chalkboard.stet | The views |

The page uses Stet's look, icons, dialog, toasts and tooltips. It leaves out widgets/shortcuts, as
its only keys are a beat and not commands, and extra/gestures, which pans and zooms and doesn't
follow a mouse that isn't pressed. The game is chosen by the look's segmented buttons and not by
widgets/tabs, whose arrow keys would change the game as you tapped.
