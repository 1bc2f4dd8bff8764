# Turning the Long Ropes

A game of Double Dutch in a schoolyard at sunset, where you're the one turning the ropes. You circle
one hand, your other hand mirrors it, and a partner at the far end follows the pull. A cautious
jumper watches your rhythm, runs in when it looks steady, and hops out when it goes wrong.

- **Draw circles anywhere in the yard,** with a mouse or a finger. A mouse needn't be held down. Or
  tap ← and → to a beat, at two taps to a turn.
- About one turn a second makes an arch that she'll jump. Hurry, and it breaks into two loops and
  then three. Keep changing direction, and the ropes tangle.
- Heavy rope bellies out further, pulls your partner harder and breaks sooner than light cord.
- The page opens on a demonstration, whose pace you set by dragging the dot on the gauge. The
  chalkboard has things to try and your best counts, which stay in your browser. Sound starts off.

It's written in Stet, whose pages are experimental. It has only been tried in Chromium.

    stet run --watch                    # serves it at http://127.0.0.1:8080
    stet prove --thorough               # proves the claims
    stet test --thorough --scripts      # runs the tests, many of them in Chromium

## The rules

The rules look along the ropes, 120 times a second. They see the jumper as a box from her soles to
the top of her head, and each rope as a box round the piece that's level with her. Her hair and her
outstretched arms are outside her box.

**She enters only after predicting a clear gap from the ropes' recent turns.** It's proved that she
has no other way in, and that she follows the very path that she checked unless she's touched. A gap
is clear when all of these hold:

- Each rope's last three turns were within 14% of each other, and its next isn't overdue.
- If each rope repeats its last turn, or the turn before, it misses her by more than 4 cm from her
  first step until she lands, even when it's two ticks early or late.
- On that prediction, one of the ropes passes under her leap.

It's also proved that, once she has rested, she takes the first such gap. Picking out the turns from
a rope's motion is only tested. A prediction can be wrong, since you can change your mind.

**A jump counts once when a rope passes completely under both feet.** It's proved that the count
goes up by one just when a rope goes from one side of her to the other, beneath her all the way, in
a jump that hasn't yet been counted or touched. So one jump never earns two.

**Any touch resets the count to zero.** It's proved that the count is zero whenever a rope's box
meets hers, and that nothing else in a game lowers it.

It's proved too that adding to the records never lowers a best count, loses a feat or credits the
wrong rope, and that a demonstration has nothing to add to them.

### Only tested

- That the boxes match the ropes and the drawing. One test ignores the boxes, and checks the count
  against the ropes themselves under an unsteady hand.
- All of the physics, and the names that it gives to the ropes' shapes.
- Her timing once she's in, and when and how she hops out.
- The pointer, fingers and keys, saving, and what the page shows.

The tests check when each sound is due, and that playing them breaks nothing. Nobody has listened to
them, and the feel was tuned with simulated hands.

## Where the brief was silent

- If she hops out untouched, she keeps her count for when she comes back.
- Changing the rope, or changing between the demonstration and your own hand, starts a new game.
- A rope has to slow a little below the pace at which it broke before its loops join up again.
- The turners let the ropes drop while she's caught, and shake out a tangle after three seconds.
- Each rope is a chain of beads with gravity, drag and collisions, and the partner's hand is a weight
  on a spring. But a real turner feels the rope and a pointer can't, so the beads are also nudged
  toward the whirl that your pace calls for. The paces at which a rope breaks are chosen for it, in
  `material.stet`, and don't come out of the physics.

## The code

| In site/src | |
|-|-|
| rules/ | The jumper, her prediction and the count, in whole millimeters and ticks. Start at skipping.stet |
| physics/ | The hand, the ropes and their collisions. yard.stet joins them to the rules |
| controls/ | Turning a pointer or taps into a place for the hand |
| picture/ | The camera and everything that's drawn |
| game.stet, play.stet | One game, and the page's state |
| app.stet, stage.stet, gauge.stet, chalkboard.stet | The views |

The page uses Stet's look, icons, dialog, toasts and tooltips. It leaves out widgets/shortcuts, as
its only keys are a beat and not commands, and extra/gestures, which pans and zooms and doesn't
follow a mouse that isn't pressed.
