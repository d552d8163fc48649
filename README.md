# The Sticky Window Washer

A game in a web page. Fling a sticky toy at a glass tower, and it peels and cartwheels down, cleaning
the panes as it goes. The dirt stays on its feet and weakens their grip, so a filthy route may end in
a long fall. There are six towers, each with a few flings, a few rinses and three stars to earn.

    stet run --watch    # serves it at http://127.0.0.1:8080
    stet test           # most of the page's tests need Chromium
    stet prove

It's written in Stet, whose pages are experimental. It has only been tried in Chromium.

## Playing

- **Aim** by clicking the tower, or with the arrow keys when it has the focus. The dots show the
  first few strides, and a cross marks a foot that will miss the glass.
- **Fling** by pressing on the tower, pulling back and letting go. You can also drag the toy up from
  the street, or use the sliders and the Fling button. Force spreads the splat, and spin curves the
  route.
- **Bend** a limb by dragging its foot on the workbench. Short limbs scrub a narrow strip, and long
  ones sweep wide.
- **Rinse** in the bucket between flings, or steer through a pane of running water.

Help lists the keys. The best score at each tower is saved in the browser after every fling. A shift
that's half done isn't, so a reload starts afresh.

## The rules that it keeps

These are proved, for every input.

- **Dirt moves in whole specks, and none is made or lost.** The specks on the glass, on the feet and
  rinsed away always add up to what there was. A foot that touches the glass takes every speck under
  its pad and no others. (dirt.stet)
- **Dirt leaves a foot only at a rinse.** However the toy splats, swings or falls, a foot loses none
  unless it's in running water. The bucket empties all five feet, costs one rinse, and can only be
  used while the toy is in hand. (tumble.stet, shift.stet)
- **Dirt makes a foot less sticky.** Each of its first hundred specks lowers the grip that it lands
  with, and more dirt never gives more grip. (grip.stet, washer.stet)
- **The foot that lets go is the one most overloaded for its remaining grip.** At each moment of
  load, one lets go exactly when some foot has more load than grip, no foot has more load for its
  grip than that one, and the others stay where they were. (washer.stet)
- **Frames offer no hold.** The middle of a foot that's holding on is always strictly inside a pane,
  and a free foot that's pressed there always takes hold. (washer.stet)
- A fling costs exactly one of those that are left, and can't begin while another is under way. The
  score is 100% only when no speck is left. Recording a score never lowers a best one.

These are only tested.

- The physics, which works out where the feet touch and what load each has. The tests show that a
  clean toy cartwheels all the way down by peeling its top foot, that a filthy route ends in a fall,
  and that generated flings all reach the street within half a minute.
- That a pad is round, and that a tower's panes, water and specks are where its plan says.
- That the forecast matches the real fling, and that every tower can be done for three stars.
- The page: gestures, keys, saving, layout, and that the score, the gauges and the dirt on the canvas
  agree with the rules. The rest of the drawing was only looked at, and nobody has listened to the
  sounds.

## Where the brief was silent

- A foot's remaining grip is its stickiness, less the part that has peeled. Only the foot with the
  most load for its grip peels, and at most one lets go in each tick. A tie goes to the first foot,
  clockwise from the yellow one.
- A foot whose middle is on a frame can't hold, but still cleans any glass that its pad overlaps.
- A foot that swings past below the toy brushes the glass, and picks up dirt without sticking.
- A toy that loses its last hold can catch another, until it's dropping too fast.
- A window lights up when three quarters of its dirt is gone. That doesn't affect the score.

## The code

It's all in site/src.

| Part | Files |
|-|-|
| The rules, in whole numbers | tower, dirt, grip, washer, shift, jobs, records |
| The physics | plane, pose, fling, body, tumble, forecast |
| State and input | game, aiming, slingshot, camera, sound |
| The canvas | stage, paint, theme, scenery, facade, residents, grime, figure, toy, sights, effects |
| The panels | app, scoreboard, job_board, toolbar, bench, gauges, controls, help |

It uses Stet's look, icons, dialogs and shortcuts. It leaves out extra/gestures, which is for panning
and zooming, since a pull needs only its two ends and the camera moves by itself. It leaves out
widgets/tabs for the jobs, since an arrow key there would abandon a shift, and widgets/toasts, since
the one status line stays clear of the tower.
