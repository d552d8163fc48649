# The Sticky Window Washer

A game in a web page. Fling a sticky toy at a glass tower, and it peels and cartwheels down, cleaning
the panes as it goes. The dirt stays on its feet and weakens their grip, so a filthy route may end in
a long fall. There are six towers, each with a few flings, a few rinses and three stars to earn. You
can also build towers of your own, and send them to friends.

    stet run --watch    # serves it at http://127.0.0.1:8080
    stet test           # most of the page's tests need Chromium
    stet test --scripts # and those in test/ need Python 3 too
    stet prove

It's written in Stet, whose pages are experimental. It has only been tried in Chromium.

## Playing

- **Aim** by clicking the tower, or with the arrow keys when it has the focus. The dots show the
  first few strides, and a cross marks a foot that will miss the glass.
- **Fling** by pressing on the tower, pulling back and letting go. You can also drag the toy up from
  the street, or use the sliders and the Fling button. Force spreads the splat, and spin curves the
  route.
- **Bend** a limb by dragging its foot on the workbench, or with the arrow keys when the foot has the
  focus. Short limbs scrub a narrow strip, and long ones sweep wide. The whole pose then becomes
  Mine, and that button brings it back after a preset.
- **Rinse** in the bucket between flings, or steer through a pane of running water. A foot that
  carries 100 specks is full, and picks up nothing until it's rinsed.

Shift makes an arrow key's step small, and Help lists the other keys.

## Pressing twice

When a press opens or closes the builder or any dialog, another press within 400 ms does nothing if
it's of the same key, or within 30 pixels of the first. Every other press works at once.

- The 400 ms run from when the first press takes effect to when the second goes down. The 30 pixels
  are CSS pixels, in a straight line across the window, for a mouse, a finger or a pen.
- A press that's ignored does nothing however long it's held, and doesn't start another 400 ms.
- The two Enter keys count as one. A dialog that opens by itself, as the verdict does, holds up nothing.
- Apart from this rule, Stet drops the second click of what the browser counts as a double click, if
  the first has put another control or a dialog in its place.

## Building

- **Build** opens the builder with a copy of the tower on show, name and all. Each of its 6 by 8 bays
  is sky, wall, running water, or glass of filth 0 to 9, at 8 specks a step. The bays, the frame (4
  to 13), the flings (1 to 9) and the rinses (0 to 9) are the tower's *design*.
- **Paint** by picking a brush, and clicking or dragging over the bays. By keys, Tab to the tower,
  move with the arrows and press Space. A digit, S, W or R picks that filth, sky, wall or running
  water, and paints with it.
- **Surprise me** gives a new design that can be saved, with at least 20 dirty panes. The name stays.
  It asks first, unless the design in the builder is just its latest surprise, or just the copy that
  Build opened with. So it asks about the design that Edit opened with, even one that began as a
  surprise. The name plays no part, and declining changes nothing.
- **Save** adds the tower to My towers, and takes that job. It's refused, with the reason, if:
  - the name isn't 1 to 24 characters after trimming, or there's no speck;
  - a bay that isn't sky has no path to the lowest floor through such bays, side by side or one
    above another. The builder marks those bays;
  - another of My towers has that design, or there would be more than 20.
- **Edit** opens one of My towers, and its Save replaces it. **Delete** asks first, and so does
  closing the builder with unsaved changes.
- Apart from carrying on, as below, none of this changes a shift that's under way. Taking any tower
  asks before it drops a half-done shift, and if you decline after Save, the tower is still saved.

Every rule of play holds on every design. Where its specks lie depends only on its bays and its frame,
so a copy of one of the six has them elsewhere. Stars come at 40%, 55% and 70%, reachable or not, and
the verdict has no "Next job".

A best score belongs to a design. Renaming keeps it, a changed design has its own, and the old score
comes back with the old design, even after Delete. The six jobs' scores are separate.

## Carrying on after an edit

If you Edit the tower that you're playing while the shift is half done, and change nothing but its
name, its flings or its rinses, Save asks nothing and the shift carries on.

- The specks, the feet, the lit windows, the aim and the pose stay as they were, and a fling that's
  under way goes on by the same route. The new name shows at once.
- The flings and rinses that you've used stay used, through any number of edits, and you have what's
  left of the new numbers. If that's no fling, the shift ends once the toy is down.
- From then on you're playing the edited tower. My towers marks it, its best follows the score, and
  Restart and Try again use the new numbers. The old design keeps the best that it had.
- A score that took more flings or rinses than the edited tower has isn't its best, and the panel
  says so. It counts again if another edit in that shift allows them. A fling or a rinse since the
  last speck was picked up has added nothing to the score, so it isn't held against it.
- Any other Save takes the tower as a new job: after a change to the bays or the frame, for a shift
  that's over, hasn't begun or came from a link, for some other tower, or from Build. A Save that's
  refused changes nothing in the shift.

## Sharing

- **Share** copies and shows a link that holds the design, the name and your best score, if any. It's
  all after the `#`, so no server sees it.
- Opening the link starts a shift on that tower, with the sender's best as the score to beat. The
  verdict says whether you beat it, and a tie doesn't. It never becomes your own best.
- **Keep** adds the tower to My towers, if there's room. If you have that design already, it keeps
  your name and your best.
- A link that's cut short or changed, or is beyond the rules above, says that it's damaged and opens
  the usual game.

## What's saved

- The best score at each of the six jobs, and at each design, is saved in the browser as soon as it's
  reached. A saved score that isn't a whole number from 0 to 100 counts as none, and costs no other.
  Only a save that can't be read at all, such as one that's cut short, starts every best afresh.
- My towers are saved one by one, apart from the scores and poses, and two tabs keep each other's.
  One that can't be read is left out, and costs nothing else.
- Mine and the pose in use are saved too. With two tabs, the last to change a pose decides what a
  reload brings, and neither changes the other's toy. There's one Mine for all tabs, which is the
  pose that was last bent by hand in any of them.
- A saved pose that can't be read, or is beyond a limb's limits, gives Star and no Mine. It never
  costs a score.
- A shift that's half done isn't saved, since it's about a minute's play and its score is kept. The
  browser asks before a reload starts it afresh, though a phone may not.

## The screen

On a wide screen or a phone on its side, the panels float beside the tower, and the jobs and the bench
scroll by themselves if they have to. During a fling, the camera closes in only as far as keeps every
column between the panels. Otherwise the panels are stacked above and below the tower.

The builder fills the window. Its panels float beside the tower if the window is wide, and otherwise
stand above and below it.

The verdict stands beside the tower and dims nothing if the panels float, or if the window is at least
1280 wide. In any other it covers the tower, and "Look at it" puts it away.

If the browser restarts its graphics, the dirt comes back with the rest of the picture, in the game and
in the builder, and the shift goes on as it was.

In forced colors, such as high contrast, an earned star is solid and any other is an outline. The
score's bar and the gauges are outlined, and each gauge has its foot's color and its name. The job and
the pose in use are highlighted, and a bay with no path to the lowest floor is still marked in red.

## The rules that it keeps

The rules below are proved, for every input. The proofs have three limits, which they all share:

- They don't cover the physics. They hold wherever it puts the feet, and whatever loads it gives them.
- They cover the rules, and not the page around them. That a button or a key uses the right rule, on
  the right tower, and that the answer is shown and saved, is only tested.
- They don't rule out a panic.

### Dirt and grip

- **Dirt moves in whole specks, and none is made or lost.** The specks on the glass, on the feet and
  rinsed away always add up to what there was, and none goes back on the glass. (dirt.stet)
- **No foot ever carries more than 100 specks.** (dirt.stet)
- **Each foot picks up the dirt that it touches, until it's full.** On dry glass, it takes as many of
  the specks under its pad as it has room for, and no other speck moves. In running water it takes
  them all, and comes away clean. A foot that's holding on has no speck under it, unless it's full.
  When a swinging foot touches the glass, and which specks a nearly full foot takes first, are only
  tested. (dirt.stet, washer.stet, tumble.stet, shift.stet)
- **Dirt leaves a foot only at a rinse.** During a fling, a foot loses none unless its middle is on
  running water. The bucket empties all five feet, and costs one rinse. It can be used just when the
  toy is in hand with a dirty foot, a rinse is left and the shift isn't over. (shift.stet)
- **Dirt and peeling weaken a foot.** Every speck lowers the grip that it lands with. Every fiftieth
  of it that peels away lowers what's left, down to the least grip. More of either never gives more
  grip. (grip.stet, washer.stet)
- **The foot that lets go is the one most overloaded for its remaining grip.** In each tick of the
  game, the foot with the most load for its grip lets go if it's overloaded, and otherwise peels
  further. A tie goes to the first. The other holds stay just as they were. (washer.stet, tumble.stet,
  shift.stet)
- **Frames offer no hold.** A foot that's holding on always has its middle strictly inside a pane. A
  free foot that's pressed onto a pane always takes hold, and a splat presses all five. A toy that's
  in hand, in flight or falling has no hold at all. (washer.stet, tumble.stet, shift.stet)
- **The toy never just hangs there.** While it has a hold, every tick loses one or peels one further.
  It can take new holds, so that it reaches the street is only tested. (shift.stet)
- **Working out a forecast, or a tick of the game, always ends.** A forecast looks ahead by a minute
  at most. (forecast.stet, shift.stet)

### Shifts and scores

- **A fling costs exactly one fling,** is thrown with the pose and aim that it was given, and can't
  begin while another is under way. Every landing is reported to the page. (shift.stet)
- **Flings and rinses that were used stay used.** You have the job's number less those that you've
  used, and never fewer than none. Only carrying on can change a shift's job, or give it more.
  (shift.stet)
- **The score is the share of the specks that have left the glass,** rounded down, so it's 100% only
  when none is left. It never falls during a shift. (shift.stet)
- **Carrying on moves no speck and loosens no hold,** and leaves a fling that's under way just where
  it was. A shift can carry on just when it's half done at your own tower, that's the design that was
  edited, and the bays and the frame are the same. (shift.stet)
- **A score counts only for its own design.** Recording a score keeps the higher of it and that
  design's best, under any name, and changes no other best. A shift's score counts just when its
  tower allows all the flings and rinses that you'd used when the latest speck was picked up. Which
  design the page records it for, and that it never records the sender's score, are only tested. So
  is that the same flings would earn it without an edit. (records.stet, design.stet, shift.stet)
- **Recording a score never lowers or drops a best.** (records.stet)
- **A bad score costs no other.** Each score that's read from a damaged save is kept, or the higher
  of two for one job, and none is made up. Finding the scores in the saved text, and telling a good
  one from a bad one, are only tested. (records.stet)
- **Choosing a pose never changes Mine,** and a change by hand makes the whole pose Mine. Telling
  whether a drag or a key moved a limb is only tested. (poses.stet)

### Players' towers

- **Only a design that keeps the rules is played.** It has a speck, settings within their limits, a
  path to the lowest floor from every bay that isn't sky, and a name of 1 to 24 characters. That's
  checked whenever a tower comes from the builder, a save or a link. The search for paths is proved
  right, and the builder's check is proved to accept every tower that keeps the rules. (design.stet)
- **A link gives back exactly the design, the name and the best that were put in it,** and one that
  has lost any of its end is refused. That Share puts in your own best, that a changed character is
  refused, and that a design's specks always lie in the same places, are only tested. (link.stet)
- **There's room for a tower** just when no other has its design, and it replaces one or there are
  fewer than 20. That Save and Keep refuse a tower when there's no room is only tested. (shelf.stet)
- **A damaged tower hides no other.** Every saved tower that's read back whole is listed. Storing and
  reading them is only tested. (shelf.stet)
- **Surprise me gives a design that keeps the rules,** with at least 20 dirty panes, and that isn't
  among those it was told to avoid. That's checked on every call. That it always finds one is only
  tested. (surprise.stet)
- **A surprise is drawn only after you've said yes, or the builder has found none of your work in it.**
  That holds for any handler. Telling your work from a surprise or from Build's copy, and that
  declining changes nothing, are only tested. (app.stet)

### The whole page

The compiler checks these of the whole page, including any handler that's added later (app.stet).
They limit who may make a call, and say nothing of when or with what.

- Dirt moves, and holds are taken and loosened, only through the functions that are proved above.
- Only the game's tick moves a shift on. A new shift comes only from `opening_shift` or `take_job`,
  and only the builder's Save makes one carry on.
- Only a drag or a key on the bench makes a pose Mine.
- Only `save_score` records a score. Only that, a change of pose, the sound's switch and
  my_towers.stet write to storage. The last is a line in package.stet.
- Only Save and Keep call `my_towers.save`, and only Delete calls `my_towers.delete`.

Those checks, and the claims about which calls a tick or a forecast makes, assume that the page's
runtime keeps to them too.

### Only tested

- The physics, which works out where the feet touch and what load each has. The tests show that a
  clean toy cartwheels all the way down by peeling its top foot, that a filthy route ends in a fall,
  and that each fling of a generated shift reaches the street within a minute, on all six towers
  and on random designs.
- That a pad is round, and that a tower's panes, water and specks are where its plan says.
- That the forecast matches each of those flings, and that every tower can be done for three stars.
- That the page asks before it drops a shift that's half done, that the score that's showing is on
  record at every moment if it counts, and that two tabs keep each other's scores.
- That a Save that's refused changes nothing in the shift. That carrying on keeps the aim, the pose
  and the lit windows, and shows the new name on the panel and the sign.
- Painting by click, drag, touch and keys, and that the builder shows whole on a phone either way up.
  That it asks before it drops changes, that Delete asks, and that neither touches a shift.
- That My towers come back after a reload, with two tabs or a damaged one too, and that a friend who
  repeats the sender's flings gets the same score. A browser that refuses to copy a link wasn't tried.
- That Mine and the pose in use come back after a reload, with two tabs or a bad save too.
- That the tower, the toy, the score, Fling and Rinse show without scrolling, in windows from 320 by
  480 and 560 by 280 up. That the close view slides no pane behind a panel, and that the verdict
  stands clear of the tower. That it dims nothing was only looked at.
- That a double press does what a single one does, on the buttons that open and close each dialog, by
  mouse, finger and keys, and with Escape or a press outside. That other presses work at once. A pen
  wasn't tried.
- That no drag flings from behind a dialog, and that the verdict waits for any that's open.
- That the window looks the same after a graphics reset, with SwiftShader for a graphics card.
  (test/graphics_reset.py)
- That the stars, the bar, the gauges and the builder's marks show in light and dark forced colors, as
  Chromium emulates them. (test/forced_colors.py)
- The rest of the page: gestures, keys, layout, and that the score, the gauges and the dirt on the
  canvas agree with the rules. The other drawing was only looked at, and nobody has listened to the
  sounds.

## Where the brief was silent

- A foot's remaining grip is its stickiness, less the part that has peeled. Only the foot with the
  most load for its grip peels, and at most one lets go in each tick. A tie goes to the first foot,
  clockwise from the yellow one.
- A foot that holds on always carries a little more than the least grip. So one that's spent lets go
  even when nothing pulls on it, and can't keep the others from peeling.
- A foot whose middle is on glass holds with all its grip, even if it lies half on a frame. One whose
  middle is on a frame can't hold, but still cleans any glass that its pad overlaps.
- A foot that covers more specks than it has room for takes those nearest its middle. Of two equally
  near, it takes the higher, and then the one further left. The rest stay for any foot to take.
- A foot whose middle is on running water takes all that it covers and comes away clean, even if it
  arrived full.
- A foot that swings past below the toy brushes the glass, and picks up dirt without sticking.
- The forecast's pale patches show where the feet will brush, even a foot that's full.
- A toy that loses its last hold can catch another, until it's dropping too fast.
- A window lights up when three quarters of its dirt is gone. That doesn't affect the score.
- A name's characters are Unicode code points, so an emoji that's made of several counts as several.
  Two of My towers may have the same name.
- My towers are listed from the oldest, and an edit keeps its tower's place. If another tab has
  deleted or changed the design that's being edited, Save adds a tower.
- If two tabs each add a twentieth tower at the same instant, both are kept, and no more can be added
  until there are fewer than 20.
- A score of 0% is no best, as at the six jobs, so a link doesn't offer it to beat.
- A link stays in the address while its tower is on show, so a reload comes back to it. One that's
  pasted in during a shift asks first, and a damaged one leaves that shift as it is. The first two
  known limits are exceptions.
- The score to beat lasts through Restart and Try again, but isn't saved by Keep.
- The tower that you're playing is known by its design, so a Save that changes nothing carries on
  too. So does one after another tab has changed or deleted that tower, if the builder was already
  open. An edit in another tab never changes this tab's shift.
- After an edit, the verdict's "new best" compares with the edited design's best before this shift.
- A lobby is at least four bays wide, to have room for its sign.

## Known limits

- The browser's Back takes a link out of the address while its tower stays on show, so a reload then
  opens the usual game.
- While a shift is half done, a link that's pasted over the question of Delete, Close or Surprise me
  is dropped without a word. Pasting it again works.
- If the last fling lands behind the builder, Save starts a new shift with no verdict.
- Only the panel says when an edit has kept a score from being a best. The verdict doesn't.
- A click on a foot that slips by a pixel replaces Mine.
- A name can be made of invisible characters.

## The code

It's all in site/src. The scripts in test/ drive the built site through DevTools, for what a page test
can't ask of a browser.

| Part | Files |
|-|-|
| The rules, in whole numbers | tower, dirt, grip, washer, shift, jobs, records, poses |
| The rules of players' towers | design, shelf, link, surprise |
| The physics | plane, pose, fling, body, tumble, forecast |
| State and input | game, my_towers, sharing, presses, aiming, slingshot, camera, sound |
| The canvas | stage, paint, theme, scenery, facade, residents, grime, figure, toy, sights, effects |
| The panels | app, scoreboard, job_board, tower_list, toolbar, bench, gauges, controls, help |
| The builder | builder, plot |

It uses Stet's look, icons, dialogs, shortcuts and toasts, and extra/data_table's keys for moving
among the bays. It leaves out that package's table and grid, since the bays are painted over a picture
and My towers is a short list of buttons. It leaves out extra/gestures, which is for panning and
zooming, since a pull needs only its two ends and the camera moves by itself. It leaves out
widgets/tabs for the jobs, since an arrow key there would abandon a shift. Toasts are only for links
and Keep, since a fling's news goes in the status line, which stays clear of the tower.
