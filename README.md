# The Sticky Window Washer

This is a game in a web page. You fling a sticky toy at a glass tower, and it peels and cartwheels
down, cleaning the panes as it goes. The dirt stays on its five feet and weakens their grip, so a
filthy route may end in a long fall.

Each tower is a *job*, and one attempt at a job is a *shift*. A shift gives you a few flings and a
few rinses, and you earn up to three stars by cleaning as much as you can. The game has six jobs, and
you can build towers of your own and send them to friends.

## Starting it

Run this in the project's folder, and open http://127.0.0.1:8080.

    stet run --watch

The game is written in Stet, whose pages are experimental. It has only been tried in Chromium.

## Your first shift

In a browser with nothing saved, the game opens at Dewdrop House. The toy is in the pose Star, and is
already aimed.

1. Press Fling, and wait until the toy is down. The panel says "18% clean", "129 of 688 specks" and
   "Picked up 129 specks." The feet carry 26, 61, 15, 8 and 19 specks, from the yellow one on, and 4
   flings are left.
2. Press Rinse, which dunks the toy in the bucket and gives its feet their grip back.
3. Aim somewhere else, and fling again. The shift ends when the last fling lands, or the glass is
   spotless. A verdict then gives your score and your stars.

This command plays step 1 in Chromium, and checks each of those numbers.

    stet test site/src/app.tests --only "129 specks"

These are the controls. The Shift key makes an arrow key's step small, and Help lists the other keys.

- **Aim** by clicking the tower, or with the arrow keys when it has the focus. The dots are a forecast
  of the first few strides, and a cross marks a foot that will miss the glass. Pale patches show where
  the feet will brush, even a foot that's full.
- **Fling** by pressing on the tower, pulling back and letting go. You can also drag the toy up from
  the street, or use the sliders and the Fling button. Force spreads the splat as the toy hits, and
  spin curves the route.
- **Bend** a limb by dragging its foot on the workbench, or with the arrow keys when the foot has the
  focus. Short limbs scrub a narrow strip, and long ones sweep wide. The button Mine brings back the
  last pose that you bent by hand.
- **Rinse** in the bucket between flings, or steer through a pane of running water.

## The rules

Each topic begins with the rules that are **proved** for every input. The rest are **only tested**, by
examples and generated play, which can miss a case. All the proofs have three limits.

- They don't cover the physics. They hold wherever it puts the feet, and whatever loads it gives them.
- They cover the rules, and not the page around them. That a button or a key uses the right rule, on
  the right tower, and that the answer is shown and saved, is only tested.
- They don't rule out a panic.

### Dirt

A foot's pad is the patch of glass that it covers. These are proved, in dirt.stet, washer.stet,
tumble.stet and shift.stet.

- Dirt moves in whole specks, and none is made or lost. The specks on the glass, on the feet and
  rinsed away always add up to what there was, and none goes back on the glass.
- A foot is full at 100 specks, and never carries more.
- On dry glass, a foot takes as many of the specks under its pad as it has room for, and no other
  speck moves. So a foot that's holding on has no speck under it, unless it's full.
- A foot whose middle is on running water takes all that it covers and comes away clean, even if it
  arrived full. During a fling, a foot loses dirt in no other way.
- The bucket empties all five feet, and costs one rinse. It can be used just when the toy is in hand
  with a dirty foot, a rinse is left and the shift isn't over.

These are only tested.

- A pad is round. A foot that swings past below the toy brushes the glass, and picks up dirt without
  sticking.
- A foot that covers more specks than it has room for takes those nearest its middle. Of two equally
  near, it takes the higher, and then the one further left. The rest stay for any foot to take.
- A tower's panes, water and specks are where its bays say.
- A window lights up when three quarters of its dirt is gone, which doesn't affect the score.

### Grip

A foot's remaining grip is its stickiness, less the part that has peeled. The game moves in small
steps of time, called ticks. These are proved, in grip.stet, washer.stet, tumble.stet, shift.stet and
forecast.stet.

- Every speck lowers the grip that a foot lands with. Every fiftieth of it that peels away lowers
  what's left, down to the least grip. More of either never gives more grip.
- In each tick, the foot with the most load for its grip lets go if it's overloaded, and otherwise
  peels further. A tie goes to the first, clockwise from the yellow one. The other holds stay just as
  they were. The toy never just hangs there, since every tick loses a hold or peels one further.
- Frames offer no hold. A foot that's holding on always has its middle strictly inside a pane. A free
  foot that's pressed onto a pane always takes hold, and a splat presses all five.
- A toy that's in hand, in flight or falling has no hold at all.
- Working out a tick or a forecast always ends. A forecast looks ahead by a minute at most.

These are only tested.

- A foot whose middle is on glass holds with all its grip, even if it lies half on a frame. One whose
  middle is on a frame still cleans any glass that its pad overlaps.
- A foot that holds on always carries a little more than the least grip. So one that's spent lets go
  even when nothing pulls on it, and can't keep the others from peeling.
- A clean toy cartwheels all the way down by peeling its top foot, and a filthy one falls. A toy that
  loses its last hold can catch another, until it's dropping too fast.
- Each fling begins as forecast and reaches the street within a minute, on the six towers and on
  random designs.

### Shifts and scores

These are proved, in shift.stet and records.stet.

- A fling costs exactly one fling, is thrown with the pose and aim that it was given, and can't begin
  while another is under way. Every landing is reported to the page.
- You have the job's flings and rinses less those that you've used, and never fewer than none. Only
  carrying on after an edit can change a shift's job, or give it more.
- The score is the share of the specks that have left the glass, rounded down, so it's 100% only when
  none is left. It never falls during a shift.
- A best score belongs to one of the six jobs, or to a tower's design under any name. Recording a
  score keeps the higher of it and that best, and never lowers, drops or changes another.

These are only tested.

- A shift is *half done* from its first fling until it's over. Taking any job asks before it drops
  such a shift.
- The score that's showing is on record for the right design at every moment, unless an edit keeps it
  from counting. A score of 0% is no best.
- The verdict calls a score a new best if the job had a best, apart from this shift's own, and the
  score beats it. That includes one that another tab has set meanwhile.
- Each of the six jobs can be done for three stars.

### Building

Each of a tower's 6 by 8 bays is sky, wall, running water, or glass of filth 0 to 9, at 8 specks a
step. The bays, the frame, the flings and the rinses are its *design*, and My towers lists those
that you've saved. These are proved, in design.stet, shelf.stet, surprise.stet and app.stet.

- A player's tower is only played if it keeps the following rules, which are checked whenever it comes
  from the builder, a save or a link. The builder's check accepts every tower that keeps them.
  - It has a speck, a frame of 4 to 13, 1 to 9 flings and 0 to 9 rinses.
  - Every bay that isn't sky has a path to the lowest floor through such bays, side by side or one
    above another.
  - Its name has 1 to 24 characters after trimming. They're Unicode code points, so an emoji that's
    made of several counts as several.
- My towers has room for a tower just when no other has its design, and it replaces one or there are
  fewer than 20. Two may have the same name.
- A design from Surprise me keeps the rules, has at least 20 dirty panes, and isn't among those that it
  was told to avoid. That's checked on every call, and that it always finds one is only tested.
- A surprise is drawn only after you've said yes, or the builder has found none of your work in it.

These are only tested.

- **Build** opens the builder with a copy of the tower on show, name and all. A shift goes on behind it.
- **Paint** by picking a brush, and clicking or dragging over the bays. By keys, Tab to the tower,
  move with the arrows and press Space. A digit, S, W or R picks that filth, sky, wall or running
  water, and paints with it. The builder marks the bays that have no path.
- **Surprise me** leaves the name. It asks first, unless the design is just its latest surprise, or
  just the copy that Build opened with. So it asks about the design that Edit opened with, even one
  that began as a surprise. The name plays no part, and declining changes nothing.
- **Save** adds the tower to My towers, and takes that job. If you decline to leave your shift, the
  tower is still saved. A tower that breaks a rule or has no room is refused with the reason, and that
  changes nothing in the shift.
- **Edit** opens one of My towers, and its Save replaces it. They're listed from the oldest, and an
  edit keeps its tower's place. If another tab has deleted or changed that design, Save adds a tower.
- **Delete** asks first, and so does closing the builder with unsaved changes. Neither touches a
  shift. A design's best comes back with the design, after an edit or after Delete.
- Every rule of play holds on every design. Where its specks lie depends only on its bays and its
  frame, so a copy of one of the six has them elsewhere. Stars come at 40%, 55% and 70%, reachable or
  not, and the verdict has no "Next job". A lobby is at least four bays wide, to have room for its sign.

### Carrying on after an edit

If you edit the tower that you're playing, and change only its name, flings or rinses, the shift can
carry on. These are proved, in shift.stet.

- A shift can carry on just when it's half done at your own tower, that's the design that was edited,
  and the bays and the frame are the same.
- Carrying on moves no speck and loosens no hold, and leaves a fling that's under way just where it
  was. What you've used stays used, through any number of edits.
- A score counts as a best just when the tower allows all the flings and rinses that you'd used when
  the latest speck was picked up. So one that doesn't count will again, if another edit in that shift
  allows them.

These are only tested.

- Save then asks nothing. The lit windows, the aim and the pose stay as they were, a fling goes on by
  the same route, and the new name shows at once on the panel and the sign. If no fling is left, the
  shift ends once the toy is down.
- From then on you're playing the edited tower. My towers marks it, its best follows the score, and
  Restart and Try again use the new numbers. The old design keeps the best that it had, and the
  verdict's "new best" compares with the edited design's.
- The panel says when a score doesn't count. If it does count, the same flings would earn it at the
  edited tower from the start.
- Any other Save takes the tower as a new job. That includes one from Build, and one for a shift that
  came from a link.
- The tower that you're playing is known by its design, so a Save that changes nothing carries on too.
  So does one after another tab has changed or deleted that tower, if the builder was already open. An
  edit in another tab never changes this tab's shift.

### Sharing

This is proved, in link.stet.

- A link gives back exactly the design, the name and the best that were put in it, and one that has
  lost any of its end is refused.

These are only tested.

- **Share** copies and shows a link with your own best, if you have one. It's all after the `#`, so no
  server sees it.
- Opening the link starts a shift on that tower, and a friend who repeats your flings gets your score.
  The verdict says whether they beat your best, and a tie doesn't. That score to beat lasts through
  Restart and Try again, but is never saved, and never becomes their own best.
- **Keep** adds the tower to My towers, if there's room. If you have that design already, it keeps
  your name and your best.
- A link that's cut short or changed, or is beyond the rules, says that it's damaged. You get the usual
  game, or keep the shift that you were playing.
- A link stays in the address while its tower is on show, so a reload comes back to it. One that's
  pasted in during a half-done shift asks first. The first two known limits are exceptions to these.

### What's saved

The browser keeps your best scores, My towers, the pose in use and Mine. These are proved, in
records.stet, shelf.stet and poses.stet.

- Each score that's read from a damaged save is kept, or the higher of two for one job, and none is
  made up.
- Every saved tower that's read back whole is listed.
- Choosing a pose never changes Mine, and a change by hand makes the whole pose Mine.

These are only tested.

- The scores are found in the saved text one at a time, and one that isn't a whole number from 0 to
  100 counts as none. Only a save that can't be read at all, such as one that's cut short, starts
  every best afresh.
- Towers are saved one by one, apart from the scores and poses. One that can't be read is left out,
  and costs nothing else.
- A drag or a key that moves no limb isn't a change by hand. A saved pose that can't be read, or is
  beyond a limb's limits, gives Star and no Mine, and never costs a score.
- Two tabs keep each other's scores and towers. If each adds a twentieth tower at the same instant,
  both are kept, and no more can be added until there are fewer than 20.
- All tabs share one Mine, and none changes another's toy. The last to change a pose decides what a
  reload brings.
- A half-done shift isn't saved, since it's about a minute's play and its score is kept. The browser
  asks before a reload starts it afresh, though a phone may not.

### Pressing twice

None of this is proved. When a press opens or closes the builder or any dialog, another press within
400 ms does nothing if it's of the same key, or within 30 pixels of the first. Every other press works
at once.

- The 400 ms run from when the first press takes effect to when the second goes down. The 30 pixels
  are CSS pixels, in a straight line across the window, for a mouse, a finger or a pen.
- A press that's ignored does nothing however long it's held, and doesn't start another 400 ms.
- The two Enter keys count as one. A dialog that opens by itself, as the verdict does, holds up nothing.
- Apart from this rule, Stet drops the second click of what the browser counts as a double click, if
  the first has put another control or a dialog in its place.

### The screen

None of this is proved either.

- On a wide screen or a phone on its side, the panels float beside the tower, and the jobs and the
  bench scroll by themselves if they have to. Otherwise the panels are stacked above and below it. The
  tower, the toy, the score, Fling and Rinse show without scrolling, in windows from 320 by 480 and
  560 by 280 up.
- During a fling, the camera closes in only as far as keeps every column between the panels.
- The builder fills the window, and shows whole on a phone either way up. Its panels float beside the
  tower if the window is wide, and otherwise stand above and below it.
- The verdict waits for any other dialog to close. It stands beside the tower and dims nothing if the
  panels float, or if the window is at least 1280 wide. In any other it covers the tower, and "Look at
  it" puts it away.
- No drag flings from behind a dialog, and going to another window ends any drag.
- If the browser restarts its graphics, the dirt comes back with the rest of the picture, in the game
  and in the builder, and the shift goes on as it was.
- In forced colors, such as high contrast, an earned star is solid and any other is an outline. The
  score's bar and the gauges are outlined, and each gauge has its foot's color and its name. The job
  and the pose in use are highlighted, and a bay with no path is still marked in red.

### What the compiler checks of the whole page

These hold for any handler, even one that's added later (app.stet and package.stet). They limit who
may make a call, and say nothing of when or with what. Like the claims about which calls a tick or a
forecast makes, they assume that the page's runtime keeps to them too.

- Dirt moves, and holds are taken and loosened, only through the functions that are proved above.
- Only the game's tick moves a shift on. A new shift comes only from `opening_shift` or `take_job`,
  and only the builder's Save makes one carry on.
- Only a drag or a key on the bench makes a pose Mine.
- Only `save_score` records a score. Only that, a change of pose, the sound's switch and
  my_towers.stet write to storage.
- Only Save and Keep call `my_towers.save`, and only Delete calls `my_towers.delete`.

### What hasn't been tried

The tests check that the score, the gauges and the dirt on the canvas agree with the rules. The other
drawing, and that the verdict dims nothing, were only looked at, and nobody has listened to the
sounds. Touch, forced colors and the graphics card are emulated. No test uses a pen, or a browser
that refuses to copy a link. A few fine points above have no test of their own, such as the lobby's
width, the two Enter keys, and two tabs that add a twentieth tower at once.

## Known limits

- The browser's Back takes a link out of the address while its tower stays on show, so a reload then
  opens the usual game.
- While a shift is half done, a link that's pasted over the question of Delete, Close or Surprise me
  is dropped without a word. Pasting it again works.
- If the last fling lands behind the builder, Save starts a new shift with no verdict.
- Only the panel says when an edit has kept a score from being a best. The verdict doesn't.
- A click on a foot that slips by a pixel replaces Mine.
- A name can be made of invisible characters.

## The code

    stet test           # most of the page's tests need Chromium
    stet test --scripts # and those in test/ need Python 3 too
    stet prove

The program is in site/src, and its styles are in site/style.css. Start with shift.stet, which has the
rules of a shift, and then game.stet, which runs one in the page.

| Part | Files |
|-|-|
| The rules of play, in whole numbers | tower, dirt, grip, washer, shift |
| The jobs, and where their dirt lies | jobs, brief, landmarks, soiling |
| The rules of scores and poses | records, prior_best, poses |
| The rules of players' towers | design, shelf, link, surprise |
| The physics | plane, pose, fling, body, tumble, forecast |
| The shift on show, and changing it | game, hiring, sharing, address |
| What the browser keeps | my_scores, my_pose, my_towers, sound |
| Input | aiming, slingshot, presses, modals, blur |
| The canvas | stage, camera, paint, theme, scenery, facade, residents, grime, figure, toy, sights, effects |
| The panels and dialogs | app, scoreboard, job_board, tower_list, toolbar, bench, gauges, controls, dial, verdict, help |
| The builder | builder, plot |

A file's tests are in the .tests file of the same name, and carrying_on.tests has those of carrying on
in the page. The tests share steps in the page from helpers.tests, designs from drafts.tests, flings
from throws.tests and saved scores from saves.tests. The scripts in test/ drive the built site through
DevTools, since a page test can't reset the graphics or force colors.

The page uses Stet's look, icons, dialogs, shortcuts and toasts, and extra/data_table's keys for moving
among the bays. It leaves out that package's table and grid, since the bays are painted over a picture
and My towers is a short list of buttons. It leaves out extra/gestures, which is for panning and
zooming, since a pull needs only its two ends and the camera moves by itself. It leaves out
widgets/tabs for the jobs, since an arrow key there would abandon a shift. Toasts are only for links
and Keep, since a fling's news goes in the status line, which stays clear of the tower.
