@import "stet/look";

@palette { color: #d92672 }

:root {
  --radius: 10px;
  --font-sans: ui-rounded, "Trebuchet MS", system-ui, sans-serif;
  --font-heading: var(--font-sans);
  --paper: #fffaf1;
  --ink: #2b2140;
  --groove: #e9e0d0;
  --gold: #f0a500;

  /* The look of a panel that floats over the city, in the game or in the builder. */
  --floating-radius: 18px;
  --floating-shadow: 0 3px 10px #1b234033;
}

@media (max-height: 567.9px) {
  :root { --floating-radius: 12px }
}

body { background: var(--paper); color: var(--ink) }

/* On a narrow or upright screen, the panels are stacked above and below the tower. */
.game {
  /* The score above the tower and the buttons below it need this much of the first screen. */
  --panels-height: 13.5rem;

  display: flex;
  flex-direction: column;
  max-width: 44rem;
  margin-inline: auto;
  background: none;
}

.side-panels { display: contents }
#clearing { display: none }
.panel { display: grid; gap: 0.6rem; padding: 0.7rem 1rem }
.panel :is(h1, h2, p) { margin: 0 }
.score { order: -1 }
.workshop { order: 1 }
.office { order: 2 }

#stage {
  display: block;
  width: 100%;
  height: max(8rem, 100svh - var(--panels-height));
  outline-color: #ffffff99;
  outline-offset: -2px;
  cursor: crosshair;
  touch-action: none;
  user-select: none;
}

/* The Keep button is higher than a line of the job's note. */
.game:has(.keep) { --panels-height: 14.25rem }

/* A toast goes over the top of the canvas, where it hides neither the score nor a button. */
.toasts { --toasts-inset: 10.2rem 0 auto; margin-inline: auto }

/* The job's note takes another line here. */
@media (max-width: 23rem) {
  .game { --panels-height: 14.5rem }
  .game:has(.keep) { --panels-height: 15.25rem }
}

/* The scoreboard. */
h1 { color: var(--primary); font-size: 1.6rem; font-weight: 800; line-height: 1.05 }
h2 { font-size: 1.05rem; font-weight: 800 }
.job-brief p, #specks { color: var(--muted-foreground) }

/* A friend's tower has a score to beat, and a Keep button beside it. */
.job-brief .keep { height: 1.6rem; min-height: 0; margin-left: 0.5rem; font-weight: 700 }
.job-brief:has(.keep) p { display: inline; color: var(--primary-text); font-weight: 800 }

.tally { display: flex; align-items: baseline; justify-content: space-between }
.tally strong { font-size: 1.4rem; font-weight: 800; font-variant-numeric: tabular-nums }

.progress {
  position: relative;
  height: 14px;
  margin-bottom: 1.1rem;
  border-radius: 7px;
  background: var(--groove);
}

.filled {
  height: 100%;
  border-radius: inherit;
  background: linear-gradient(90deg, #56c8f2, #1f8fea);
  transition: width 0.2s;
}

.goal {
  position: absolute;
  top: -7px;
  translate: -50%;
  color: var(--muted-foreground);
  font-size: 0.7rem;
  text-align: center;
}

.goal b {
  display: block;
  color: #b8ad99;
  font-size: 24px;
  line-height: 26px;
  text-shadow: 0 0 2px #fff, 0 0 2px #fff;
  transition: scale 0.3s;
}

.goal.earned b { scale: 1.25; color: var(--gold) }
.news { font-weight: 600 }

/* The controls. */
.actions { display: grid; grid-template-columns: 1fr 1fr; gap: 0.5rem }
.actions button { height: 2.9rem; padding-inline: 0.4rem; font-size: 1rem; font-weight: 800 }
.actions small { color: inherit; font-size: 0.75rem; font-weight: 400 }

.dial {
  display: grid;
  grid-template-columns: 2.8rem minmax(0, 1fr) 4.2rem;
  gap: 0.4rem;
  align-items: center;
  font-weight: 700;
}

.dial > * { grid-column: auto }

.dial span {
  color: var(--muted-foreground);
  font-weight: 400;
  text-align: end;
  white-space: nowrap;
}

/* The workbench. */
.bench {
  display: grid;
  grid-template-columns: minmax(0, 13rem) 5rem;
  gap: 0.6rem;
  align-items: center;
  justify-content: space-between;
}

#mat { position: relative; aspect-ratio: 1; touch-action: none; user-select: none }
#mat canvas { position: absolute; inset: 0; width: 100%; height: 100% }

.handle {
  position: absolute;
  width: 19%;
  height: 19%;
  min-height: 0;
  padding: 0;
  translate: -50% -50%;
  border-radius: 50%;
  background: none;
  cursor: grab;
}

.handle:hover { box-shadow: 0 0 0 2px var(--ink) }
.presets { display: grid; gap: 0.4rem; align-content: center }

/* The buttons on any panel. */
.panel button:not(.primary, .plain, .ghost) { background: #f3eadb }
.panel button:not(.primary, .plain, .ghost, :disabled):hover { background: var(--groove) }

.panel button:not(.primary, .plain, .ghost)[aria-pressed="true"] {
  background: var(--ink);
  color: #fff;
}

/* The gauges. */
.gauges { display: grid; gap: 1px; margin: 0; padding: 0; list-style: none }

.gauges li {
  position: relative;
  display: grid;
  grid-template-columns: 1fr 5rem;
  gap: 0.6rem;
  align-items: center;
  margin: 0;
}

.foot-name { display: none }
.gauge { position: relative; height: 10px; border-radius: 5px; background: var(--groove) }
.grip { display: block; height: 100%; border-radius: inherit }

.load {
  position: absolute;
  top: -3px;
  width: 4px;
  height: 16px;
  translate: -50%;
  border-radius: 2px;
  background: var(--ink);
}

.specks {
  font-size: 0.8rem;
  font-variant-numeric: tabular-nums;
  text-align: end;
  white-space: nowrap;
}

.filthy { color: var(--destructive); font-weight: 700 }
.hint { color: var(--muted-foreground); font-size: 0.75rem; line-height: 1.3 }

/* The jobs, and My towers. */
.jobs { display: grid; gap: 0.3rem }
.job-title { flex: 1; font-weight: 700; line-height: 1; text-align: start; white-space: normal }
.jobs small { color: inherit }
.stars { color: #c9bfac; letter-spacing: 0.05em }
[aria-pressed="true"] .stars { color: #6b6084 }
.stars .earned { color: var(--gold) }

.my-towers { display: grid; gap: 0.3rem }
.my-towers header { display: flex; align-items: center; justify-content: space-between }
.my-towers header button { font-weight: 700 }
.my-towers ul { margin: 0; padding: 0; list-style: none }
.my-towers li { display: grid; margin: 0 }
.my-towers li > button { height: auto; padding-block: 0.5rem }
.tower-tools { display: grid; grid-auto-flow: column }
.jobs .tower-tools button { gap: 0.3rem; height: 2rem; min-height: 0; padding: 0; font-size: 0.75rem }

/* A name can be one long word. */
.job-title, .job-brief h2, #summary, .refusal, .confirm, .share, .toast { overflow-wrap: anywhere }

/* The toolbar. */
.toolbar { display: grid; grid-auto-columns: 1fr; grid-auto-flow: column; gap: 0.25rem }

.toolbar button {
  flex-direction: column;
  gap: 0.1rem;
  height: auto;
  padding: 0.35rem 0;
  font-size: 0.75rem;
}

.toolbar [aria-pressed="true"] { background: #f3eadb; color: var(--primary-text) }

/* The dialogs. The builder has its own part below, and floating panels move the verdict. */
dialog { background: var(--paper) }
.share input { width: 100%; margin-top: 0.6rem }

.help { width: min(38rem, 100vw - 2rem) }
.help h2 { outline: none }
.help ul { display: grid; gap: 0.4rem; padding: 0; list-style: none }
.help strong { color: var(--primary-text) }
.help .shortcuts { margin-top: 1rem }

@media (max-width: 30rem) {
  .help .shortcuts { display: none }
}

.verdict { text-align: center }
.verdict h2 { margin-block: 0.2rem 0.6rem; font-size: 1.5rem }
.verdict footer { justify-content: center }
.verdict .stars { display: block; font-size: 3.6rem; line-height: 1.1 }

/* Where there's room, the verdict stands beside the tower, and dims nothing. */
@media (min-width: 1280px) {
  .verdict { inset-inline: calc(50% + 22.75rem) auto; width: min(19.5rem, 50vw - 23.5rem) }
  .verdict::backdrop { background: none; backdrop-filter: none }
}

/* When the panels are stacked or the window is low, the score takes as little room as it can. */
@media (max-width: 999.9px), (max-aspect-ratio: 1.2499), (max-height: 567.9px) {
  .score { gap: 0.15rem; padding-block: 0.5rem 0.3rem }
  h1, .tally strong { font-size: 1.1rem }
  .job-brief :is(h2, p) { display: inline; font-size: 0.8rem }
  .job-brief h2::after { content: ". " }
  .job-brief.custom h2::after { content: " · " }
  .job-brief { line-height: 1.15 }
  .news { font-size: 0.8rem }
  .actions { order: -1 }
  #stage { scroll-margin-top: var(--panels-height) }
}

/* On a wide screen, or a phone on its side, the city fills the window and the panels float on
   either side. */
@media (min-width: 1000px) and (min-aspect-ratio: 5 / 4),
  (min-width: 560px) and (max-height: 567.9px) and (min-aspect-ratio: 3 / 2) {
  .game {
    --side-width: 21rem;
    --side-padding: 0.75rem;
    --game-width: calc(2 * var(--side-width) + 2rem + 80vh);

    flex-direction: row;
    max-width: var(--game-width);
    height: 100dvh;
  }

  #stage { position: fixed; inset: 0; height: 100% }
  .toasts { --toasts-inset: 0.3rem 0 auto; max-width: 60vh }

  /* The camera keeps the tower within this, which has to be wide enough for all of it. */
  #clearing { display: block; flex: 1 0 50vh }

  .side-panels {
    position: relative;
    display: flex;
    flex: 0 1 var(--side-width);
    flex-direction: column;
    gap: var(--side-padding);
    min-width: 0;
    max-height: 100%;
    margin-block: auto;
    padding: var(--side-padding);
    overflow-y: auto;
  }

  /* These give way in a low window, so that the score and the controls never scroll out of view. */
  .office, .workshop { min-height: 4rem; overflow-y: auto }

  .panel {
    order: 0;
    padding: 1rem;
    border-radius: var(--floating-radius);
    background: var(--paper);
    box-shadow: var(--floating-shadow);
  }

  /* The verdict takes the place of the right-hand panels. */
  .verdict {
    inset-inline: auto calc(max(0px, 50vw - var(--game-width) / 2) + var(--side-padding));
    width: calc(min(var(--side-width), 50vw - 25vh) - 2 * var(--side-padding));
  }

  .verdict::backdrop { background: none; backdrop-filter: none }
  .game:has(.verdict) :is(.workshop, .controls) { opacity: 0 }

  /* The toolbar stays in view below a long list of My towers, if there's room. */
  @media (min-height: 700px) {
    .office { padding-bottom: 0; scroll-padding-bottom: 4.5rem }
    .toolbar { position: sticky; bottom: 0; padding-block: 0.3rem 0.7rem; background: var(--paper) }
  }

  /* Of the windows above, only a phone on its side is this low. Its panels are narrower and
     tighter. */
  @media (max-height: 567.9px) {
    .game { --side-width: 17rem; --side-padding: 0.4rem }
    .panel { gap: 0.3rem; padding: 0.5rem 0.6rem }
    h1, .workshop h2 { font-size: 0.75rem }
    .job-brief { font-size: 0.7rem }
    .job-brief :is(h2, p) { font-size: inherit }
    .tally strong { font-size: 1rem }
    .tally { flex-wrap: wrap; column-gap: 0.4rem }
    .goal { font-size: 0.6rem }
    #specks, .news, .dial, .jobs :is(button, small), .presets button { font-size: 0.75rem }
    .toolbar { grid-template-columns: 1fr 1fr; grid-auto-flow: row }
    .dial { grid-template-columns: 2.4rem minmax(0, 1fr) 3.4rem }
    .actions { order: 0 }
    .actions button { flex-direction: column; gap: 0; line-height: 1.1 }
    .actions svg { display: none }
    .bench { grid-template-columns: minmax(0, 11rem) 3.4rem; gap: 0.3rem }
    .presets { gap: 0.2rem }
    :is(.presets, .jobs) button { gap: 0.2rem; height: 1.9rem; min-height: 0; padding: 0 0.4rem }
    .my-towers header :is(h2, button) { font-size: 0.75rem }
    .my-towers header button { height: 1.9rem; min-height: 0 }
    .jobs .tower-tools svg { display: none }

    .verdict { padding: 0.6rem; font-size: 0.75rem }
    .verdict .stars { font-size: 2rem }
    .verdict h2 { font-size: 1rem }
    .verdict footer { margin-top: 0.5rem; gap: 0.3rem }
    .verdict button { min-height: 0; height: 1.9rem; font-size: 0.75rem }

    /* A gauge has its name in forced colors, and there's no room for the two side by side. */
    @media (forced-colors: active) {
      .workshop .gauges li { grid-template-columns: 1fr auto; gap: 0.15rem; padding-bottom: 0.3rem }
      .gauge { grid-area: 2 / span 2 }
    }
  }
}

/* The builder fills the window. In an upright one, its panels are above and below the tower. */
.builder {
  display: flex;
  flex-direction: column;
  gap: 0;
  inset: 0;
  width: 100%;
  max-width: none;
  height: 100dvh;
  max-height: none;
  margin: 0;
  padding: 0;
  border: 0;
  border-radius: 0;
  overflow-y: auto;
}

.builder > * { margin: 0 }
.builder .panel { gap: 0.3rem; width: min(100%, 32rem); margin-inline: auto; padding-block: 0.5rem }
.builder h2 { font-size: 1.05rem; font-weight: 800; outline: none }
.builder header { display: flex; align-items: baseline; justify-content: space-between }
.builder header h2 { color: var(--primary); font-size: 1.2rem }
#speck-count { font-weight: 800; font-variant-numeric: tabular-nums; white-space: nowrap }
.builder .dial { grid-template-columns: 3.4rem minmax(0, 1fr) 1.3rem }
.builder .dial span { color: inherit; font-weight: 700 }
.builder .name input { grid-column: span 2; min-width: 0 }
.builder footer { display: flex; gap: 0.4rem; margin: 0.2rem 0 0 }
.builder footer button { flex: 1 1 auto; font-weight: 700 }
.particulars .hint { color: var(--destructive); font-weight: 700 }
.paintbox { position: relative }
.paintbox > :is(h2, .hint) { display: none }

/* This lies over the lobby, so that the bays don't move under a finger when it goes. */
.refusal {
  position: absolute;
  inset: auto 0.5rem 100%;
  padding: 0.4rem 0.6rem;
  border-radius: 10px;
  background: #ffe3e3;
  color: #9c1414;
  font-size: 0.8rem;
  font-weight: 700;
  line-height: 1.25;
  pointer-events: none;
}

/* The grid is 480 by 768 of the world's units. With the lobby and some sky, that's 520 by 950. */
.plot { position: relative; flex: 1 0 18rem; container-type: size }
#preview { position: absolute; inset: 0; width: 100%; height: 100% }

#bays {
  --unit: min(100cqw / 520, 100cqh / 950);

  position: relative;
  top: calc(50% - 450 * var(--unit));
  display: grid;
  grid-template: repeat(8, minmax(0, 1fr)) / repeat(6, minmax(0, 1fr));
  width: calc(480 * var(--unit));
  height: calc(768 * var(--unit));
  margin-inline: auto;
  touch-action: none;
  user-select: none;
}

#bays button {
  position: relative;
  width: 100%;
  height: 100%;
  min-height: 0;
  border-radius: 0;
  background: none;
  cursor: crosshair;
}

#bays .sky { box-shadow: inset 0 0 0 0.75px #ffffffb3 }
#bays :focus-visible { z-index: 1; outline: 3px solid var(--ink); box-shadow: inset 0 0 0 2px #fff }
#bays .floating { background: #e0313140; box-shadow: inset 0 0 0 3px #e03131 }

#bays small {
  position: absolute;
  right: 14%;
  bottom: 12%;
  padding: 0.1em 0.35em;
  border-radius: 0.6em;
  background: #ffffffd9;
  color: var(--ink);
  font-size: max(8px, 15 * var(--unit));
  font-weight: 800;
  line-height: 1;
}

@media (hover: hover) {
  #bays button:not(.floating):hover { box-shadow: inset 0 0 0 3px #fff }
}

.brushes { display: grid; grid-template-columns: repeat(30, minmax(0, 1fr)); margin-inline: -2px }

.brushes button {
  display: grid;
  grid-column: span 3;
  place-content: center;
  width: auto;
  height: 2.2rem;
  min-height: 0;
  margin: 2px;
  border-radius: 8px;
  background: color-mix(in srgb, #a97c42 calc(var(--filth) * 11%), #b4e8f4);
  color: var(--ink);
  font-weight: 800;
}

.brushes :is(.brush-sky, .brush-wall, .brush-water) { grid-column: span 10 }
.brushes .brush-sky { background: linear-gradient(#8fcdef, #ffe9ea) }
.brushes .brush-wall { background: #f2d3b3 }
.brushes .brush-water { background: #1573c4; color: #fff }
.brushes [aria-pressed="true"] { box-shadow: inset 0 0 0 3px var(--ink), inset 0 0 0 5px #fff }

/* In a window that's wider than it's high, they float over the city, as the game's do. */
@media (min-width: 560px) and (min-aspect-ratio: 5 / 4) {
  .builder { flex-direction: row; gap: 0.4rem; justify-content: center; padding-inline: 0.4rem }
  .plot { position: static; flex: 0 1 80vh; min-width: 55vh }
  #preview { position: fixed; z-index: -1 }

  .builder .panel {
    flex: 0 1 19.5rem;
    gap: 0.7rem;
    min-width: 0;
    max-height: calc(100% - 0.8rem);
    margin: auto 0;
    padding: 1rem;
    overflow-y: auto;
    border-radius: var(--floating-radius);
    background: var(--paper);
    box-shadow: var(--floating-shadow);
  }

  .builder :is(header, footer) { flex-wrap: wrap }
  .paintbox > :is(h2, .hint) { display: block }
  .refusal { position: static }
  .brushes button { grid-column: span 6; height: 2.7rem }

  @media (max-height: 567.9px) {
    .builder .panel { gap: 0.4rem; padding: 0.6rem }
    .builder :is(.paintbox h2, button, .dial) { font-size: 0.75rem }
    .paintbox > .hint { display: none }
    .brushes button { height: 2.2rem }
  }
}

/* Forced colors drop backgrounds and shadows, and give all text one color. So whatever is told by
   those has to be told by its shape, or in the system's own colors. */
@media (forced-colors: active) {
  .stars, .progress, .gauge, #bays .floating { forced-color-adjust: none }

  .panel button:not(.primary, .plain, .ghost)[aria-pressed="true"] {
    background: Highlight;
    color: HighlightText;
  }

  /* A star is an outline until it's earned. */
  .stars, .goal, .goal b, .goal.earned b { color: CanvasText }
  button .stars { color: ButtonText }
  [aria-pressed="true"] .stars { color: HighlightText }
  .stars .earned { color: inherit }
  .jobs .stars { font-size: 1.3em; line-height: 1 }
  .stars span, .goal b { -webkit-text-stroke: max(1px, 0.04em) }
  .stars :not(.earned) { -webkit-text-fill-color: transparent }
  .goal:not(.earned) b { -webkit-text-fill-color: Canvas }
  .goal b { text-shadow: none }
  .goal.earned b { -webkit-text-stroke: 3px Canvas; paint-order: stroke }

  .progress, .gauge { outline: 1px solid CanvasText; background: Canvas }
  .filled { background: Highlight }

  /* A grip keeps its foot's color, which may be faint against the panel. */
  .grip { box-shadow: inset 0 0 0 1px CanvasText }
  .load { outline: 2px solid #fff; background: #000 }
  .gauges li { grid-template-columns: 3.8em 1fr 6em; gap: 0.3rem; font-size: 0.8rem }
  .foot-name { display: block }
}
