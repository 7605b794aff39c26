@import "stet/look";

/* Each part has a section, which holds all of its styles for every size. Two sizes come up often:

   - Narrow is under 40rem wide, as a phone is upright, so little fits side by side.
   - Short is under 30rem high, as a phone is sideways, so each row that's saved goes to the hall.

   Any other size has its reason beside it. screens.tests lists the sizes that it measures at. */

@palette { color: #ff6fc0; gray: cool }

:root {
  --night: #0a1626;
  --slate: #12263d;
  --edge: #2b4866;
  --mist: #a9c2d8;
  --soap: #ff8fd0;
  --brush: #ffd84d;
  --water: #5ad2ff;
  --alarm: #ff1f1f;
  --radius: 0.6rem;
}

.game { display: flex; flex-direction: column; min-height: 100dvh }
.game, .editor { background: var(--night); color: #f2f8fd }

/* The hall gets the room that's left over, and the page scrolls sooner than give it less than this. */
.hall { position: relative; flex: 1; min-height: 150px }
.menu ~ .hall { min-height: 120px }
.hall canvas { position: absolute; width: 100%; height: 100% }

h1, h2 { margin: 0; font-style: italic; font-weight: 900; letter-spacing: -0.03em }

/* The menu */

.menu {
  display: grid;
  grid-template-columns: minmax(0, 1fr) auto;
  gap: 0.6rem 0.75rem;
  width: min(100%, 76rem);
  margin-inline: auto;
  padding: 0.9rem 1.25rem 0.25rem;
}
.menu hgroup { grid-column: 1 / -1; display: flex; flex-flow: row wrap; align-items: baseline; gap: 0 1.25rem }
.menu h1 { font-size: clamp(1.6rem, 3.2vw, 2.3rem); color: var(--water) }
.menu h1 span { color: var(--soap) }
.menu p { margin: 0; color: var(--mist) }
.menu .start { grid-area: 2 / 2; height: auto; padding: 0.6rem 2.75rem; font-size: 1.4rem; font-style: italic; font-weight: 900 }

.bays { display: grid; grid-template-columns: repeat(4, 1fr); gap: 0.5rem }

/* Under 48rem, four bays in a row would be squeezed. A short screen can't spare a second row. */
@media (width < 48rem) and (height >= 30rem) {
  .bays { grid-template-columns: 1fr 1fr }
}

/* Narrow and not short: one column, which ends with Drive. */
@media (width < 40rem) and (height >= 30rem) {
  .menu { grid-template-columns: minmax(0, 1fr); padding-inline: 0.75rem }
  .menu .start { grid-area: auto; padding-block: 0.35rem }
}

/* Short: the title shares its row, with Drive if it's narrow, and otherwise with My bays' buttons. */
@media (height < 30rem) {
  .menu { padding-top: 0.2rem; padding-inline: 0.75rem }
  .menu hgroup { grid-column: 1; align-self: center }
  .menu h1 { font-size: 1.25rem }
  .menu .start { padding: 0 1.5rem }

  @media (width < 40rem) {
    .menu { row-gap: 0.2rem }
    .menu .start { grid-area: 1 / 2 }
    .bays { grid-column: 1 / -1; gap: 0.3rem }
  }

  @media (width >= 40rem) {
    .menu { grid-template-columns: auto minmax(0, 1fr) auto; row-gap: 0 }
    .menu .start { grid-area: 2 / 3 }
    .bays { grid-area: 2 / 1 / auto / 3 }
    .menu .mine-bar { grid-area: 1 / 2 / auto / 4; justify-content: end }
  }
}

/* The line under the title goes where it would make the menu scroll further. A narrow menu has room
   for it only from 47rem high, and with no bays saved. */
@media (height < 30rem), (width < 40rem) and (height < 47rem) {
  .menu hgroup p { display: none }
}
@media (width < 40rem) {
  .menu:has(.mine) hgroup p { display: none }
}

/* A bay's button */

.bay {
  display: grid;
  grid-template-columns: 1fr auto;
  gap: 0;
  text-align: start;
  padding: 0.4rem 0.75rem;
  border: 2px solid var(--edge);
  border-radius: var(--radius);
  background: var(--slate);
}
.bay small { grid-column: 1 / -1; color: var(--mist) }
.bay:hover { border-color: var(--mist) }
.bay[aria-pressed="true"] { border-color: var(--water); background: #17405e }

/* Short: it's smaller. If that's narrow too, a built-in bay's stars go under its name. */
@media (height < 30rem) {
  .bay { padding: 0.1rem 0.5rem; font-size: 0.875rem }

  @media (width < 40rem) {
    .bays .bay { grid-template-columns: 1fr; padding-inline: 0.3rem; font-size: 0.8rem; line-height: 1.2 }
  }
}

/* My bays: the heading and its buttons */

.mine-bar { grid-column: 1 / -1; display: flex; align-items: center; gap: 0.4rem }
.mine-bar button { border-color: var(--edge); background: var(--slate) }
.mine-bar h2 { margin-right: 0.6rem; font-size: 1.15rem; white-space: nowrap; color: var(--soap) }
.mine-bar h2 small { font: 400 0.8rem var(--font-sans); letter-spacing: 0; color: var(--mist) }

/* There can be five buttons, and under 48rem their icons would crowd the row. */
@media (width < 48rem) {
  .mine-bar button svg { display: none }
}

/* Narrow: the count goes under the heading, and the buttons may wrap. */
@media (width < 40rem) {
  .mine-bar { flex-wrap: wrap; gap: 0.3rem }
  .mine-bar h2 { display: grid; margin-right: auto; font-size: 1rem; line-height: 1.1 }
  .mine-bar button { padding-inline: 0.5rem; font-size: 0.875rem }
}

/* Short: the buttons are lower. */
@media (height < 30rem) {
  .mine-bar button { height: 2rem; min-height: 0; margin-bottom: 0.2rem; padding: 0 0.5rem; font-size: 0.875rem }
}

/* My bays: the list, which is one row that scrolls */

.mine { grid-column: 1 / -1; display: flex; gap: 0.5rem; overflow-x: auto; margin: -0.25rem; padding: 0.25rem; scroll-padding: 2rem; scrollbar-width: thin }
.mine .bay { flex: none; width: auto; min-width: 8.5rem; max-width: 100%; column-gap: 0.75rem }
.mine :is(strong, small) { overflow: hidden; text-overflow: ellipsis; white-space: nowrap }
.mine small { font-size: 0.75rem }
.mine em { font-style: normal; font-weight: 700; color: var(--brush) }

/* From 65rem by 45rem, twelve bays take few rows, and the hall can spare those. */
@media (width >= 65rem) and (height >= 45rem) {
  .mine { flex-wrap: wrap; max-height: 10rem; scroll-padding: 0.25rem }
}

/* Short: the menu's own gap is too small to keep it off the row above. */
@media (height < 30rem) {
  .mine { margin-top: 0.1rem }
}

/* The dashboard */

.dashboard { display: flex; align-items: center; gap: 2rem; padding: 0.6rem 1.25rem 0 }
.dashboard h1 { flex: 1; overflow: hidden; text-overflow: ellipsis; white-space: nowrap; font-size: 1.4rem; color: var(--water) }
.dashboard p { display: flex; align-items: baseline; gap: 0 0.5rem; margin: 0; white-space: nowrap }
.dashboard b { font-size: 1.7rem; font-weight: 800; font-variant-numeric: tabular-nums }
.dashboard small { color: var(--mist) }
.dashboard .tools { flex: 1; display: flex; justify-content: end }

/* Narrow: each number's label goes under it, and the only heading that shows is "Trial". */
@media (width < 40rem) {
  .dashboard { gap: 1rem; padding-inline: 0.75rem 0.25rem }
  .dashboard p { flex-direction: column; line-height: 1.1 }
  .dashboard:not(.trial) h1 { display: none }
  .dashboard.trial { gap: 0.6rem }
  .dashboard.trial :is(h1, b) { flex: initial; font-size: 1.3rem }

  /* Under 22.5rem, a long time would crowd out that heading. */
  @media (width < 22.5rem) {
    .dashboard.trial :is(h1, b) { font-size: 1.1rem }
  }
}

/* Short: the numbers are smaller. */
@media (height < 30rem) {
  .dashboard { padding-top: 0.2rem; row-gap: 0 }
  .dashboard b { font-size: 1.2rem }
}

/* The editor */

.editor {
  display: grid;
  grid-template: "header header" auto "advice panel" auto "board panel" minmax(0, 1fr) "add panel" auto / minmax(0, 1fr) 20rem;
  gap: 0.5rem 1rem;
  height: 100dvh;
  padding: 0.9rem 1.25rem;
}
.editor :is(input:not([type="range"]), select), .editor :is(header, .add, .which) button:not(.primary) { border-color: var(--edge); background-color: var(--slate) }
.editor header { grid-area: header; display: flex; align-items: center; gap: 0.5rem }
.editor h1 { margin-right: 0.75rem; font-size: 1.6rem; white-space: nowrap; color: var(--water) }
.editor header input { flex: 0 1 22rem; min-width: 0; margin-right: auto; font-weight: 700 }
.editor header input[aria-invalid="true"] { border-color: var(--alarm) }
.editor header .primary { padding-inline: 1.5rem; font-style: italic; font-weight: 900 }

.advice { grid-area: advice; display: flex; flex-wrap: wrap; place-content: center; column-gap: 1rem; min-height: 1lh; font-size: 0.95rem; text-align: center; color: var(--mist) }
.advice p { margin: 0; max-width: none }
.advice .problem { color: #ff9c9c }
.advice .best-trial { font-weight: 700; color: var(--brush) }

.board { grid-area: board; position: relative; border-radius: var(--radius); touch-action: none; user-select: none; -webkit-user-select: none }
.board > * { position: absolute; width: 100%; height: 100% }
.board :is(path, circle) { stroke-width: 2px; vector-effect: non-scaling-stroke }
.board .selected { fill: none; stroke: white; stroke-dasharray: 6 4 }
.board .handle { fill: var(--soap); stroke: white; cursor: grab }
.board .at-fault { fill: rgb(255 31 31 / 0.4); stroke: var(--alarm); stroke-width: 3px }

.add { grid-area: add; display: flex; justify-content: center; align-items: center; gap: 0.4rem }
.add small { margin-left: 0.3rem; white-space: nowrap; color: var(--mist) }
.add-nozzle svg { color: var(--soap) }
.add-brush svg { color: var(--brush) }

.piece-panel { grid-area: panel; display: grid; grid-template-columns: minmax(0, 1fr); grid-auto-rows: max-content; gap: 0.6rem; overflow-y: auto; padding: 0.75rem; border: 2px solid var(--edge); border-radius: var(--radius) }
.which { display: flex; gap: 0.4rem }
.which select { flex: 1; min-width: 0; font-weight: 700 }
.piece-panel .segmented { display: flex; width: auto; background: var(--slate) }
.piece-panel .segmented [aria-pressed="true"] { background: #17405e; box-shadow: inset 0 0 0 2px var(--water) }
.piece-panel .segmented button { flex: auto; padding-inline: 0.4rem }
.dial { display: grid; grid-template-columns: 3.3rem minmax(0, 1fr) 4.75rem 0.8rem; align-items: center; gap: 0.4rem }
.dial input { width: 100%; min-width: 0 }
.dial input[type="number"] { padding-inline: 0.4rem }
.dial small { color: var(--mist) }

/* A finger seldom lands on the same pixel twice. */
.tap-shield { position: fixed; z-index: 1; width: 5rem; height: 5rem; translate: -50% -50%; touch-action: none }

/* The panel is beside the hall, except as these three say. No screen gets more than one of them.

   From 65rem by 42rem, five settings fit in a row and the hall can spare the height, so the panel
   goes below. It's as high for any piece, so that the hall holds still. */
@media (width >= 65rem) and (height >= 42rem) {
  .editor { grid-template: "header" "advice" "board" minmax(0, 1fr) "add" "panel" / minmax(0, 1fr); padding-inline: max(1.25rem, 50vw - 40rem) }
  .piece-panel { grid-template-columns: repeat(5, minmax(0, 1fr)); column-gap: 1.25rem }
  .which, .piece-panel .segmented { grid-area: 1 / span 2 }
  .piece-panel .segmented { height: 0; min-height: 100% }
  .dial { grid-row: 2; grid-template-columns: auto minmax(0, 1fr) 4.75rem auto }
}

/* On an upright screen that's less wide, the hall takes the whole width and the panel the rest.
   drawing_board.stet sets --hall-shape from the camera. */
@media (width < 65rem) and (orientation: portrait) {
  .editor { grid-template: "header" "advice" "board" "add" "panel" minmax(0, 1fr) / minmax(0, 1fr); padding: 0.6rem }
  .advice { height: 2lh; line-height: 1.25 }
  .board { aspect-ratio: var(--hall-shape); margin-inline: -0.4rem }
}

/* Short and sideways: the panel takes the whole height. */
@media (height < 30rem) and (orientation: landscape) {
  .editor { grid-template: "header panel" auto "advice panel" auto "board panel" minmax(0, 1fr) "add panel" auto / minmax(0, 1fr) min(17rem, 38%); gap: 0.15rem 0.5rem; padding: 0.3rem 0.5rem }
  .editor h1 { display: none }
  .advice { font-size: 0.8rem }
  .piece-panel { gap: 0.2rem; padding: 0.3rem 0.4rem }
}

/* Narrow, wherever the panel is: the heading goes, and the buttons close up. */
@media (width < 40rem) {
  .editor h1 { display: none }
  .editor header { gap: 0.3rem }
  .editor header .primary { padding-inline: 0.8rem }
  .add button { gap: 0.15rem; padding-inline: 0.45rem; font-size: 0.875rem }
}

/* Dialogs */

dialog { border: 2px solid var(--edge); background: var(--slate) }
:is(.share, .refusal, .confirm) h2 { margin-bottom: 0.5rem; font-size: 1.3rem }
.share p, .confirm h2, .verdict small { overflow-wrap: anywhere }
.share input { width: 100%; border-color: var(--edge); background: var(--night); text-overflow: ellipsis }
.share [role="status"] { min-height: 1lh; margin: 0; color: #9dffc4 }

/* The strip */

.strip {
  display: flex;
  gap: 0.25rem 0.75rem;
  width: min(100%, 76rem, 145dvh);
  margin-inline: auto;
  padding: 0.25rem 1.25rem 0.6rem;
}
.strip > div { flex-basis: 0; min-width: 0 }
.strip h2 { font: 700 0.68rem/1.5 var(--font-sans); letter-spacing: 0.12em; text-align: center; text-transform: uppercase; color: var(--mist) }
.strip ul { display: flex; margin: 0; padding: 0; list-style: none }
.strip li { position: relative; flex: 1; min-width: 0; margin: 0; font-size: 0.66rem; line-height: 1.2; text-align: center; white-space: nowrap }
.strip li > svg { display: block; width: 100%; margin-bottom: 0.15rem }

/* Under 65rem wide or 40rem high, a panel is too narrow for "needs scrub", so each word has a line. */
@media (width < 65rem) or (height < 40rem) {
  .strip li { min-height: 2lh; white-space: normal; word-spacing: 100vw }
  .strip .stage-clean { padding-bottom: 1lh }
}

/* Short: only the pictures show. */
@media (height < 30rem) {
  .strip { padding-block: 0.1rem }
  .strip h2 { display: none }
  .strip li { font-size: 0 }
}

/* Narrow: it's nearer the edges. */
@media (width < 40rem) {
  .strip { padding-inline: 0.75rem }

  /* Unless that's short too, it takes two rows. Wider pictures are taller, so the screen's height
     limits its width. */
  @media (height >= 30rem) {
    .strip { container-type: inline-size; flex-wrap: wrap; justify-content: center; width: min(100%, 80dvh) }
    .strip > div { flex-basis: auto; max-width: max-content }
    .strip li { flex: none; width: calc((100cqw - 1rem) / 8) }
  }

  /* Under 47rem high, a menu that lists saved bays does without it, to save some scrolling. */
  @media (height < 47rem) {
    .game:has(.mine) .strip { display: none }
  }
}

/* A panel's picture, on the strip or in a photo */

/* A warning frames the picture, and leaves its paint in view. */
.harm { position: absolute; inset: 0 0 auto; aspect-ratio: 60 / 70; border: 2px solid var(--alarm); border-radius: 0.25rem }
.harm svg { position: absolute; top: 0; left: 0; width: max(0.95rem, 36%); height: auto; fill: var(--alarm); color: white }
.gauge { position: absolute; inset: auto 1px 1px; height: max(0.4rem, 15%); background: black; outline: 1px solid white }
.gauge > div { height: 100%; background: var(--alarm) }

.stage-muddy { color: #d9ae82 }
.stage-soaped { color: var(--soap) }
.stage-scrubbed { color: #fff0b3 }
.stage-clean { color: var(--water) }

.panel-art :is(.paint, .lamp) { stroke: var(--night); stroke-width: 1.2 }
.panel-art .paint { transition: fill 0.15s }
.panel-art .glass { fill: #10243a; opacity: 0.75 }
.panel-art .trim { fill: none; stroke: #10243a; stroke-width: 2.5; opacity: 0.6 }
.panel-art .tire { fill: #1b232e; stroke: #566b80 }
.blob-muddy { fill: #4f331b }
.blob-soaped { fill: #ffc4e6; stroke: white; stroke-width: 0.7 }
.blob-scrubbed { fill: white; stroke: #dcc267; stroke-width: 0.6 }

@media (prefers-reduced-motion: no-preference) {
  .glint { transform-box: fill-box; transform-origin: center; animation: glint 0.5s ease-out }
}
@keyframes glint { from { transform: scale(3) rotate(-90deg) } }

/* The inspection */

.stars { color: #46627e; white-space: nowrap }
.stars b { color: var(--brush); font-weight: inherit }

/* The findings scroll, and the buttons have a row of their own below them. */
dialog.inspection { display: flex; flex-direction: column; gap: 0; width: min(46rem, 100vw - 1.5rem); max-width: none; padding: 0 }
.findings { overflow-y: auto; margin: 0; padding: 1.5rem 1.5rem 0 }
.inspection footer { margin: 0; padding: 0.5rem 1.5rem 1.5rem }
.verdict { display: grid; grid-template-columns: 1fr auto; align-items: baseline; gap: 0.1rem 1rem; outline: none }
.verdict > :nth-child(even) { justify-self: end }
.verdict :is(h2, strong, .stars) { font-size: clamp(1.3rem, 4vw, 2.1rem); line-height: 1.15 }
.verdict small { font-weight: 700; letter-spacing: 0.1em; text-transform: uppercase; color: var(--soap) }
.verdict p { margin: 0; color: var(--mist) }
.verdict p.unrecorded { grid-column: 1 / -1; justify-self: start; color: var(--brush) }

.photos { display: flex; flex-wrap: wrap; justify-content: center; gap: 0.7rem; margin-block: 1.25rem }
.photo {
  flex: 0 0 7.7rem;
  margin: 0;
  padding: 0.4rem;
  background: #fbf8f0;
  color: #4a4a55;
  box-shadow: 0 0.3rem 0.8rem rgb(0 0 0 / 0.45);
  rotate: -2deg;
}
.photo:nth-child(2n) { rotate: 2.5deg }
.photo:nth-child(3n) { rotate: -0.8deg }
.photo svg { display: block; width: 100%; background: linear-gradient(#33688a 78%, #1b3a55 0) }
.photo figcaption { margin: 0.3rem 0 0; font-size: 0.72rem; line-height: 1.3; text-align: center; color: inherit }
.photo b { display: block; color: #16161d }
.photo .ring { fill: none; stroke: #ff3b3b; stroke-width: 3; stroke-linecap: round }
.photo.portrait { margin: 1.5rem 1rem; rotate: -1.2deg }

/* Neither narrow nor short: up to three photos grow to use the room. */
@media (width >= 40rem) and (height >= 30rem) {
  .photos:not(:has(> :nth-child(4))) .photo { flex-grow: 1; max-width: 12rem }
}

/* Short and not narrow: it closes up, so that a row of photos shows whole. */
@media (width >= 40rem) and (height < 30rem) {
  .findings { padding-top: 0.6rem }
  .verdict :is(h2, strong, .stars) { font-size: 1.5rem }
  .photos { margin-block: 0.7rem }
  .photo.portrait { max-width: 26rem; margin: 0.7rem auto }
  .inspection footer { padding-bottom: 0.6rem }
}

/* The buttons come up where a thumb may still be driving. */
@media (pointer: coarse) {
  .inspection .just-up { pointer-events: none }
}

/* The coach */

.coach { margin: 0; padding: 0.2rem 1rem 0; max-width: none; font-size: 0.95rem; text-align: center; color: #d5e5f2 }
.coach b { color: var(--brush) }
.dashboard + .coach.done { color: #9dffc4; font-weight: 700 }

/* Narrow: it always has two lines, so that the hall holds still as the words change. If that's
   short too, they're smaller. */
@media (width < 40rem) {
  .coach { height: calc(2lh + 0.2rem) }

  @media (height < 30rem) {
    .coach { font-size: 0.8rem }
  }
}

/* The briefing, which is in the pause, and over the hall until the van moves */

.briefing { display: grid; gap: 0.6rem; text-align: center }
.briefing p { margin: 0 }
.briefing :is(ol, .keys) { display: flex; flex-wrap: wrap; justify-content: center; gap: 0.4rem 1rem; margin: 0; padding: 0 }
.briefing li { margin: 0; list-style: decimal inside; font-size: 1.3rem; font-style: italic; font-weight: 900; color: var(--soap) }
.briefing li:nth-child(2) { color: var(--brush) }
.briefing li:nth-child(3) { color: var(--water) }
.briefing li::marker { color: inherit }
.briefing kbd { margin-inline: 1px; padding: 0.1rem 0.45rem; border-radius: 0.3rem; background: #e3edf5; color: var(--night); font-size: 0.85rem; font-weight: 700 }

/* It's at the foot of the hall, except as the next two say. No screen gets both of them. */
.hall .briefing {
  position: absolute;
  inset: auto 0 2rem;
  width: fit-content;
  max-width: calc(100% - 1.5rem);
  margin-inline: auto;
  padding: 0.8rem 1.4rem;
  border: 2px solid var(--edge);
  border-radius: 1rem;
  background: rgb(10 22 38 / 0.88);
}

/* Short and not narrow: it's lower, where it fits between a touch screen's buttons. */
@media (width >= 40rem) and (height < 30rem) {
  .hall .briefing { bottom: 0.6rem }
}

/* It's at the top on any other touch screen, clear of those buttons, and in a small hall. That's a
   narrow one on a screen under 36rem high, where it could hide the van. */
@media (pointer: coarse) and (height >= 30rem), (width < 40rem) and (height < 36rem) {
  .hall .briefing { inset-block: 0.25rem auto }
}

/* In a small hall it shrinks, and leaves room for a touch screen's throttle. */
@media (width < 40rem) and (height < 36rem) {
  .hall .briefing { gap: 0.1rem; padding: 0.3rem 0.6rem; font-size: 0.8rem }
  .hall .briefing li { font-size: 0.9rem }
  .hall .briefing :is(ol, .keys) { gap: 0.2rem 0.6rem }

  @media (pointer: coarse) {
    .hall .briefing { right: 4.5rem }
  }
}

/* In any other, a touch screen's is snug, since it has only one line of help. */
@media (pointer: coarse) and ((width >= 40rem) or (height >= 36rem)) {
  .hall .briefing { gap: 0; padding: 0.5rem 1rem }
}

/* A touch screen's driving buttons, and its words in place of those about keys */

.touch-pad, .thumbs { display: none }

@media (pointer: coarse) {
  .briefing p.keys, .advice .keys { display: none }
  .thumbs { display: block }
  .touch-pad {
    position: absolute;
    inset: auto 0.6rem 0.6rem;
    display: grid;
    grid-template: ". . . . throttle" 4rem "left right . drift brake" 4rem;
    grid-template-columns: repeat(2, minmax(0, 4.5rem)) 1fr repeat(2, minmax(0, 4.5rem));
    gap: 0.4rem;
    touch-action: none;
    user-select: none;
    -webkit-user-select: none;
  }
}

.touch-pad button { display: grid; place-content: center; border: 2px solid var(--mist); border-radius: 1.2rem; background: rgb(10 22 38 / 0.55); font-size: 1.6rem; font-weight: 800 }
.touch-pad button.held { background: var(--water); color: var(--night) }
.pad-left { grid-area: left }
.pad-right { grid-area: right }
.pad-throttle { grid-area: throttle }
.pad-brake { grid-area: brake }
.touch-pad .pad-drift { grid-area: drift; border-color: var(--soap); font-size: 1.1rem; font-style: italic }
