@import "stet/look";

@palette { color: #ff6fc0; gray: cool }

:root {
  --night: #0a1626;
  --slate: #12263d;
  --edge: #2b4866;
  --mist: #a9c2d8;
  --soap: #ff8fd0;
  --brush: #ffd84d;
  --water: #5ad2ff;
  --alarm: #ff1f1f;
  --radius: 0.6rem;
}

.game { display: flex; flex-direction: column; min-height: 100dvh }
.game, .editor { background: var(--night); color: #f2f8fd }

/* The hall gets the room that's left over, and the page scrolls sooner than give it less than this. */
.hall { position: relative; flex: 1; min-height: 150px }
.menu ~ .hall { min-height: 120px }
.hall canvas { position: absolute; width: 100%; height: 100% }

h1, h2 { margin: 0; font-style: italic; font-weight: 900; letter-spacing: -0.03em }

/* The menu */

.menu {
  display: grid;
  grid-template-columns: minmax(0, 1fr) auto;
  gap: 0.6rem 0.75rem;
  width: min(100%, 76rem);
  margin-inline: auto;
  padding: 0.9rem 1.25rem 0.25rem;
}
.menu hgroup { grid-column: 1 / -1; display: flex; flex-flow: row wrap; align-items: baseline; gap: 0 1.25rem }
.menu h1 { font-size: clamp(1.6rem, 3.2vw, 2.3rem); color: var(--water) }
.menu h1 span { color: var(--soap) }
.menu p { margin: 0; color: var(--mist) }
.menu .start { grid-area: 2 / 2; height: auto; padding: 0.6rem 2.75rem; font-size: 1.4rem; font-style: italic; font-weight: 900 }

.bays { display: grid; grid-template-columns: repeat(4, 1fr); gap: 0.5rem }
.bay {
  display: grid;
  grid-template-columns: 1fr auto;
  gap: 0;
  text-align: start;
  padding: 0.4rem 0.75rem;
  border: 2px solid var(--edge);
  border-radius: var(--radius);
  background: var(--slate);
}
.bay small { grid-column: 1 / -1; color: var(--mist) }
.bay:hover { border-color: var(--mist) }
.bay[aria-pressed="true"] { border-color: var(--water); background: #17405e }

.mine-bar, .mine { grid-column: 1 / -1 }
.mine-bar { display: flex; align-items: center; gap: 0.4rem }
.mine-bar button { border-color: var(--edge); background: var(--slate) }
.mine-bar h2 { margin-right: 0.6rem; font-size: 1.15rem; white-space: nowrap; color: var(--soap) }
.mine-bar h2 small { font: 400 0.8rem var(--font-sans); letter-spacing: 0; color: var(--mist) }

/* One row that scrolls, unless there's room for more. */
.mine { display: flex; gap: 0.5rem; overflow-x: auto; margin: -0.25rem; padding: 0.25rem; scroll-padding: 2rem; scrollbar-width: thin }
.mine .bay { flex: none; width: auto; min-width: 8.5rem; max-width: 100%; column-gap: 0.75rem }
.mine :is(strong, small) { overflow: hidden; text-overflow: ellipsis; white-space: nowrap }
.mine small { font-size: 0.75rem }
.mine em { font-style: normal; font-weight: 700; color: var(--brush) }

@media (width >= 65rem) and (height >= 45rem) {
  .mine { flex-wrap: wrap; max-height: 10rem; scroll-padding: 0.25rem }
}

/* The dashboard */

.dashboard { display: flex; align-items: center; gap: 2rem; padding: 0.6rem 1.25rem 0 }
.dashboard h1 { flex: 1; overflow: hidden; text-overflow: ellipsis; white-space: nowrap; font-size: 1.4rem; color: var(--water) }
.dashboard p { display: flex; align-items: baseline; gap: 0 0.5rem; margin: 0; white-space: nowrap }
.dashboard b { font-size: 1.7rem; font-weight: 800; font-variant-numeric: tabular-nums }
.dashboard small { color: var(--mist) }
.dashboard .tools { flex: 1; display: flex; justify-content: end }

/* The editor */

.editor {
  display: grid;
  grid-template: "header header" auto "advice panel" auto "board panel" minmax(0, 1fr) "add panel" auto / minmax(0, 1fr) 20rem;
  gap: 0.5rem 1rem;
  height: 100dvh;
  padding: 0.9rem 1.25rem;
}
.editor :is(input:not([type="range"]), select), .editor :is(header, .add, .which) button:not(.primary) { border-color: var(--edge); background-color: var(--slate) }
.editor header { grid-area: header; display: flex; align-items: center; gap: 0.5rem }
.editor h1 { margin-right: 0.75rem; font-size: 1.6rem; white-space: nowrap; color: var(--water) }
.editor header input { flex: 0 1 22rem; min-width: 0; margin-right: auto; font-weight: 700 }
.editor header input[aria-invalid="true"] { border-color: var(--alarm) }
.editor header .primary { padding-inline: 1.5rem; font-style: italic; font-weight: 900 }

.advice { grid-area: advice; display: flex; flex-wrap: wrap; place-content: center; column-gap: 1rem; min-height: 1lh; font-size: 0.95rem; text-align: center; color: var(--mist) }
.advice p { margin: 0; max-width: none }
.advice .problem { color: #ff9c9c }
.advice .best-trial { font-weight: 700; color: var(--brush) }

.board { grid-area: board; position: relative; border-radius: var(--radius); touch-action: none; user-select: none; -webkit-user-select: none }
.board > * { position: absolute; width: 100%; height: 100% }
.board :is(path, circle) { stroke-width: 2px; vector-effect: non-scaling-stroke }
.board .selected { fill: none; stroke: white; stroke-dasharray: 6 4 }
.board .handle { fill: var(--soap); stroke: white; cursor: grab }
.board .at-fault { fill: rgb(255 31 31 / 0.4); stroke: var(--alarm); stroke-width: 3px }

.add { grid-area: add; display: flex; justify-content: center; align-items: center; gap: 0.4rem }
.add small { margin-left: 0.3rem; white-space: nowrap; color: var(--mist) }
.add-nozzle svg { color: var(--soap) }
.add-brush svg { color: var(--brush) }

.piece-panel { grid-area: panel; display: grid; grid-template-columns: minmax(0, 1fr); grid-auto-rows: max-content; gap: 0.6rem; overflow-y: auto; padding: 0.75rem; border: 2px solid var(--edge); border-radius: var(--radius) }
.which { display: flex; gap: 0.4rem }
.which select { flex: 1; min-width: 0; font-weight: 700 }
.piece-panel .segmented { display: flex; width: auto; background: var(--slate) }
.piece-panel .segmented [aria-pressed="true"] { background: #17405e; box-shadow: inset 0 0 0 2px var(--water) }
.piece-panel .segmented button { flex: auto; padding-inline: 0.4rem }
.dial { display: grid; grid-template-columns: 3.3rem minmax(0, 1fr) 4.75rem 0.8rem; align-items: center; gap: 0.4rem }
.dial input { width: 100%; min-width: 0 }
.dial input[type="number"] { padding-inline: 0.4rem }
.dial small { color: var(--mist) }

/* A finger seldom lands on the same pixel twice. */
.tap-shield { position: fixed; z-index: 1; width: 5rem; height: 5rem; translate: -50% -50%; touch-action: none }

/* With room, the panel goes below. It's as high for any piece, so that the hall holds still. */
@media (width >= 65rem) and (height >= 42rem) {
  .editor { grid-template: "header" "advice" "board" minmax(0, 1fr) "add" "panel" / minmax(0, 1fr); padding-inline: max(1.25rem, 50vw - 40rem) }
  .piece-panel { grid-template-columns: repeat(5, minmax(0, 1fr)); column-gap: 1.25rem }
  .which, .piece-panel .segmented { grid-area: 1 / span 2 }
  .piece-panel .segmented { height: 0; min-height: 100% }
  .dial { grid-row: 2; grid-template-columns: auto minmax(0, 1fr) 4.75rem auto }
}

/* Dialogs */

dialog { border: 2px solid var(--edge); background: var(--slate) }
:is(.share, .refusal, .confirm) h2 { margin-bottom: 0.5rem; font-size: 1.3rem }
.share p, .confirm h2, .verdict small { overflow-wrap: anywhere }
.share input { width: 100%; border-color: var(--edge); background: var(--night); text-overflow: ellipsis }
.share [role="status"] { min-height: 1lh; margin: 0; color: #9dffc4 }

/* The strip */

.strip {
  display: flex;
  gap: 0.25rem 0.75rem;
  width: min(100%, 76rem, 145dvh);
  margin-inline: auto;
  padding: 0.25rem 1.25rem 0.6rem;
}
.strip > div { flex-basis: 0; min-width: 0 }
.strip h2 { font: 700 0.68rem/1.5 var(--font-sans); letter-spacing: 0.12em; text-align: center; text-transform: uppercase; color: var(--mist) }
.strip ul { display: flex; margin: 0; padding: 0; list-style: none }
.strip li { position: relative; flex: 1; min-width: 0; margin: 0; font-size: 0.66rem; line-height: 1.2; text-align: center; white-space: nowrap }
.strip li > svg { display: block; width: 100%; margin-bottom: 0.15rem }

/* A warning frames the panel's picture, and leaves its paint in view. */
.harm { position: absolute; inset: 0 0 auto; aspect-ratio: 60 / 70; border: 2px solid var(--alarm); border-radius: 0.25rem }
.harm svg { position: absolute; top: 0; left: 0; width: max(0.95rem, 36%); height: auto; fill: var(--alarm); color: white }
.gauge { position: absolute; inset: auto 1px 1px; height: max(0.4rem, 15%); background: black; outline: 1px solid white }
.gauge > div { height: 100%; background: var(--alarm) }

.stage-muddy { color: #d9ae82 }
.stage-soaped { color: var(--soap) }
.stage-scrubbed { color: #fff0b3 }
.stage-clean { color: var(--water) }

.panel-art :is(.paint, .lamp) { stroke: var(--night); stroke-width: 1.2 }
.panel-art .paint { transition: fill 0.15s }
.panel-art .glass { fill: #10243a; opacity: 0.75 }
.panel-art .trim { fill: none; stroke: #10243a; stroke-width: 2.5; opacity: 0.6 }
.panel-art .tire { fill: #1b232e; stroke: #566b80 }
.blob-muddy { fill: #4f331b }
.blob-soaped { fill: #ffc4e6; stroke: white; stroke-width: 0.7 }
.blob-scrubbed { fill: white; stroke: #dcc267; stroke-width: 0.6 }

@media (prefers-reduced-motion: no-preference) {
  .glint { transform-box: fill-box; transform-origin: center; animation: glint 0.5s ease-out }
}
@keyframes glint { from { transform: scale(3) rotate(-90deg) } }

/* The inspection */

.stars { color: #46627e; white-space: nowrap }
.stars b { color: var(--brush); font-weight: inherit }

/* The findings scroll, and the buttons have a row of their own below them. */
dialog.inspection { display: flex; flex-direction: column; gap: 0; width: min(46rem, 100vw - 1.5rem); max-width: none; padding: 0 }
.findings { overflow-y: auto; margin: 0; padding: 1.5rem 1.5rem 0 }
.inspection footer { margin: 0; padding: 0.5rem 1.5rem 1.5rem }
.verdict { display: grid; grid-template-columns: 1fr auto; align-items: baseline; gap: 0.1rem 1rem; outline: none }
.verdict > :nth-child(even) { justify-self: end }
.verdict :is(h2, strong, .stars) { font-size: clamp(1.3rem, 4vw, 2.1rem); line-height: 1.15 }
.verdict small { font-weight: 700; letter-spacing: 0.1em; text-transform: uppercase; color: var(--soap) }
.verdict p { margin: 0; color: var(--mist) }
.verdict p.unrecorded { grid-column: 1 / -1; justify-self: start; color: var(--brush) }

.photos { display: flex; flex-wrap: wrap; justify-content: center; gap: 0.7rem; margin-block: 1.25rem }
.photo {
  flex: 0 0 7.7rem;
  margin: 0;
  padding: 0.4rem;
  background: #fbf8f0;
  color: #4a4a55;
  box-shadow: 0 0.3rem 0.8rem rgb(0 0 0 / 0.45);
  rotate: -2deg;
}
.photo:nth-child(2n) { rotate: 2.5deg }
.photo:nth-child(3n) { rotate: -0.8deg }
.photo svg { display: block; width: 100%; background: linear-gradient(#33688a 78%, #1b3a55 0) }
.photo figcaption { margin: 0.3rem 0 0; font-size: 0.72rem; line-height: 1.3; text-align: center; color: inherit }
.photo b { display: block; color: #16161d }
.photo .ring { fill: none; stroke: #ff3b3b; stroke-width: 3; stroke-linecap: round }
.photo.portrait { margin: 1.5rem 1rem; rotate: -1.2deg }

@media (width >= 40rem) and (height >= 30rem) {
  .photos:not(:has(> :nth-child(4))) .photo { flex-grow: 1; max-width: 12rem }
}

/* The coach and the briefing */

.coach { margin: 0; padding: 0.2rem 1rem 0; max-width: none; font-size: 0.95rem; text-align: center; color: #d5e5f2 }
.coach b { color: var(--brush) }
.dashboard + .coach.done { color: #9dffc4; font-weight: 700 }

.briefing { display: grid; gap: 0.6rem; text-align: center }
.briefing p { margin: 0 }
.briefing :is(ol, .keys) { display: flex; flex-wrap: wrap; justify-content: center; gap: 0.4rem 1rem; margin: 0; padding: 0 }
.briefing li { margin: 0; list-style: decimal inside; font-size: 1.3rem; font-style: italic; font-weight: 900; color: var(--soap) }
.briefing li:nth-child(2) { color: var(--brush) }
.briefing li:nth-child(3) { color: var(--water) }
.briefing li::marker { color: inherit }
.briefing kbd { margin-inline: 1px; padding: 0.1rem 0.45rem; border-radius: 0.3rem; background: #e3edf5; color: var(--night); font-size: 0.85rem; font-weight: 700 }

.hall .briefing {
  position: absolute;
  inset: auto 0 2rem;
  width: fit-content;
  max-width: calc(100% - 1.5rem);
  margin-inline: auto;
  padding: 0.8rem 1.4rem;
  border: 2px solid var(--edge);
  border-radius: 1rem;
  background: rgb(10 22 38 / 0.88);
}

/* Touch screens */

.touch-pad, .thumbs { display: none }

@media (pointer: coarse) {
  .briefing p.keys, .advice .keys { display: none }
  .thumbs { display: block }
  .inspection .just-up { pointer-events: none }
  .hall .briefing { inset: 0.25rem 0 auto; padding: 0.5rem 1rem; gap: 0 }
  .touch-pad {
    position: absolute;
    inset: auto 0.6rem 0.6rem;
    display: grid;
    grid-template: ". . . . throttle" 4rem "left right . drift brake" 4rem;
    grid-template-columns: repeat(2, minmax(0, 4.5rem)) 1fr repeat(2, minmax(0, 4.5rem));
    gap: 0.4rem;
    touch-action: none;
    user-select: none;
    -webkit-user-select: none;
  }
}

.touch-pad button { display: grid; place-content: center; border: 2px solid var(--mist); border-radius: 1.2rem; background: rgb(10 22 38 / 0.55); font-size: 1.6rem; font-weight: 800 }
.touch-pad button.held { background: var(--water); color: var(--night) }
.pad-left { grid-area: left }
.pad-right { grid-area: right }
.pad-throttle { grid-area: throttle }
.pad-brake { grid-area: brake }
.touch-pad .pad-drift { grid-area: drift; border-color: var(--soap); font-size: 1.1rem; font-style: italic }

/* Small screens */

@media (width < 65rem) or (height < 40rem) {
  .strip li { min-height: 2lh; white-space: normal; word-spacing: 100vw }
  .strip .stage-clean { padding-bottom: 1lh }
}

@media (width < 48rem) {
  .mine-bar button svg { display: none }
  @media (height >= 30rem) { .bays { grid-template-columns: 1fr 1fr } }
}

@media (width < 40rem) {
  .menu { grid-template-columns: minmax(0, 1fr); padding-inline: 0.75rem }
  .menu .start { grid-area: auto; padding-block: 0.35rem }
  .menu:has(.mine) hgroup p { display: none }
  .mine-bar { flex-wrap: wrap; gap: 0.3rem }
  .mine-bar h2 { display: grid; margin-right: auto; font-size: 1rem; line-height: 1.1 }
  .mine-bar button { padding-inline: 0.5rem; font-size: 0.875rem }
  .editor h1 { display: none }
  .editor header { gap: 0.3rem }
  .editor header .primary { padding-inline: 0.8rem }
  .add button { gap: 0.15rem; padding-inline: 0.45rem; font-size: 0.875rem }
  .dashboard { gap: 1rem; padding-inline: 0.75rem 0.25rem }
  .dashboard:not(.trial) h1 { display: none }
  .dashboard.trial { gap: 0.6rem }
  .dashboard.trial :is(h1, b) { flex: initial; font-size: 1.3rem }
  .dashboard p { flex-direction: column; line-height: 1.1 }
  .coach { height: calc(2lh + 0.2rem) }
  .strip { padding-inline: 0.75rem }
}

@media (width < 22.5rem) {
  .dashboard.trial :is(h1, b) { font-size: 1.1rem }
}

/* The strip takes two rows. Wider pictures are taller too, so the screen's height limits its width. */
@media (width < 40rem) and (height >= 30rem) {
  .strip { container-type: inline-size; flex-wrap: wrap; justify-content: center; width: min(100%, 80dvh) }
  .strip > div { flex-basis: auto; max-width: max-content }
  .strip li { flex: none; width: calc((100cqw - 1rem) / 8) }
}

/* On a short phone, this saves some scrolling on the menu. */
@media (width < 40rem) and (height < 47rem) {
  .menu hgroup p, .game:has(.mine) .strip { display: none }
}

/* In a hall this small, the briefing has to leave room for the van and the throttle. */
@media (width < 40rem) and (height < 36rem) {
  .hall .briefing { inset: 0.25rem 0 auto; gap: 0.1rem; padding: 0.3rem 0.6rem; font-size: 0.8rem }
  .hall .briefing li { font-size: 0.9rem }
  .hall .briefing :is(ol, .keys) { gap: 0.2rem 0.6rem }
  @media (pointer: coarse) { .hall .briefing { right: 4.5rem } }
}

@media (width < 65rem) and (orientation: portrait) {
  .editor { grid-template: "header" "advice" "board" "add" "panel" minmax(0, 1fr) / minmax(0, 1fr); padding: 0.6rem }
  .advice { height: 2lh; line-height: 1.25 }
  .board { aspect-ratio: 57 / 26; margin-inline: -0.4rem }
}

@media (height < 30rem) and (orientation: landscape) {
  .editor { grid-template: "header panel" auto "advice panel" auto "board panel" minmax(0, 1fr) "add panel" auto / minmax(0, 1fr) min(17rem, 38%); gap: 0.15rem 0.5rem; padding: 0.3rem 0.5rem }
  .editor h1 { display: none }
  .advice { font-size: 0.8rem }
  .piece-panel { gap: 0.2rem; padding: 0.3rem 0.4rem }
}

@media (height < 30rem) {
  .mine-bar button { height: 2rem; min-height: 0; margin-bottom: 0.2rem; padding: 0 0.5rem; font-size: 0.875rem }
  .menu, .dashboard { padding-top: 0.2rem; row-gap: 0 }
  .menu hgroup p, .strip h2 { display: none }
  .menu hgroup { grid-column: 1; align-self: center }
  .menu h1 { font-size: 1.25rem }
  .bay { padding: 0.1rem 0.5rem; font-size: 0.875rem }
  .mine { margin-top: 0.1rem }
  .dashboard b { font-size: 1.2rem }
  .strip { padding-block: 0.1rem }
  .strip li { font-size: 0 }
}

@media (height < 30rem) and (width < 40rem) {
  .menu { grid-template-columns: minmax(0, 1fr) auto; row-gap: 0.2rem }
  .menu .start { grid-area: 1 / 2; padding: 0 1.5rem }
  .bays { grid-column: 1 / -1; gap: 0.3rem }
  .bays .bay { grid-template-columns: 1fr; padding-inline: 0.3rem; font-size: 0.8rem; line-height: 1.2 }
  .coach { font-size: 0.8rem }
}

@media (height < 30rem) and (width >= 40rem) {
  .menu { grid-template-columns: auto minmax(0, 1fr) auto; padding-inline: 0.75rem }
  .menu .start { grid-area: 2 / 3; padding: 0 1.5rem }
  .bays { grid-area: 2 / 1 / auto / 3 }
  .mine-bar { grid-area: 1 / 2 / auto / 4; justify-content: end }
  .hall .briefing { inset: auto 0 0.6rem }
  .findings { padding-top: 0.6rem }
  .verdict :is(h2, strong, .stars) { font-size: 1.5rem }
  .photos { margin-block: 0.7rem }
  .photo.portrait { max-width: 26rem; margin: 0.7rem auto }
  .inspection footer { padding-bottom: 0.6rem }
}
