@import "stet/look";

@palette { color: #ffcf1f }

:root {
  --navy: #0b1f33;
  --gold: #ffcf1f;
  --red: #da1a35;
  --water: #7fe3ff;
  --record: #00f0ff;
  --mist: #b4c8da;
  --font-heading: "Arial Narrow", "Liberation Sans Narrow", "Roboto Condensed", sans-serif;
}

/* The graphics are sized in ems, so that they grow with the picture as a broadcast's do. */
main {
  position: fixed;
  inset: 0;
  overflow: hidden;
  background: var(--navy);
  color: white;
  font-size: clamp(0.7rem, min(1.3vw, 2.1vh), 1.6rem);
  line-height: 1.25;
  outline: none;
  user-select: none;
}

main :is(p, h1, h2, ol, ul, dl, dd, figure) { margin: 0; }
main :is(ol, ul) { padding: 0; list-style: none; }

.picture {
  position: absolute;
  width: 100%;
  height: 100%;
  touch-action: none;
}

.picture.pinchable { touch-action: pinch-zoom; }

:is(.phase-countdown, .phase-racing) .picture { cursor: crosshair; }
:is(.phase-countdown, .phase-racing) .controls { touch-action: none; }

.panel {
  border-radius: 0.4em;
  background: rgb(11 31 51 / 0.93);
  overflow: hidden;
}

.eyebrow {
  color: var(--gold);
  font: bold 0.95em var(--font-heading);
  letter-spacing: 0.09em;
  text-transform: uppercase;
}

main button { border: 0; background: #24405c; color: white; }
main button:hover { background: #35587c; }

button.go {
  height: auto;
  padding: 0.55em 1.1em;
  background: var(--gold);
  color: var(--navy);
  font: italic bold 1.25em var(--font-heading);
  text-transform: uppercase;
}

button.go:hover { background: #ffe070; }

/* These are behind the goat, so that reaching for one isn't a snatch. */
.controls {
  position: absolute;
  left: 1em;
  bottom: 1em;
  display: flex;
  gap: 0.4em;
}

/* The title card */

.title-card {
  position: absolute;
  top: 50%;
  right: 4vw;
  display: grid;
  gap: 1em;
  width: 29em;
  max-width: calc(100% - 1.5em);
  max-height: calc(100% - 1.5em);
  padding: 1.6em 1.5em;
  border-top: 0.4em solid var(--red);
  translate: 0 -50%;
  overflow-y: auto;
}

.title-card h1 { font: italic bold 3.3em / 0.92 var(--font-heading); text-transform: uppercase; }
.title-card em { display: block; color: var(--gold); font-size: 1.38em; }
.title-card ul { display: grid; gap: 0.4em; color: var(--mist); }
.title-card strong { color: white; }
.title-card small { color: var(--mist); font-size: 0.9em; text-align: center; }

.offers { display: grid; grid-template-columns: 4fr 5fr; gap: 0.6em; }
.offers section { display: grid; gap: 0.55em; align-content: start; padding: 0.7em 0.5em; border-radius: 0.3em; background: #ffffff12; text-align: center; }
.offers h2 { font: bold 1.15em var(--font-heading); text-transform: uppercase; }
.offers :is(p, span) { font: 1em var(--font-heading); }
.offers p { color: var(--mist); }
.offers section > div { display: flex; flex-wrap: wrap; gap: 0.4em; }
.offers button { flex: auto; height: auto; padding: 0.55em 0.6em; font-family: var(--font-heading); font-size: 1.1em; }
.titles { color: var(--gold); }

/* Announcements */

.banner {
  position: absolute;
  top: 30%;
  left: 50%;
  padding: 0.05em 0.5em;
  border-bottom: 0.08em solid var(--gold);
  background: var(--navy);
  font: italic bold 4em var(--font-heading);
  text-transform: uppercase;
  white-space: nowrap;
  translate: -50% 0;
  pointer-events: none;
}

@media (prefers-reduced-motion: no-preference) {
  .banner { animation: arrive 200ms ease-out; }
}

@keyframes arrive {
  from { scale: 1.4; }
}

dialog { border-top: 0.4em solid var(--red); background: var(--navy); color: white; font-size: 1rem; }
dialog[open] { display: grid; gap: 0.9em; }
dialog h2 { font: italic bold 1.9em var(--font-heading); text-transform: uppercase; }

/* "Start over" is always to the right of the button that confirms it, which keeps to the left third
   of a question that's in the middle of the window. So a repeated tap can't land on both. */
dialog.confirm { padding: min(1.5rem, 5vw); }
.confirm > * { margin: 0; }
.confirm-buttons { display: grid; grid-template-columns: minmax(0, 1fr) minmax(0, 2fr); }
.confirm-buttons button { height: auto; min-height: 2.5em; padding: 0.3em; white-space: normal; }
.confirm-buttons .danger { order: -1; background: var(--red); }

/* The graphics over the race. The pointer passes through them to the picture. */

.graphics {
  position: absolute;
  inset: 1em 1em auto;
  display: grid;
  grid-template-columns: 1fr auto 1fr;
  gap: 0.6em;
  align-items: start;
  font-family: var(--font-heading);
  font-variant-numeric: tabular-nums;
  font-weight: bold;
  white-space: nowrap;
  pointer-events: none;
}

/* After a pause, the mark may be under one of these. */
.resuming :is(.graphics, .caption) { opacity: 0.6; }

.order { width: 15.5em; }
.order header { display: flex; gap: 0.6em; align-items: center; text-transform: uppercase; }
.order h2 { font: inherit; letter-spacing: 0.03em; }
.order li { display: flex; gap: 0.3em; align-items: center; padding: 0.22em 0.4em; }
.order .player { background: white; color: var(--navy); }
.name { overflow: hidden; text-overflow: ellipsis; }
.gap { margin-left: auto; font-weight: normal; }
.tail { flex: none; min-width: 1.7em; border-radius: 0.15em; color: var(--gold); text-align: right; }
.player .tail { color: inherit; }
.order .slipping { background: var(--red); color: white; }

.bug { padding: 0.35em 0.6em; background: var(--red); letter-spacing: 0.06em; }
.phase-replay .bug { background: var(--gold); color: var(--navy); }

.cloth { display: inline-block; flex: none; width: 1.3em; border-radius: 0.15em; font-weight: bold; text-align: center; }

.clock { width: 11em; padding: 0.3em 0.8em 0.6em; text-align: center; }
.clock [role="timer"] { font-size: 2.2em; font-style: italic; line-height: 1.1; }
.to-go { color: var(--mist); }
.time-left { margin-top: 0.3em; border-radius: 0.2em; background: var(--red); font-size: 1.25em; }

/* The gap keeps its room once it has gone, since the replay is framed by what's left. */
.timing { display: grid; grid-template-columns: minmax(0, 1fr); gap: 0.2em; }
.with-gap { grid-template-rows: auto 3.1em; }
.to-best { align-content: center; border-radius: 0.35em; background: var(--navy); font-size: 1.1em; line-height: 1.1; text-align: center; }
.to-best strong { display: block; color: var(--record); font-size: 1.2em; }
.to-best.up { background: var(--record); color: var(--navy); }
.to-best.up strong { color: inherit; }

.to-patch { margin: 0.3em -0.4em 0; border-radius: 0.2em; background: var(--water); color: var(--navy); font-size: 1.25em; }

.course-map { position: relative; display: grid; gap: 0.1em; margin-top: 0.3em; border-right: 0.2em dotted white; background: #ffffff14; }
.course-map span { min-width: 0.2em; height: 0.2em; }
.patch { position: absolute; inset-block: -0.2em; border-block: 0.2em solid var(--water); background: #7fe3ff90; }

.close-up { position: relative; justify-self: end; width: 21em; border: 0.2em solid white; }
.close-up canvas { display: block; width: 100%; height: 8.7em; }
.close-up dl { display: grid; grid-template-columns: 1fr 1.25fr 1.2fr; padding: 0.2em 0.7em 0.14em; }
.close-up dt { color: var(--mist); font-size: 0.85em; font-weight: normal; }
.close-up dd { font-size: 1.3em; }
.solo-best { background: #24405c; color: var(--mist); font-size: 0.85em; font-weight: normal; text-align: center; }
.flying dd { color: var(--gold); }

.inches { position: absolute; top: 0; left: 0; padding: 0 0.6em; border-bottom-right-radius: 0.4em; background: var(--navy); }
.inches strong { font-size: 2em; font-style: italic; line-height: 1.15; }

.sliding { border-color: #ff4b3e; box-shadow: 0 0 2em #ff4b3e; }
.sliding .inches { background: var(--red); }
.sliding .rope-state { color: #ff8078; }

.caption {
  position: absolute;
  bottom: 1.4em;
  left: 50%;
  width: max-content;
  max-width: calc(100% - 20rem);
  padding: 0.55em 1em;
  border-left: 0.35em solid var(--gold);
  font: bold 1.35em var(--font-heading);
  translate: -50% 0;
  pointer-events: none;
}

/* The analyst's desk */

.desk {
  position: absolute;
  inset: auto 1em 1em;
  display: grid;
  grid-template-columns: minmax(0, 1fr) auto;
  gap: 0.5em 1.2em;
  align-items: center;
  padding: 0.7em 1em;
  border-left: 0.45em solid var(--gold);
}

.analysis { font: bold 1.3em var(--font-heading); }
.transport { display: flex; grid-row: 2; gap: 0.7em; align-items: center; }
.transport input { flex: 1 0 5em; min-width: 0; accent-color: var(--gold); }
.transport .icon { flex: none; }
.next { display: flex; grid-area: 1 / 2 / 3; gap: 0.5em; align-items: center; }

/* The replay measures the desk, and in a page test it does so without text-transform. */
.next .go { min-width: 7.5em; }

.highlights { display: flex; gap: 0.3em; padding: 0.25em; overflow-x: auto; scrollbar-width: thin; }
.highlights button { flex: none; padding: 0 0.6em; font: bold 0.95em var(--font-heading); }

/* These numbers match the ones that are chalked along the trail. */
.highlights { counter-reset: highlight; }
.highlights button::before { content: counter(highlight); counter-increment: highlight; opacity: 0.7; }
.highlights [aria-pressed="true"] { background: white; color: var(--navy); }

/* The result */

dialog.result { width: 36rem; }
.result :is(th, td) { padding: 0.55em 0.4em; border-color: #ffffff24; background: var(--navy); }
.result > p { color: var(--mist); }
.result footer { display: flex; flex-wrap: wrap; gap: 0.6em; align-items: center; justify-content: end; margin: 0; }
.finalists { display: grid; grid-template-columns: auto 1fr; gap: 0 0.5em; align-items: center; }
.finalists > :last-child { grid-column: 2; color: var(--mist); font-size: 0.9em; }
.result strong { white-space: normal; }
.contender { display: flex; gap: 0.4em; align-items: center; }
.points tr:has(.player) td { color: var(--gold); }
.points td:nth-child(6) { font-weight: bold; }
.result .champions { display: flex; gap: 0.6em; align-items: center; padding: 0.45em 0.8em; border-radius: 0.25em; background: var(--gold); color: var(--navy); font: italic bold 1.3em / 1.1 var(--font-heading); }
.champions svg { flex: none; width: 1.7em; height: 1.7em; }
.result .uncounted { color: white; font-weight: bold; }
.best { display: inline-block; color: var(--gold); }

/* In a championship, the table is beside the placings, or under them in a tall window. */

dialog.with-points { width: 58rem; max-width: calc(100% - 0.8rem); max-height: calc(100% - 0.8rem); }
.with-points :is(th, td) { font-family: var(--font-heading); font-size: 1.1em; }
.with-points > * { min-width: 0; margin: 0; }
.with-points .placings { padding: 0; }
.with-points th { white-space: normal; }

@media (orientation: landscape) {
  dialog.with-points { grid-template-columns: minmax(0, 4fr) minmax(0, 5fr); column-gap: 1.5em; }
  .with-points > :is(.placings, hgroup) { grid-column: 1; }
  .with-points > :is(.vet, .uncounted, footer) { grid-column: 1 / 3; }
}

/* A phone on its side */

@media (height < 30rem) {
  .graphics { inset: 0.5em 0.5em auto; }
  .close-up canvas { height: 6.7em; }
  .caption { bottom: 0.6em; font-size: 1.2em; }
  .desk { inset: auto 0.5em 0.5em; row-gap: 0; padding-block: 0.3em; }
  dialog.result { gap: 0.4em; max-height: calc(100% - 0.8rem); padding: 0.5em 1.2em; font-size: 0.8rem; }
  .result > * { margin-block: 0; }
  .result :is(th, td) { height: auto; padding-block: 0.15em; }
  .title-card { right: 1em; gap: 0.5em; padding: 0.7em 1.2em; }
  .title-card h1 { font-size: 2em; }
  .title-card em { display: inline; font-size: 1em; }
}

/* A narrow window has two rows of graphics, and a taller desk. */

@media (orientation: portrait) {
  .title-card { top: 1em; right: 50%; gap: 0.8em; padding: 1em; font-size: min(1.2em, 3.6vw); translate: 50% 0; }
  .graphics { grid-template-columns: minmax(0, 15.5em) minmax(0, 21em); justify-content: space-between; }
  .order, .clock, .close-up { width: 100%; }
  .close-up { grid-area: 1 / 2 / 3; }
  .close-up dd { font-size: 1.1em; }
  .caption { bottom: 4.2rem; max-width: calc(100% - 1.5em); }
  .desk { grid-template-columns: minmax(0, 1fr); }
  dialog.result { padding: 1.2em; font-size: 0.85rem; }
  .analysis { min-height: 2.4em; }
  .transport { flex-wrap: wrap; row-gap: 0.1em; }
  .highlights { width: 100%; }
  .next { grid-area: auto; justify-content: space-between; }
}

/* The narrowest phones take room from the close-up, so that the running order has its inches. */

@media (width < 23rem) {
  .graphics { inset: 1em 0.4em auto; grid-template-columns: minmax(0, 1.14fr) minmax(0, 1fr); column-gap: 0.3em; }
  .close-up dl { grid-template-columns: 0.95fr 1.3fr 1.1fr; padding-inline: 0.2em; }
  .close-up dd { font-size: 1em; }
}

/* Two tables fit a phone only without the jockeys' names. */

@media (height < 30rem) or (width < 50rem) {
  dialog.with-points { gap: 0.5em 1em; padding: 0.6em 0.7em; font-size: 0.8rem; }
  .with-points h2 { font-size: 1.6em; }
  .with-points :is(th, td) { height: auto; padding: 0.25em 0.2em; font-size: 1em; }
  .with-points .finalists > :last-child { display: none; }
  .with-points .champions { font-size: 1.15em; }
  .with-points footer button { padding-inline: 0.7em; font-family: var(--font-heading); }
}
