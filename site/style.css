@import "stet/look";

@palette { color: #ffcf1f }

:root {
  --navy: #0b1f33;
  --gold: #ffcf1f;
  --red: #da1a35;
  --mist: #b4c8da;
  --font-heading: "Arial Narrow", "Liberation Sans Narrow", "Roboto Condensed", sans-serif;
}

/* The graphics are sized in ems, so that they grow with the picture as a broadcast's do. */
main {
  position: fixed;
  inset: 0;
  overflow: hidden;
  background: var(--navy);
  color: white;
  font-size: clamp(0.7rem, min(1.3vw, 2.1vh), 1.6rem);
  line-height: 1.25;
  outline: none;
  user-select: none;
}

main :is(p, h1, h2, ol, ul, dl, dd, figure) { margin: 0; }
main :is(ol, ul) { padding: 0; list-style: none; }

.picture {
  position: absolute;
  width: 100%;
  height: 100%;
  touch-action: none;
}

:is(.phase-countdown, .phase-racing) .picture { cursor: crosshair; }

.panel {
  border-radius: 0.4em;
  background: rgb(11 31 51 / 0.93);
  overflow: hidden;
}

.eyebrow {
  color: var(--gold);
  font: bold 0.95em var(--font-heading);
  letter-spacing: 0.09em;
  text-transform: uppercase;
}

button.go {
  height: auto;
  padding: 0.55em 1.1em;
  border: 0;
  background: var(--gold);
  color: var(--navy);
  font: italic bold 1.25em var(--font-heading);
  text-transform: uppercase;
}

button.go:hover { background: #ffe070; }

.controls {
  position: absolute;
  right: 1em;
  bottom: 1em;
  display: flex;
  gap: 0.4em;
}

.controls button { border: 0; background: var(--navy); color: white; }

/* The title card */

.title-card {
  position: absolute;
  top: 50%;
  right: 4vw;
  display: grid;
  gap: 1em;
  width: 27em;
  padding: 1.8em 2em;
  border-top: 0.4em solid var(--red);
  translate: 0 -50%;
}

.title-card h1 { font: italic bold 3.3em / 0.92 var(--font-heading); text-transform: uppercase; }
.title-card em { display: block; color: var(--gold); font-size: 1.38em; }
.title-card ul { display: grid; gap: 0.4em; color: var(--mist); }
.title-card strong { color: white; }
.title-card small { color: var(--mist); font-size: 0.9em; text-align: center; }

/* Announcements */

.banner {
  position: absolute;
  top: 30%;
  left: 50%;
  padding: 0.05em 0.5em;
  border-bottom: 0.08em solid var(--gold);
  background: var(--navy);
  font: italic bold 4em var(--font-heading);
  text-transform: uppercase;
  white-space: nowrap;
  translate: -50% 0;
  pointer-events: none;
}

@media (prefers-reduced-motion: no-preference) {
  .banner { animation: arrive 200ms ease-out; }
}

@keyframes arrive {
  from { scale: 1.4; }
}

dialog { border-top: 0.4em solid var(--red); background: var(--navy); color: white; font-size: 1rem; }
dialog[open] { display: grid; gap: 0.9em; }
dialog h2 { font: italic bold 1.9em var(--font-heading); text-transform: uppercase; }
