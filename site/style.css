@import "stet/look";

@palette { color: #d9a24a }

:root {
  --font-heading: "Iowan Old Style", "Palatino Linotype", Palatino, Georgia, "Liberation Serif", serif;
  --hedge: #0f1a12;
  --cream: #f6ead2;
  --paper: #f1e7d2;
  --ink: #33281a;
  --faded-ink: #6d5d45;
  --rule: #d3c3a2;
  --gold: #e6b560;
}

body { margin: 0; background: var(--hedge) }

main {
  display: grid;
  grid-template: "stage panel" minmax(0, 1fr) "controls panel" auto / minmax(0, 1fr) clamp(20rem, 28vw, 30rem);
  height: 100dvh;
  min-height: 26rem;
  background: var(--hedge);
  color: var(--cream);
}

/* The stage */

h1 {
  grid-area: stage;
  z-index: 1;
  place-self: start;
  margin: 1.4rem 1.8rem;
  font: 600 clamp(1.6rem, 4.6vw, 4.5rem) / 1 var(--font-heading);
  pointer-events: none;
}

h1 em { display: block; font-size: 0.45em; font-weight: 400; letter-spacing: 0; color: var(--gold) }

#stage { grid-area: stage; width: 100%; height: 100%; touch-action: none; user-select: none; cursor: zoom-in }
#stage.over-burr { cursor: grab }
#stage.holding { cursor: grabbing }

/* The controls */

footer { grid-area: controls; display: grid; gap: 0.7rem; padding: 0.9rem 1.5rem 1rem; border-top: 1px solid #2b3a26 }

.controls, .moves, .options { display: flex; flex-wrap: wrap; gap: 0.4rem }
.controls { justify-content: space-between }
.options { gap: 0 }

.moves button { border-color: #4b5534; background: #222f1e; color: var(--cream) }
.moves button:enabled:hover { border-color: var(--gold) }
.moves kbd { min-width: 0; padding: 0; border: 0; background: none; box-shadow: none; color: var(--gold) }
.options button { color: #c3c0a4 }
.options button[aria-pressed="true"] { background: #343a20; color: var(--gold) }

@media (hover: none) {
  .moves kbd { display: none }
}

/* The field notes */

aside {
  grid-area: panel;
  display: grid;
  align-content: space-between;
  gap: 1rem;
  padding: 1.4rem 1.5rem;
  overflow-y: auto;
  background: var(--paper);
  color: var(--ink);
  color-scheme: light;
}

.magnifier {
  position: relative;
  justify-self: center;
  width: min(100%, max(40dvh, 12rem));
  padding: 8px;
  border-radius: 50%;
  background: conic-gradient(from 30deg, #f3d78d, #94682a, #d9b060, #6f4a1b, #c99c4c, #f3d78d);
  box-shadow: 0 8px 18px rgb(60 40 10 / 0.35);
}

.magnifier::after {
  content: "";
  position: absolute;
  inset: 8px;
  border-radius: 50%;
  background: radial-gradient(ellipse 40% 24% at 70% 14%, rgb(255 255 255 / 0.14), transparent);
  box-shadow: inset 0 0 0 1px #3b280d, inset 0 0 24px rgb(0 0 0 / 0.6);
}

#lens { display: block; width: 100%; aspect-ratio: 1; border-radius: 50% }

.tally { display: grid; grid-template-columns: repeat(3, 1fr); gap: 0; margin: 0; text-align: center }
.tally div { display: flex; flex-direction: column-reverse; justify-content: flex-end; padding: 0 0.6rem }
.tally div + div { border-left: 1px solid var(--rule) }
.tally dt { font-size: 0.8rem; line-height: 1.25; color: var(--faded-ink) }
.tally dd { margin: 0; font: 600 2.1rem / 1.1 var(--font-heading); font-variant-numeric: lining-nums tabular-nums }
#catches { color: #c22a52 }

.bead { display: inline-block; width: 0.6em; height: 0.6em; margin-right: 0.35em; border-radius: 50%; background: #ff4f79 }

@media (max-width: 860px) and (orientation: portrait) {
  main { grid-template: "stage" min(112vw, 56dvh) "controls" auto "panel" 1fr / minmax(0, 1fr); height: auto; min-height: 100dvh }
  aside { grid-template-columns: 1fr 1fr }
}
