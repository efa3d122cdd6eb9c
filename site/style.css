@import "stet/look";

@palette { color: #d9a24a }

:root {
  --font-heading: "Iowan Old Style", "Palatino Linotype", Palatino, Georgia, "Liberation Serif", serif;
  --hedge: #0f1a12;
  --cream: #f6ead2;
  --paper: #f1e7d2;
  --ink: #33281a;
  --faded-ink: #6d5d45;
  --rule: #d3c3a2;
  --gold: #e6b560;
}

body { margin: 0; background: var(--hedge) }

main {
  display: grid;
  grid-template: "stage panel" minmax(0, 1fr) "controls panel" auto / minmax(0, 1fr) clamp(20rem, 28vw, 30rem);
  height: 100dvh;
  min-height: 20rem;
  background: var(--hedge);
  color: var(--cream);
}

/* The stage */

h1 {
  grid-area: stage;
  z-index: 1;
  place-self: start;
  margin: 1.4rem 1.8rem;
  font: 600 clamp(1.6rem, 4.6vw, 4.5rem) / 1 var(--font-heading);
  pointer-events: none;
}

h1 em { display: block; font-size: 0.45em; font-weight: 400; letter-spacing: 0; color: var(--gold) }

#stage { grid-area: stage; width: 100%; height: 100%; touch-action: none; user-select: none; cursor: zoom-in }
#stage.over-burr { cursor: grab }
#stage.holding { cursor: grabbing }

/* The controls */

footer { grid-area: controls; display: grid; gap: 0.6rem; padding: 0.5rem 1.5rem 0.9rem; border-top: 1px solid #2b3a26 }

.hint { display: flex; justify-content: space-between; align-items: center; gap: 1rem; min-height: 3rem }
.hint p { margin: 0; font-size: 0.95rem; line-height: 1.3; color: #d8d2b8 }
.hint strong { margin-right: 0.2em; font: italic 600 1.3rem / 1 var(--font-heading); color: var(--gold) }

.pips { display: flex; gap: 0.35rem }
.pips span { width: 0.65rem; height: 0.65rem; border: 1px solid var(--gold); border-radius: 50%; transition: background 0.4s }
.pips .done { background: var(--gold) }

.controls, .moves, .options { display: flex; flex-wrap: wrap; gap: 0.4rem }
.controls { justify-content: space-between }

.moves button, .onward button:not(.primary) { border-color: #4b5534; background: #222f1e; color: var(--cream) }
.moves button:enabled:hover { border-color: var(--gold) }
.controls kbd { min-width: 0; padding: 0; border: 0; background: none; box-shadow: none; color: var(--gold) }
.options button { color: #c3c0a4 }
.options button[aria-pressed="true"] { background: #343a20; color: var(--gold) }
.options .walk-home { border: 1px solid var(--gold); background: none; color: var(--gold) }

@media (hover: none) {
  .controls kbd { display: none }
}

/* The walk home */

dialog { border: 1px solid #4b5534; background: #172416; color: var(--cream) }
dialog h2, .outcome h2, .hedges strong, .way strong { font: italic 600 1.3rem / 1.1 var(--font-heading); color: var(--gold) }
dialog h2 { font-size: 1.7rem }

.hedges { display: grid; gap: 0.5rem }
.hedges button { display: grid; justify-content: stretch; gap: 0.2rem; height: auto; padding: 0.7rem 0.9rem; border-color: #4b5534; background: #222f1e; color: var(--cream); font-weight: 400; text-align: left; white-space: normal }
.hedges button:hover { border-color: var(--gold) }
.best { display: flex; align-items: center; gap: 0.4rem; font-size: 0.85rem; color: #c3c0a4 }

.journey { display: flex; flex-wrap: wrap; align-items: center; gap: 0.5rem 1.5rem; min-height: 3rem }
.journey dl { display: flex; flex: auto; justify-content: space-between; gap: 1.2rem; margin: 0 }
.journey dl div { display: flex; flex-direction: column-reverse; gap: 0 }
.journey dt { font-size: 0.75rem; line-height: 1.2; color: #c3c0a4 }
.journey dd { margin: 0; font: 600 1.45rem / 1.1 var(--font-heading); font-variant-numeric: lining-nums tabular-nums; white-space: nowrap }
.journey dl div:last-child { min-width: 3.3rem }
.journey small { font: 0.8rem / 1 var(--font-sans); color: #c3c0a4 }
.journey .exceeded dd { color: #ff9078 }

.way { display: flex; flex: 99 1 13rem; flex-wrap: wrap; align-items: baseline; gap: 0 0.5rem }
.path { display: flex; flex: 1 1 100%; align-items: end; gap: 0.4rem; color: var(--gold) }
.path svg { width: 1.25rem; height: 1.25rem }
.ahead { flex: 1; height: 2px; background: repeating-linear-gradient(to right, #77805a 0 4px, transparent 0 9px) }
.walked { position: relative; height: 100%; background: var(--gold) }
.walked svg { position: absolute; right: -0.625rem; bottom: 1px; max-width: none; color: var(--cream) }

.outcome {
  grid-area: stage;
  z-index: 1;
  place-self: end center;
  display: grid;
  gap: 0.5rem;
  margin: 0.8rem;
  padding: 0.8rem 1.2rem;
  border: 1px solid var(--gold);
  border-radius: 0.6rem;
  outline: 0;
  background: rgb(15 26 18 / 0.94);
}

.outcome header { display: flex; align-items: center; gap: 0.5rem }
.outcome h2 { margin: 0 }
.outcome ul { margin: 0; padding: 0; list-style: none; font-size: 0.9rem; line-height: 1.45; color: #d8d2b8 }
.outcome li { margin: 0 }
.outcome li svg { width: 0.9em; height: 0.9em; margin-right: 0.5em; vertical-align: -0.1em; color: var(--gold) }
.new-best { padding: 0.1rem 0.5rem; border-radius: 1rem; background: var(--gold); color: var(--hedge); font-size: 0.8rem; white-space: nowrap }
.onward { display: flex; gap: 0.4rem }
.onward button { flex: auto }

.stars, .stars span { display: inline-flex; color: var(--gold) }
.stars svg { width: 1.2em; height: 1.2em }
.earned svg { fill: currentColor }

/* The field notes */

aside {
  grid-area: panel;
  display: grid;
  align-content: space-between;
  gap: 1rem;
  padding: 1.4rem 1.5rem;
  overflow-y: auto;
  background: var(--paper);
  color: var(--ink);
  color-scheme: light;
}

.magnifier {
  position: relative;
  justify-self: center;
  width: min(100%, max(40dvh, 12rem));
  padding: 8px;
  border-radius: 50%;
  background: conic-gradient(from 30deg, #f3d78d, #94682a, #d9b060, #6f4a1b, #c99c4c, #f3d78d);
  box-shadow: 0 8px 18px rgb(60 40 10 / 0.35);
}

.magnifier::after {
  content: "";
  position: absolute;
  inset: 8px;
  border-radius: 50%;
  background: radial-gradient(ellipse 40% 24% at 70% 14%, rgb(255 255 255 / 0.14), transparent);
  box-shadow: inset 0 0 0 1px #3b280d, inset 0 0 24px rgb(0 0 0 / 0.6);
}

#lens { display: block; width: 100%; aspect-ratio: 1; border-radius: 50% }

.tally { display: grid; grid-template-columns: repeat(3, 1fr); gap: 0; margin: 0; text-align: center }
.tally div { display: flex; flex-direction: column-reverse; justify-content: flex-end; padding: 0 0.3rem }
.tally div + div { border-left: 1px solid var(--rule) }
.tally dt { font-size: 0.8rem; line-height: 1.25; color: var(--faded-ink) }
.tally dd { margin: 0; font: 600 2.1rem / 1.1 var(--font-heading); font-variant-numeric: lining-nums tabular-nums }
#catches { color: #c22a52 }

.bead { display: inline-block; width: 0.6em; height: 0.6em; margin-right: 0.35em; border-radius: 50%; background: #ff4f79 }

.strain { margin: 0 }
.strain figcaption { display: flex; justify-content: space-between; align-items: baseline; gap: 0.5rem; margin: 0 0 0.3rem }
.strain strong, .removals dt { font: italic 600 1.05rem / 1.3 var(--font-heading); color: var(--ink) }
.strain small { color: var(--faded-ink) }
.strain svg { display: block; width: 100%; overflow: visible }
.strain text { font-size: 10.5px; fill: var(--faded-ink) }
.strain .grid { stroke: var(--rule) }
.strain .load { fill: rgb(63 116 163 / 0.25); stroke: #35648f; stroke-width: 1.3; stroke-linejoin: round }
.strain .release { stroke: #c22a52; stroke-width: 1.4 }
.tick { display: inline-block; width: 2px; height: 0.8em; margin-right: 0.4em; background: #c22a52 }

.removals { display: grid; grid-template-columns: 1fr 1fr; gap: 0.6rem; margin: 0 }
.removals div { display: block; min-height: 7.2rem; padding: 0.6rem 0.75rem; border: 1px solid var(--rule); border-radius: 0.5rem; background: #f9f2e2 }
.removals dd { margin: 0; font-size: 0.8rem; line-height: 1.4; color: var(--faded-ink) }
.removals .peak { font: 600 1.7rem / 1.3 var(--font-heading); font-variant-numeric: lining-nums; color: #35648f }

/* In a very tall window, a stage beside the notes would show more than there is of the hedge. */
@media (max-width: 860px) and (orientation: portrait), (max-aspect-ratio: 5 / 7) {
  main { grid-template: "stage" min(112vw, 50dvh) "controls" auto "panel" 1fr / minmax(0, 1fr); height: auto; min-height: 100dvh }
  h1 { margin: 0.6rem 0.8rem }
  footer { padding: 0.5rem 0.8rem 0.8rem }
  .hint, .journey { min-height: 3.6rem }
  .outcome { gap: 0.25rem; margin: 0.3rem; padding: 0.45rem 0.8rem }
  .outcome ul { font-size: 0.85rem; line-height: 1.3 }
  .pips { flex-direction: column; gap: 0.15rem }
  .pips span { width: 0.5rem; height: 0.5rem }
  .moves, .options, .controls button { flex: auto }
  .controls button { padding-inline: 0.5rem }
  aside { grid-template-columns: 1fr 1fr; align-items: center; align-content: start; padding: 1rem }
  .magnifier { width: min(100%, max(29dvh, 12rem)) }
  .tally { grid-template-columns: 1fr; text-align: left }
  .tally div { flex-direction: row-reverse; align-items: center; gap: 0.5rem; padding: 0.45rem 0 }
  .tally div + div { border-top: 1px solid var(--rule); border-left: 0 }
  .tally dd { flex: none; min-width: 1.2em; text-align: right }
  .strain, .removals { grid-column: 1 / -1 }
}

/* On a phone, the moves and the options get one row each, or they would push the lens out of sight. */
@media (max-width: 480px) {
  .options svg, .controls kbd { display: none }
  .controls button { padding-inline: 0.25rem; font-size: 0.875rem }
  .journey dl { gap: 0.4rem }
}

/* On a phone that's on its side, the buttons need the whole width to stay in one row. */
@media (max-height: 480px) and (orientation: landscape) {
  main { grid-template: "stage panel" minmax(0, 1fr) "result panel" auto "controls controls" auto / minmax(0, 1fr) 14rem }
  h1 { margin: 0.6rem 0.8rem }
  footer { gap: 0.5rem; padding: 0.35rem 0.6rem 0.5rem }
  .hint, .journey { min-height: 2.6rem }
  .hint p { font-size: 0.85rem }
  .hint strong, .way strong, .outcome h2 { font-size: 1.1rem }
  .journey, .journey dl { column-gap: 0.8rem }
  .way { flex-basis: 12rem }
  .controls button, .onward button { padding-inline: 0.4rem; font-size: 0.8rem }
  .controls kbd, .options svg { display: none }
  /* There's no room for it on the stage, where it would hide the burrs that are left. */
  .outcome { grid-area: result; grid-template-columns: auto auto; align-items: center; gap: 0.15rem 0.8rem; margin: 0.3rem; padding: 0.4rem 0.6rem }
  .outcome header, .outcome small { grid-column: 1 / -1 }
  .outcome ul { font-size: 0.8rem; line-height: 1.3 }
  dialog { width: 49rem; max-width: 98vw }
  .hedges { grid-template-columns: repeat(3, 1fr) }
  .hedges button { font-size: 0.8rem }
  aside { gap: 0.5rem; padding: 0.6rem 0.7rem }
  .tally dt { font-size: 0.7rem }
  .tally dd { font-size: 1.5rem }
  .strain figcaption { flex-wrap: wrap }
  .removals { grid-template-columns: 1fr }
}
