@import "stet/look";

@palette { color: #8a4b78; gray: warm }

:root {
  --radius: 0.75rem;
  --font-heading: ui-rounded, "SF Pro Rounded", "Nunito", "Varela Round", var(--font-sans);
  --paper: light-dark(#fbf4e8, #211b1e);
  --tile: light-dark(#f4e9d6, #2e2629);
}

html, body { background: var(--paper) }

/* Each die has a color for shapes, and a deeper one that can be read as text. */
.coral { --putty: #f4685c; --putty-text: light-dark(#b8322f, #ff998b) }
.honey { --putty: #f2b23a; --putty-text: light-dark(#8f5a00, #ffcf66) }
.sky { --putty: #4aa2ee; --putty-text: light-dark(#1b62b0, #8cc8ff) }

main {
  display: grid;
  grid-template-columns: minmax(0, 1fr) minmax(0, 1fr);
  gap: 0.5rem 2.5rem;
  max-width: 80rem;
  margin: 0 auto;
  padding: 1.25rem 2rem 2rem;
}

main > header { grid-column: 1 / -1; display: flex; flex-wrap: wrap; align-items: baseline; gap: 0 1.25rem; margin-bottom: 0.5rem }
main > header > * { margin: 0 }
h1 { font-size: 2rem; font-weight: 800; letter-spacing: -0.02em }
main > header p { color: var(--muted-foreground) }

.tools { position: relative; z-index: 1 }
.tools p { min-height: 2lh; margin: 0.5rem 0 0 }

/* The circle is laid out on a grid of 660 by 620, which --unit scales to fit. Coral and its scores
   are raised by --lift, to make room for the verdict. */
.molding { container-type: inline-size }
.circle { --unit: calc(100cqw / 660); --lift: 0.75rem; position: relative; margin-top: var(--lift); aspect-ratio: 660 / 620 }
.seat.coral, .circle .score:not(.after-honey) { margin-top: calc(-1 * var(--lift)) }

/* A seat isn't centered by translate, which would keep its odds under the next seat's die. */
.seat {
  position: absolute;
  left: calc((var(--x) - 145) * var(--unit));
  top: calc((var(--y) - 145) * var(--unit));
  width: calc(290 * var(--unit));
  pointer-events: none;
}

.seat.coral { --x: 330; --y: 120 }
.seat.honey { --x: 507; --y: 427 }
.seat.sky { --x: 153; --y: 427 }

/* The canvas is clipped to a disk, so that its empty corners leave room to scroll on a phone. */
.bench { position: relative; pointer-events: none; filter: drop-shadow(0 10px 9px rgb(70 30 10 / 0.22)) }
.bench canvas { display: block; width: 100%; clip-path: circle(); pointer-events: auto; touch-action: none; cursor: move }
.bench.offering canvas { cursor: grab }
.bench.held, .bench.held canvas { cursor: grabbing }
.bench:focus-visible { border-radius: 50%; outline: 2px dashed var(--putty-text); outline-offset: -2.5rem }

.cue { position: absolute; inset: 0; overflow: visible; fill: white; stroke: #3a2430; stroke-width: 4; stroke-linejoin: round; paint-order: stroke }
.cue text { font: 700 14px var(--font-heading); text-anchor: middle; dominant-baseline: middle }

.circle > svg { position: absolute; inset: 0; width: 100%; overflow: visible }

.arrow { color: var(--putty); transition: scale 0.35s, color 0.35s, opacity 0.35s }
.arrow.backward { scale: -1 1 }
.arrow .shaft { fill: none; stroke: currentColor; stroke-linecap: round }
.arrow .head { fill: currentColor; stroke: currentColor; stroke-width: 6; stroke-linejoin: round }
.arrow.unsure { opacity: 0.45 }
.arrow.unsure .shaft { stroke-dasharray: 0 17 }
.arrow.blank { color: var(--muted-foreground) }
.arrow.blank .head { display: none }

.score, .verdict {
  position: absolute;
  left: calc(var(--x) * var(--unit));
  top: calc(var(--y) * var(--unit));
  display: grid;
  justify-items: center;
  margin: 0;
  translate: -50% -50%;
  font-size: max(11px, 14 * var(--unit));
  font-variant-numeric: tabular-nums;
  line-height: 1.25;
  text-align: center;
  pointer-events: none;
}

.score { white-space: nowrap }
.score.after-coral { --x: 578; --y: 180 }
.score.after-honey { --x: 330; --y: 578 }
.score.after-sky { --x: 82; --y: 180 }
.score strong { color: var(--putty-text); font: 800 2.1em / 1.1 var(--font-heading) }
.score.unsure strong { color: var(--muted-foreground) }
.score span { font-weight: 600 }
.score small, .verdict small { color: var(--muted-foreground); font-size: 0.92em }

/* Two slabs all but meet, so the verdict stands in the gap above them, with its foot at --y. */
.verdict { --x: 330; --y: 332; gap: 0.3em; translate: -50% -100%; white-space: nowrap }
.verdict h2 { margin: 0; font-size: 1.55em; font-weight: 800; line-height: 1.1; white-space: nowrap }
.verdict progress { width: calc(110 * var(--unit)); height: 4px }

.odds {
  position: absolute;
  top: 85%;
  left: 50%;
  display: grid;
  grid-template-columns: repeat(3, 1fr);
  gap: 0.15em 0.25em;
  width: calc(200 * var(--unit));
  translate: -50%;
  font-size: max(11px, 13 * var(--unit));
  font-variant-numeric: tabular-nums;
}

/* These leave room for a slab that stands on its edge. */
:is(.honey, .sky) > .odds { top: 96% }

.odds h3 { grid-column: 1 / -1; justify-self: center; margin: 0; color: var(--putty-text); font-size: 1.1em; font-weight: 800; text-align: center; white-space: nowrap }
.odds h3 small { color: var(--muted-foreground); font-size: 0.85em; font-weight: 400 }

/* Each button fills from the left, as a bar would. */
.odds button {
  display: flex;
  flex-wrap: wrap;
  align-items: baseline;
  justify-content: center;
  gap: 0 0.5em;
  padding: 0.25em 0;
  border-radius: 0.6em;
  background: linear-gradient(to right, color-mix(in srgb, var(--putty) 38%, transparent) var(--share), transparent 0) color-mix(in srgb, var(--putty) 10%, var(--paper));
  box-shadow: inset 0 0 0 1px color-mix(in srgb, var(--putty) 55%, transparent);
  font-size: 1em;
  pointer-events: auto;
  touch-action: manipulation;
  cursor: pointer;
}

.odds button:hover { box-shadow: inset 0 0 0 2px var(--putty) }
.odds button:active { scale: 1.04 0.92 }
.odds b { color: var(--putty-text); font-size: 1.3em; font-weight: 800 }

/* A large die reaches the words around it, so they lie over the dice, on patches of the paper. On a
   phone the words nearly touch, so the patches are close-cut and the odds are uppermost. */
.score, .verdict { z-index: 1 }
.odds { z-index: 2 }
.score > *, .verdict > *, .odds h3 { position: relative }

:is(.score > *, .verdict h2, .verdict small, .odds, .odds h3)::before {
  content: "";
  position: absolute;
  inset: -0.12em calc(-4 * var(--unit));
  z-index: -1;
  border-radius: 3px;
  background: var(--paper);
  box-shadow: 0 0 2px var(--paper);
}

.circle .odds::before { inset: 1.5em 0 0; box-shadow: none }
.tools p span { background: var(--paper); box-shadow: 0 0 0 2px var(--paper); box-decoration-break: clone }

/* The top of the tray's canvas is clear, so it can tuck under the text above. */
.tray { position: relative; margin-top: -6% }
.tray canvas { display: block; width: 100%; touch-action: pan-y; cursor: grab }
.tray.held canvas { cursor: grabbing }

.tag {
  position: absolute;
  min-width: 1.7em;
  padding: 0.1em 0.45em;
  border-radius: 1em;
  background: #fffaf0;
  box-shadow: 0 0 0 2px var(--putty), 0 2px 6px rgb(0 0 0 / 0.4);
  color: #33222a;
  font: 800 1.05rem / 1.45 var(--font-heading);
  text-align: center;
  translate: -50% -50%;
  pointer-events: none;
  animation: pop 0.3s cubic-bezier(0.3, 1.8, 0.6, 1);
}

.tag.cocked { font-size: 0.8rem }

@keyframes pop { from { scale: 0 } }

.own-throws { display: grid; grid-template-columns: 1fr auto 1fr; align-items: center; column-gap: 0.5rem; margin-bottom: 0.25rem }
.own-throws button { justify-self: end }
.own-throws h2 { grid-column: 2; margin: 0; color: var(--muted-foreground); font-size: 0.75rem; letter-spacing: 0.06em; text-transform: uppercase }

.results { text-align: center; font-variant-numeric: tabular-nums }
.results ul { display: grid; grid-template-columns: repeat(3, 1fr); margin: 0; padding: 0; list-style: none }
.results li { display: grid; margin: 0 }
.results b { color: var(--putty-text) }
.results small, .results p { min-height: 1.5em; margin: 0; color: var(--muted-foreground) }
.results .reason { color: var(--foreground) }

.puzzles, .shelf { grid-column: 1 / -1 }
:is(.puzzles, .shelf) > h2 { margin: 0 0 0.5rem; font-size: 1.15rem; font-weight: 800 }
:is(.puzzles, .shelf) > h2 small { margin-left: 0.4em; color: var(--muted-foreground); font-size: 0.85rem; font-weight: 400 }

.puzzles ul {
  display: grid;
  grid-template-columns: repeat(auto-fit, minmax(10.5rem, 1fr));
  gap: 0.75rem;
  margin: 0;
  padding: 0;
  list-style: none;
}

.puzzles li { margin: 0; padding: 0.7rem 0.9rem; border-radius: 1rem; background: var(--tile); transition: background 0.5s }
.puzzles li.solved { background: light-dark(#d9eedb, #1f3a30) }
.puzzles h3 { display: flex; align-items: center; gap: 0.4em; margin: 0; font-size: 0.95rem; font-weight: 800 }
.puzzles .solved h3 { color: light-dark(#1c6a3f, #8fdcae) }
.puzzles p { margin: 0.2rem 0 }
.puzzles button { margin: 0.15rem 0 0.3rem }
.puzzles details { margin: 0; padding: 0; border: 0; color: var(--muted-foreground) }
.puzzles summary { justify-content: start; width: fit-content; padding: 0; font-weight: 400 }

.shelf { margin-top: 0.75rem }
.shelf > form { align-items: center; gap: 0.35rem 0.5rem; max-width: 40rem }
.shelf > form label { flex: none }
.shelf > form input { flex: 1; width: auto; min-width: 0 }
.shelf > p { margin: 0.5rem 0 0 }
.refusal { color: light-dark(#b3261e, #ff998b); font-weight: 600 }
.shelf, .toast, dialog { overflow-wrap: anywhere }

.shelf > ul {
  display: grid;
  grid-template-columns: repeat(auto-fill, minmax(min(17.5rem, 100%), 1fr));
  gap: 0.75rem;
  margin: 0.75rem 0 0;
  padding: 0;
  list-style: none;
}

.shelf > ul > li { position: relative; display: flex; flex-direction: column; gap: 0.25rem; margin: 0; padding: 0.7rem 0.9rem; border-radius: 1rem; background: var(--tile) }
.shelf li > * { margin: 0 }
.shelf h3 { font-size: 0.95rem; font-weight: 800; white-space: pre-wrap }
.shelf canvas { align-self: center; width: min(100%, 15.75rem) }
.shelf li > footer { display: flex; flex-wrap: wrap; margin-top: auto; padding-top: 0.25rem }
.shelf li button { padding-inline: 0.5rem }
:is(.shelf, .puzzles) li button:not(.ghost, :hover) { background: var(--paper) }
.figures { min-height: 4lh; font-variant-numeric: tabular-nums }
.figures p { margin: 0 }
.figures .headline { font-weight: 700 }
.brief strong { display: inline-block; min-width: 2.7em; color: var(--putty-text); font-weight: 800 }
.brief.unsure strong { color: var(--muted-foreground) }
.shelf .damaged h3 { display: flex; align-items: center; gap: 0.4em }

/* The mark sits on the card's edge, so that nothing moves when it comes or goes. */
.shelf .current { box-shadow: inset 0 0 0 2px var(--primary) }
.shelf .badge { position: absolute; top: -0.6rem; right: 0.9rem; background: var(--primary); color: var(--primary-foreground) }

.notes {
  grid-column: 1 / -1;
  display: grid;
  grid-template-columns: repeat(auto-fit, minmax(16rem, 1fr));
  gap: 1rem 2.5rem;
  margin-top: 1.25rem;
  color: var(--muted-foreground);
}

.notes p { margin: 0 }
.notes b { color: var(--foreground) }

@media (max-width: 56rem) {
  main { grid-template-columns: minmax(0, 1fr); gap: 1.25rem; max-width: 42rem; padding: 1rem 0.75rem 2rem }
  main > header { margin-bottom: 0 }
  h1 { font-size: 1.6rem }
  .tag, .tag.cocked { font-size: 0.75rem }
  .results { font-size: 0.85rem }
  .shelf { margin-top: 0 }
  .shelf > form label { width: 100% }
}

/* Records in the hundreds don't fit side by side on a phone, so each has a line of its own. */
@media (max-width: 30rem) {
  .own-throws, .results li { display: flex; align-items: center; justify-content: space-between }
  .results ul { display: block }
}

/* Text stops shrinking before the circle does, so a narrow one needs more room in it and under it. */
@container (max-width: 30rem) {
  .circle { --lift: calc(102px - 93 * var(--unit)); margin-bottom: 1.5rem }
  .circle > svg > :nth-child(odd) { translate: 0 -70px }
  .odds { width: calc(164 * var(--unit)) }
  .tools .row { flex-wrap: nowrap; gap: 0 }
  .tools button { padding-inline: 0.5rem; font-size: 0.85rem }
  .odds button { flex-direction: column; align-items: center; line-height: 1.15 }
  .odds span { font-size: 10px }
  .score.after-coral { --x: 566; --y: 140 }
  .score.after-sky { --x: 94; --y: 140 }
  .score.after-honey { --y: 600 }
  .verdict { --y: 312 }
  .verdict h2 { font-size: 1.25em }
}

/* On the narrowest phones the tools do without icons, and the odds make way for the lowest score. */
@container (width < 21rem) {
  .tools button svg { display: none }
  .honey > .odds { margin-left: 0.625rem }
  .sky > .odds { margin-left: -0.625rem }
}

@media (prefers-reduced-motion: reduce) {
  .arrow, .tag { transition: none; animation: none }
}
