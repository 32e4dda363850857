@import "stet/look";

@palette { color: #b83560; gray: warm }

:root {
  --font-heading: "Iowan Old Style", "Palatino Linotype", Palatino, Georgia, serif;
  --radius: 0.7rem;
  --wall: #a9d3c9;
  --cream: #fffaf3;
  --crumb: #efe1d1;
  --cocoa: #40221a;
  --soft-cocoa: #7a5d52;
}

main {
  display: grid;
  grid-template-columns: minmax(0, 1fr) 21.5rem;
  height: 100dvh;
  background: var(--cream);
  color: var(--cocoa);
}

/* The stage */

.stage { position: relative; min-height: 0; background: var(--wall); user-select: none }
.stage canvas { position: absolute; width: 100%; height: 100%; touch-action: none }
.stage header { position: absolute; inset: 1.6rem auto auto 2rem; pointer-events: none }

h1 { margin: 0; font: 600 2rem/1.1 var(--font-heading); letter-spacing: -0.02em }
h1 em { font-weight: 400 }

.caption { margin-top: 0.4rem; font: italic 1.2rem var(--font-heading); color: #1f524c }

.stage canvas:focus-visible { outline-offset: -4px }
.using-pipe canvas { cursor: crosshair }
.using-melt canvas { cursor: cell }
.using-poke canvas { cursor: pointer }

.toolbar { position: absolute; inset: 6.6rem auto auto 2rem; pointer-events: none }
.toolbar .segmented { background: #9fc6bd; flex: none; pointer-events: auto }
.toolbar button { color: #173f3a }
.toolbar p { margin: 0.45rem 0 0; color: #1f524c }
.stage:has(canvas:focus-visible) .for-pointer { display: none }
.stage:not(:has(canvas:focus-visible)) .for-keys { display: none }

.strokes { position: absolute; inset: auto 1rem 1rem auto; display: flex; gap: 0.4rem }
.strokes button { background: var(--cream); color: #173f3a }
.strokes button:enabled:hover { background: white }
.strokes button:disabled { opacity: 1; background: #cfe2db; color: #6f8f89 }

/* The panel */

.panel {
  display: flex;
  flex-direction: column;
  gap: 1.1rem;
  padding: 1.1rem 1.5rem;
  overflow-y: auto;
}

.panel section { display: grid; gap: 0.7rem }
.panel header { display: flex; align-items: center; justify-content: space-between }
.panel h2 { margin: 0; font: 600 1.1rem/1.2 var(--font-heading) }
.panel .segmented { display: flex; width: 100% }
.panel .segmented button { flex: 1 }

.recipes { display: grid; grid-template-columns: repeat(3, 1fr); gap: 0.45rem }

.recipes button {
  display: grid;
  place-items: center;
  justify-content: center;
  gap: 0.15rem;
  padding: 0.5rem 0 0.35rem;
  border: 1px solid var(--crumb);
  border-radius: var(--radius);
  background: white;
}

.recipes button:hover { border-color: var(--primary) }
.recipes button[aria-pressed="true"] { border-color: var(--primary); background: #ffe9ee }
.recipes svg { width: 3.5rem; height: 1.5rem }
.recipes path { fill: none; stroke: var(--primary); stroke-width: 2.2; stroke-linecap: round }

.sliders { display: grid; gap: 0.5rem }
.slider { grid-template-columns: auto 1fr; gap: 0.1rem }
.slider input { grid-column: 1 / -1; width: 100% }
.reading { text-align: end; font-weight: 400; color: var(--soft-cocoa) }
.reading, .ledger dd { font-variant-numeric: tabular-nums }

.flavors { display: flex; justify-content: space-between; padding: 0.2rem }

.swatch {
  width: 2.2rem;
  height: 2.2rem;
  border-radius: 50%;
  background-image: radial-gradient(circle at 34% 28%, #fffb, #fff0 38%, #40221a24);
}

.swatch[aria-pressed="true"] { box-shadow: 0 0 0 2px var(--cream), 0 0 0 4px var(--cocoa) }

.gauge { height: 0.4rem; margin-block: 0.3rem 0.5rem; border-radius: 1rem; background: var(--crumb) }
.gauge div { height: 100%; border-radius: inherit; background: var(--soft-cocoa) }
.ledger dl { display: grid; grid-template-columns: repeat(3, 1fr); gap: 0 }
.ledger dl > div { display: block }
.ledger dl > :nth-child(2) { text-align: center }
.ledger dl > :nth-child(3) { text-align: end }
.ledger dt { font-size: 0.78rem; color: var(--soft-cocoa) }

.actions { display: grid; grid-template-columns: 1fr 1fr; gap: 0.45rem; margin-top: auto }
.actions button:not(.primary), .panel .segmented { background: #f4e9dc }
.actions button:not(.primary):hover { background: var(--crumb) }
.actions button[aria-pressed="true"] { box-shadow: inset 0 0 0 1px var(--primary); color: var(--primary) }
.scrape { grid-column: 1 / -1 }
.toasts { --toasts-inset: auto auto 1rem 1rem }

/* Smaller screens

   All of the above is the roomy layout. A screen gets the first row that fits its size in rem.

   Screen                         Panel                        Stage
   Upright, up to 22 wide         below, tight, 6 across       compact, arrows
   Upright, up to 56 wide         below, tight, 6 across       compact
   Sideways, under 40 wide        beside, tight, 3 across      compact, arrows, no hint
   Sideways, up to 44 wide        beside, tight, 6 across      compact, arrows, no hint
   Sideways, up to 56 wide        beside, tight, 6 across      compact
   Any wider, up to 32 high       beside, tight, 6 across      compact
   Any wider, up to 49 high       beside, tight, 6 across      roomy
   Any wider and higher           beside, roomy, 3 across      roomy

   One block below is for the panel, and one for the stage. Each has its special cases inside. */

/* A tight panel has less space and smaller recipes, so that less of it has to be scrolled to. */
@media (width <= 56rem), (height <= 49rem) {
  .panel { gap: 0.7rem }
  .panel section { gap: 0.5rem }
  .recipes { gap: 0.3rem; font-size: 0.78rem }
  .recipes svg { width: 2.6rem }

  /* The recipes go 6 across wherever the panel is wide enough. */
  @media (orientation: portrait), (width >= 40rem) {
    .recipes { grid-template-columns: repeat(6, 1fr) }
  }

  /* Upright, the cake stays in sight, and the panel scrolls below it. */
  @media (orientation: portrait) {
    main { grid-template: min(135vw, 60dvh) minmax(0, 1fr) / minmax(0, 1fr) }
    .panel { padding: 0.7rem 1rem 1rem }
  }

  /* On a small phone held sideways, it gives way, so that the stage is as wide as upright. */
  @media (orientation: landscape) and (width <= 44rem) {
    main { grid-template-columns: minmax(min(20rem, 57%), 1fr) minmax(0, 21.5rem) }
    .panel { padding: 0.7rem }
  }

  /* On the smallest, what's in the panel has to shrink too. */
  @media (orientation: landscape) and (width < 40rem) {
    .panel .segmented button { padding-inline: 0.3rem }
    .ledger dd, .actions button { font-size: 0.85rem }
    .actions { grid-template-columns: 1fr }
  }
}

/* A compact stage has the tools along its foot, and Take back and Put back beside the title. */
@media (width <= 56rem), (height <= 32rem) {
  .stage {
    /* A button with a label is as wide as its words, and this is the room that's left for each. */
    --stroke-button-width: 3.85rem;
    --stroke-gap: 0.3rem;
    --stroke-inset: 0.6rem;
    --room-for-strokes:
      calc(2 * var(--stroke-button-width) + var(--stroke-gap) + var(--stroke-inset));
  }

  /* In a wide font, the title wraps 0.2rem before it gets to Take back. */
  .stage header {
    inset: 0.8rem auto auto 1rem;
    max-width: calc(100% - 1rem - 0.2rem - var(--room-for-strokes));
  }

  h1 { font-size: 1.3rem }
  .caption { margin-top: 0.1rem; font-size: 1rem }

  .toolbar {
    inset: auto 0.8rem 0.6rem;
    display: flex;
    align-items: center;
    justify-content: space-between;
    gap: 0.6rem;
  }

  .toolbar p { margin: 0; font-size: 0.78rem; line-height: 1.2; text-align: end }
  .strokes { inset: var(--stroke-inset) var(--stroke-inset) auto auto; gap: var(--stroke-gap) }

  .strokes button {
    flex-direction: column;
    gap: 0;
    height: 2.75rem;
    padding: 0 0.4rem;
    font-size: 0.72rem;
  }

  .strokes svg { width: 1rem; height: 1rem }

  /* On the narrowest stages, the title leaves room for just the arrows. */
  @media (width <= 22rem), (orientation: landscape) and (width <= 44rem) {
    .stage { --stroke-button-width: 2.75rem }
    .strokes button { width: var(--stroke-button-width); font-size: 0 }
  }

  /* On a small phone held sideways, the hint has no room beside the tools. */
  @media (orientation: landscape) and (width <= 44rem) {
    .toolbar p { display: none }
  }
}
