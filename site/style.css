@import "stet/look";

@palette { color: #1b566f; gray: warm }

:root {
  --font-heading: "Iowan Old Style", "Palatino Linotype", Palatino, Georgia, "Liberation Serif", serif;
  --paper: #f8f3e8;
  --rule: #ddd2bc;
  --ink: #2b2a2e;
  --highlight-yellow: #ffe278; /* The canvas has the same yellow, in src/scene/highlight.stet. */
}

/* The frame */

.app {
  display: grid;
  grid-template:
    "header journal" auto
    "stage journal" minmax(0, 1fr)
    "caption journal" auto
    "look-back journal" auto
    "dock journal" auto
    / minmax(0, 1fr) 23rem;
  height: 100dvh;
  background: var(--paper);
  color: var(--ink);
}

.app > header {
  grid-area: header;
  display: flex;
  align-items: center;
  gap: 0.25rem;
  padding: 0.5rem 1rem;
}

h1 { margin: 0 auto 0 0; font-size: 1.5rem; white-space: nowrap }

/* The stage */

.stage { grid-area: stage; position: relative; overflow: hidden; background: #a9d3e6 }
.stage canvas { position: absolute; inset: 0; width: 100%; height: 100%; touch-action: none }
.stage canvas:focus-visible { outline-offset: -3px }

.caption {
  grid-area: caption;
  margin: 0;
  padding: 0.4rem 1rem;
  background: #16465c;
  color: #f2f7f6;
  text-align: center;
}

/* Looking back. The sign lies over the stage, so that the slider doesn't move under the pointer. */

.look-back { grid-area: look-back; display: flex; align-items: center; gap: 0.75rem; padding: 0 1rem; border-bottom: 1px solid var(--rule) }
.look-back :is(label, span) { font-weight: 600; white-space: nowrap }
.look-back input { flex: 1; min-width: 0; height: 2.25rem; margin: 0 }

/* With only Now to offer, the thumb is at the start, so the start goes next to "Now". */
.look-back input:disabled { direction: rtl }

.past-sign { position: absolute; inset: 0; display: flex; align-items: start; justify-content: space-between; border: 3px solid var(--highlight-yellow); pointer-events: none }
.past-sign strong { padding: 0.25rem 0.8rem 0.4rem; border-radius: 0 0 0.6rem; background: var(--highlight-yellow); font: 600 1.15rem var(--font-heading) }
.past-sign button { margin: 0.3rem; pointer-events: auto }

/* The dock */

.dock { grid-area: dock; display: flex; flex-wrap: wrap; align-items: center; gap: 0.5rem 1rem; padding: 0.5rem 1rem }
.dock .row { --gap: 0.4rem; flex-wrap: nowrap }
.calendar { margin-left: auto }
.calendar [aria-pressed="true"] { background: var(--highlight-yellow) }
.tools { display: flex; gap: 0.25rem }

.tool {
  display: grid;
  justify-items: center;
  gap: 0.15rem;
  width: 4.25rem;
  padding: 0.4rem 0 0.25rem;
  border: 2px solid transparent;
  border-radius: 0.6rem;
  font-size: 0.8rem;
}

.tool svg { width: 1.75rem; height: 1.75rem }
.tool:where(:enabled):hover { background: #efe7d5 }
.tool[aria-pressed="true"] { border-color: var(--primary); background: #fff; font-weight: 600 }

/* A species' colors and its portrait, in the journal and in the field guide */

.guillemot { --species: #6b4f45; --tint: #e4d3bf }
.kittiwake { --species: #7fa9c4; --tint: #9cc3d9 }
.puffin { --species: #ec7a43; --tint: #f9d3b8 }
.portrait { flex: none; width: 3.25rem; height: 3.25rem; border: 2px solid var(--species); border-radius: 50%; background: var(--tint) }

/* The journal */

.journal {
  grid-area: journal;
  display: flex;
  flex-direction: column;
  gap: 0.75rem;
  min-height: 0;
  padding: 0.75rem 1.1rem 0;
  border-left: 1px solid var(--rule);
}

.journal :is(h2, h3, h4, p, ul, ol, figure) { margin: 0 }
.journal :is(ul, ol) { padding: 0; list-style: none }
.journal > header { display: flex; align-items: baseline; justify-content: space-between }
.journal :is(h2, h3, h4) { font-family: var(--font-heading) }
.journal h2 { font-size: 1.5rem }
.journal h3 { font-size: 1.05rem; line-height: 1.2 }
.journal small, .chart figcaption { color: var(--muted-foreground); font-size: 0.8rem }

.journal [role="tabpanel"] { display: flex; flex: 1; flex-direction: column; gap: 0.75rem; min-height: 0; margin: 0; padding: 0 0 1rem; overflow-y: auto }
.journal [role="tablist"] { flex: none }

/* A short window would leave no room for a card's name, so there the journal scrolls too. */
@media (width > 60rem) {
  .journal { overflow-y: auto }
  .journal [role="tabpanel"] { min-height: 5rem }
}

/* The journal's counts */

.counts { display: grid; gap: 0.5rem }
.counts li { display: flex; align-items: center; gap: 0.75rem; margin: 0 }
.nesting { margin-left: auto; font: 600 1.75rem var(--font-heading) }
.prospects { display: flex; gap: 0.6rem; font-size: 0.8rem; font-weight: 600 }
.room { color: #2f6b2a }
.room.full { color: var(--muted-foreground) }
.offshore { color: #a8431a }

/* The journal's diary */

.chart svg { display: block; width: 100%; height: 4.25rem; border-bottom: 1px solid var(--rule) }
.bar { fill: var(--species) }
.diary li { display: grid; grid-template-columns: 4.25rem 1fr; margin: 0; padding: 0.6rem 0; border-top: 1px solid var(--rule) }
.diary li:first-child { border-top: 0 }
.diary b { font-family: var(--font-heading) }

/* The journal's tables of families and neighborhoods */

.families, .neighborhoods { flex: none; --background: var(--paper); --row-background: var(--paper) }
.families { max-height: 24rem }
.neighborhoods { max-height: 14rem }
.neighborhoods :is(th, td) { padding: 0.3rem 0.25rem; font-size: 0.8rem }
.neighborhoods :is(th, td):first-child { padding-left: 0 }
.neighborhoods :is(th, td):last-child { padding-right: 0 }
.swatch { display: inline-block; width: 0.8rem; height: 0.8rem; margin-right: 0.4rem; border: 1px solid #2b2420; border-radius: 3px }

/* A pair's card */

.pair { display: flex; flex: 1 0 auto; flex-direction: column; gap: 0.4rem }
.pair > header { position: sticky; top: 0; z-index: 1; display: flex; align-items: center; gap: 0.75rem; background: var(--paper) }
.pair > header button { margin-left: auto }
.pair h3 { font-size: 1.25rem }
.pair .diary li { padding: 0.3rem 0 }
.situation { font-weight: 600 }

/* The family tree */

.family-tree { max-height: 24rem }

/* Years that don't fit beside a name go under it. */
.family-tree .tree-row { min-height: max-content }
.family-tree .tree-text { flex-wrap: wrap; row-gap: 0 }
.family-tree :is(.tree-label, .tree-detail) { flex-basis: auto; white-space: normal; overflow-wrap: anywhere }

/* The tree scrolls to the pair that's picked. If it takes just the room that's left, the card stays put. */
@media (width > 60rem) {
  .family-tree { flex: 1 0 auto; height: 7rem; max-height: none }
}

/* The journal's challenges */

.challenges { display: grid; gap: 0.8rem }
.challenges li { display: grid; gap: 0.1rem; margin: 0 }
.challenges h4 { font-size: 1rem }
.challenges progress { width: 100% }
.met h4::after { content: " ✓"; color: #2f6b2a }

/* Dialogs */

dialog h2 { font-family: var(--font-heading); font-size: 1.4rem }

/* New stack */

/* Only the stacks scroll, so the warning is always above them, and they're never where the header's button was. */
.new-stack { width: 44rem; max-width: calc(100vw - 2rem) }
.new-stack[open] { display: grid; grid-template: "title" auto "warning" auto "choices" minmax(0, 1fr) "keep" auto / minmax(0, 1fr) }
.new-stack > h2 { grid-area: title }
.new-stack > p { grid-area: warning }
.new-stack > footer { grid-area: keep; margin-top: 1.25rem }

/* Toasts float above a dialog, and on a short screen they'd cover the warning. */
.app:has(.new-stack) .toasts { visibility: hidden }

/* The padding leaves room for the focus ring. */
.choices { grid-area: choices; display: grid; grid-template-columns: repeat(auto-fit, minmax(8rem, 1fr)); grid-auto-rows: max-content; gap: 0.75rem; margin: -0.25rem -0.25rem 0; padding: 0.25rem; overflow-y: auto }
.choice { display: grid; align-content: start; gap: 0.25rem; height: auto; padding: 0.5rem; border: 2px solid var(--rule); border-radius: 0.75rem; text-align: left; white-space: normal }
.choice:hover { border-color: var(--primary) }
.choice svg { width: 100%; height: auto; border-radius: 0.4rem; background: #bfdfea }
.water { fill: #3c8ba0 }
.tile-rock { fill: #c19872 }
.tile-ledge { fill: #8a6f5f }
.tile-crack { fill: #554b56 }
.tile-turf { fill: #6aa244 }

@media (max-width: 32rem), (max-height: 30rem) {
  .new-stack { padding: 1rem }
  .choices { grid-template-columns: repeat(auto-fit, minmax(13rem, 1fr)); gap: 0.5rem }
  .choice { grid-template: auto 1fr / 4.5rem 1fr; gap: 0 0.5rem }
  .choice svg { grid-row: span 2 }
}

@media (max-height: 26rem) {
  .new-stack[open] { grid-template: "title keep" auto "warning warning" auto "choices choices" minmax(0, 1fr) / minmax(0, 1fr) auto; gap: 0.25rem 0.5rem; padding-block: 0.5rem }
  .new-stack > :is(h2, p, footer) { align-self: center; margin: 0 }
  .choices { margin-top: 0 }
}

/* The field guide */

.field-guide { width: 54rem; max-width: calc(100vw - 2rem) }
.field-guide > header { display: flex; flex-direction: row; align-items: center; justify-content: space-between }
.field-guide h3 { margin: 0 0 0.25rem; font: 600 1.1rem var(--font-heading) }
.field-guide section ul { margin: 0 0 0.75rem; padding-left: 1.1rem }
.field-guide .columns { --column-width: 14rem }
.species { display: grid; grid-template-columns: repeat(auto-fit, minmax(13rem, 1fr)); gap: 1rem; margin-block: 1rem; padding: 0; list-style: none }
.species li { display: grid; grid-template: auto 1fr / auto 1fr; column-gap: 0.75rem; margin: 0 }
.species .portrait { grid-row: span 2 }
.species p { margin: 0 }

/* Narrower windows. These come last, since they override the frame, the dock and the journal. */

/* The caption may take two lines here. It always has room for them, or the cliff would jump under the pointer. */
@media (max-width: 75rem) {
  .caption { min-height: 3.3rem; align-content: center; line-height: 1.2rem }
  .dock { column-gap: 0.25rem; padding-inline: 0.5rem }
  .tools { gap: 0 }
  .tool { width: 3.4rem }
}

@media (max-width: 46rem), (60rem < width <= 68rem) {
  .app > header .label { position: absolute; width: 1px; height: 1px; overflow: hidden; clip-path: inset(50%) }
}

/* On a narrow screen the journal goes under the stage, and the page scrolls. */
@media (max-width: 60rem) {
  .app {
    grid-template: "header" auto "stage" min(84vw, 66dvh) "caption" auto "look-back" auto "dock" auto "journal" auto / minmax(0, 1fr);
    height: auto;
    min-height: 100dvh;
    align-content: start;
  }

  .journal { border-top: 1px solid var(--rule); border-left: 0 }
}

@media (max-width: 40rem) {
  h1 { font-size: 1.2rem }
  .app > header { gap: 0; padding-right: 0.25rem }
  .app > header button { padding-inline: 0.55rem }
  .caption { font-size: 0.85rem }
  .past-sign strong { padding: 0.1rem 0.5rem 0.25rem; font-size: 0.95rem }
  .dock { gap: 0.4rem 0 }
  .dock .history { --gap: 0 }
  .tools { flex: 1 0 100% }
  .tool { flex: 1; width: auto }
}
