@import "stet/look";

@palette { color: #1b566f; gray: warm }

:root {
  --font-heading: "Iowan Old Style", "Palatino Linotype", Palatino, Georgia, "Liberation Serif", serif;
  --paper: #f8f3e8;
  --rule: #ddd2bc;
  --ink: #2b2a2e;
}

/* The frame */

.app {
  display: grid;
  grid-template: "header journal" auto "stage journal" minmax(0, 1fr) "dock journal" auto / minmax(0, 1fr) 23rem;
  height: 100dvh;
  background: var(--paper);
  color: var(--ink);
}

.app > header {
  grid-area: header;
  display: flex;
  align-items: center;
  gap: 0.25rem;
  padding: 0.5rem 1rem;
}

h1 { margin: 0 auto 0 0; font-size: 1.5rem; white-space: nowrap }

/* The stage */

.stage { grid-area: stage; position: relative; overflow: hidden; background: #a9d3e6 }
.stage canvas { position: absolute; inset: 0; width: 100%; height: 100%; touch-action: none }
