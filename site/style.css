@import "stet/look";

@palette { color: #1b566f; gray: warm }

:root {
  --font-heading: "Iowan Old Style", "Palatino Linotype", Palatino, Georgia, "Liberation Serif", serif;
  --paper: #f8f3e8;
  --rule: #ddd2bc;
  --ink: #2b2a2e;
}

/* The frame */

.app {
  display: grid;
  grid-template:
    "header journal" auto
    "stage journal" minmax(0, 1fr)
    "caption journal" auto
    "dock journal" auto
    / minmax(0, 1fr) 23rem;
  height: 100dvh;
  background: var(--paper);
  color: var(--ink);
}

.app > header {
  grid-area: header;
  display: flex;
  align-items: center;
  gap: 0.25rem;
  padding: 0.5rem 1rem;
}

h1 { margin: 0 auto 0 0; font-size: 1.5rem; white-space: nowrap }

/* The stage */

.stage { grid-area: stage; position: relative; overflow: hidden; background: #a9d3e6 }
.stage canvas { position: absolute; inset: 0; width: 100%; height: 100%; touch-action: none }
.stage canvas:focus-visible { outline-offset: -3px }

.caption {
  grid-area: caption;
  margin: 0;
  padding: 0.4rem 1rem;
  background: #16465c;
  color: #f2f7f6;
  text-align: center;
}

/* The dock */

.dock { grid-area: dock; display: flex; flex-wrap: wrap; align-items: center; gap: 0.5rem 1rem; padding: 0.5rem 1rem }
.dock .row { --gap: 0.4rem; flex-wrap: nowrap }
.calendar { margin-left: auto }
.tools { display: flex; gap: 0.25rem }

.tool {
  display: grid;
  justify-items: center;
  gap: 0.15rem;
  width: 4.25rem;
  padding: 0.4rem 0 0.25rem;
  border: 2px solid transparent;
  border-radius: 0.6rem;
  font-size: 0.8rem;
}

.tool svg { width: 1.75rem; height: 1.75rem }
.tool:hover { background: #efe7d5 }
.tool[aria-pressed="true"] { border-color: var(--primary); background: #fff; font-weight: 600 }
