@import "stet/look";

@palette { color: #d9a441; gray: warm }

:root {
  --font-heading: "Iowan Old Style", "Palatino Linotype", Palatino, Georgia, "Liberation Serif", serif;
  --baize: #14241f;
  --baize-light: #1f352e;
  --brass: #e2b659;
  --paper: #f7efdc;
  --faded: #a9b8ab;
  --ink: #2a1c18;
}

body { background: var(--baize); color: var(--paper) }

.shop {
  display: grid;
  grid-template-columns: minmax(0, 1fr) 23rem;
  height: 100dvh;
  background: var(--baize);
  color: var(--paper);
}

/* The wall is set in a wooden case. */
.cabinet {
  min-height: 0;
  padding: 10px;
  background: linear-gradient(#5a371f, #3d2414);
  box-shadow: inset 0 0 0 1px #0008, inset 0 0 0 3px #ffffff12;
}

#wall { display: block; width: 100%; height: 100%; cursor: pointer; touch-action: none }

.counter { padding: 1rem 1.25rem }
.counter h1 { color: var(--brass); font-size: 1.45rem; font-weight: 500 }

.showcase { display: block; border-radius: 6px }

.in-hand { display: grid; grid-template-columns: 8.5rem 1fr; gap: 0.9rem; align-items: center }
.in-hand .showcase { width: 100% }
.ticket h2 { font-size: 1.2rem; font-weight: 500; line-height: 1.15 }
.place { color: var(--faded); font-variant-numeric: tabular-nums }
