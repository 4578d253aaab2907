@import "stet/look";

@palette { color: #d9a441; gray: warm }

/* Each view has its own sheet beside it. This one has what they share. */
:root {
  --font-heading: "Iowan Old Style", "Palatino Linotype", Georgia, "Liberation Serif", serif;
  --baize: #14241f;
  --baize-light: #27423a;
  --brass: #e2b659;
  --paper: #f7efdc;
  --faded: #a9b8ab;
  --ink: #2a1c18;
  --red-ink: #9c2338;
}

html, body, main.dark { background: var(--baize); color: var(--paper) }

h1, h2 { margin: 0; font-family: var(--font-heading); font-weight: 500; line-height: 1.15 }

.aside { margin: 0; color: var(--faded); font-size: 0.85rem }

.caption {
  color: #7d5a2c;
  font: 600 0.72rem var(--font-sans);
  letter-spacing: 0.08em;
  text-transform: uppercase;
}

button.small { background: var(--baize-light) }
button.small:hover { background: #34574c }

dialog { background: var(--paper); color: var(--ink) }
dialog::backdrop { background: #0b061288; backdrop-filter: none }
dialog h2 { font-size: 1.6rem }

/* This shows while the shoes are being made and shelved. */
body:empty::before {
  content: "Shelving ten thousand pairs…";
  display: grid;
  place-items: center;
  height: 100dvh;
  color: var(--brass);
  font: italic 1.5rem var(--font-heading);
}
