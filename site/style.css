@import "stet/look";

@palette { color: #d9a441; gray: warm }

:root {
  --font-heading: "Iowan Old Style", "Palatino Linotype", Palatino, Georgia, "Liberation Serif", serif;
  --baize: #14241f;
  --baize-light: #1f352e;
  --brass: #e2b659;
  --paper: #f7efdc;
  --faded: #a9b8ab;
  --ink: #2a1c18;
}

html, body { background: var(--baize); color: var(--paper) }

.shop {
  display: grid;
  grid-template-columns: minmax(0, 1fr) 23rem;
  height: 100dvh;
  background: var(--baize);
  color: var(--paper);
}

/* The wall is set in a wooden case. */
.cabinet {
  min-height: 0;
  padding: 10px;
  background: linear-gradient(#5a371f, #3d2414);
  box-shadow: inset 0 0 0 1px #0008, inset 0 0 0 3px #ffffff12;
}

#wall { display: block; width: 100%; height: 100%; cursor: pointer; touch-action: none }

.counter {
  display: flex;
  flex-direction: column;
  gap: 1rem;
  padding: 0.9rem 1.25rem;
  overflow-y: auto;
}

.counter h1 { color: var(--brass); font-size: 1.45rem; font-weight: 500 }

.showcase { display: block; border-radius: 6px }

.in-hand { display: grid; grid-template-columns: 8.5rem 1fr; gap: 0.9rem; align-items: center }
.in-hand .showcase { width: 100% }
.ticket { display: grid; gap: 0.3rem }
.ticket > * { margin: 0 }
.ticket button, .prompt { min-height: 2.4rem; margin-top: 0.3rem }
.prompt { display: grid; place-items: center; border: 1px dashed var(--brass); border-radius: var(--radius); color: var(--brass) }
.ticket h2 { font-family: var(--font-heading); font-size: 1.2rem; font-weight: 500; line-height: 1.15 }
.place { color: var(--faded); font-variant-numeric: tabular-nums }

.bubble { padding: 0.7rem 0.9rem; border-radius: 10px; background: var(--paper); color: var(--ink) }
.bubble h2 { margin: 0; color: #7d5a2c; font-size: 0.72rem; letter-spacing: 0.08em; text-transform: uppercase }
.bubble p { margin: 0.2rem 0 0; font: 1.02rem/1.28 var(--font-heading) }
.bubble strong { color: #9c2338 }

.aside { margin: 0; color: var(--faded); font-size: 0.85rem }

.refusals { flex: 1; min-height: 5rem; overflow-y: auto }
.refusals ol { margin: 0; padding: 0; list-style: none }
.refusals li { margin: 0 }
.refusals button { display: flex; justify-content: start; align-items: center; gap: 0.6rem; width: 100%; padding: 3px; border-radius: 6px }
.refusals button:hover { background: var(--baize-light) }
.refusals .number { width: 1.2rem; color: var(--faded); text-align: center }
.refusals .showcase { width: 42px; border-radius: 4px }
.refusals .words { font: italic 1rem var(--font-heading) }

.tally { display: grid; grid-template-columns: 1fr auto; gap: 0.5rem; align-items: center }
.tally p { margin: 0 }
.tally strong { color: var(--brass); font: 1.5rem/1 var(--font-heading); font-variant-numeric: lining-nums }
.tally label { grid-column: 1 / -1; color: var(--faded); font-weight: 400 }

.gauges { display: grid; gap: 3px }
.gauges .aside { margin-top: 0.2rem; font-size: 0.78rem }

.gauge {
  display: grid;
  grid-template-columns: 4rem 2.7rem 1fr 2.8rem;
  gap: 0.35rem;
  align-items: center;
  color: var(--faded);
  font-size: 0.78rem;
}

.gauge button { min-height: 1.55rem; padding-block: 0 }
.gauge.mapped button { background: var(--brass); color: var(--ink) }
.gauge .low { text-align: end }

.scale { display: grid; grid-template-columns: repeat(10, 1fr); gap: 2px }
.scale span { display: grid; place-items: center; height: 1rem; border-radius: 2px; transition: box-shadow 0.4s }
.scale .ruled-out { box-shadow: inset 0 0 0 1rem #1c2f29eb }
.scale .held::after { content: ""; width: 9px; height: 9px; border-radius: 50%; background: var(--baize); outline: 1px solid #fff }
.scale .held.ruled-out::after { background: #ff7a6b; outline: none }

/* The height allows for the longest speech, so that nothing below it jumps. */
.visitor { display: grid; grid-template-columns: 5.25rem 1fr; gap: 0.8rem; align-items: center; min-height: 9.2rem }

.portrait { width: 100%; border: 2px solid var(--brass); border-radius: 50%; background: #8fb5a6 }
.portrait .cheeks { fill: #e0503c; opacity: 0.25 }
.portrait .features { fill: none; stroke: #3a2018; stroke-width: 2; stroke-linecap: round; stroke-linejoin: round }
.portrait .open { fill: #fff }

.bubble { position: relative }

.bubble::before {
  content: "";
  position: absolute;
  top: calc(50% - 6px);
  left: -6px;
  width: 12px;
  height: 12px;
  background: var(--paper);
  rotate: 45deg;
}

.counter h1 { margin: 0; line-height: 1.15 }

dialog { background: var(--paper); color: var(--ink) }
dialog::backdrop { background: #0b061288; backdrop-filter: none }
dialog h2 { font-family: var(--font-heading); font-size: 1.6rem; font-weight: 500 }

.receipt { width: min(24rem, 100vw - 2rem); text-align: center }
.receipt > .showcase { width: min(100%, 30dvh * 1.2); margin-inline: auto }
.receipt footer { justify-content: center }

.stamp {
  position: absolute;
  top: 1.5rem;
  right: 1.2rem;
  padding: 0.1rem 0.7rem;
  border: 3px double;
  border-radius: 6px;
  background: var(--paper);
  color: #9c2338;
  font: 700 1.5rem var(--font-heading);
  letter-spacing: 0.1em;
  text-transform: uppercase;
  rotate: 12deg;
}

@media (prefers-reduced-motion: no-preference) {
  .stamp { animation: stamp 0.3s 0.2s ease-in backwards }
}

@keyframes stamp { from { opacity: 0; scale: 1.8 } }

.thanks { display: grid; grid-template-columns: 4rem 1fr; gap: 0.8rem; align-items: center; text-align: start }
.thanks p { margin: 0; font: italic 1.05rem/1.3 var(--font-heading) }

.rating p { margin: 0 }
.stars { color: #c98a14; font-size: 1.8rem; line-height: 1.1; letter-spacing: 0.1em }

.earlier { display: flex; flex-wrap: wrap; gap: 4px; justify-content: center }
.earlier h3 { width: 100%; color: #7d5a2c; font-size: 0.72rem; letter-spacing: 0.08em; text-transform: uppercase }
.earlier .showcase { width: 14%; border-radius: 4px }

.masthead { display: flex; align-items: center; justify-content: space-between; margin: 0 }

.help { width: min(32rem, 100vw - 2rem) }
.help h2 { outline: none }
.help ol { display: grid; gap: 0.5rem; margin: 0 }
