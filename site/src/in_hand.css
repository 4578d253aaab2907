.in-hand { display: grid; grid-template-columns: 8.5rem 1fr; gap: 0.9rem; align-items: center }
.ticket { display: grid; gap: 0.3rem }
h2 { font-size: 1.15rem }
.place { margin: 0; color: var(--faded); font-variant-numeric: tabular-nums }
button, .prompt { min-height: 2.4rem; margin: 0.3rem 0 0 }

.prompt {
  display: grid;
  place-items: center;
  border: 1px dashed var(--brass);
  border-radius: var(--radius);
  color: var(--brass);
}
