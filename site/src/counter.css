.masthead { display: grid; grid-template-columns: 1fr auto auto; gap: 0 0.2rem; align-items: center; margin: 0 }
h1 { color: var(--brass); font-size: 1.4rem }
.unsaved { grid-column: 1 / -1; margin: 0; color: #ff9a8d; font-size: 0.8rem; font-weight: 600 }
.sales-book { grid-column: 1 / 3 }
.masthead > :global(.icon) { grid-area: 1 / 3 / 3 }

/* The height allows for the longest speech, so that nothing below it jumps. */
.customer-panel {
  display: grid;
  grid-template-columns: 5.25rem 1fr;
  gap: 0.8rem;
  align-items: center;
  min-height: 9.2rem;
}

.bubble {
  position: relative;
  padding: 0.7rem 0.9rem;
  border-radius: 10px;
  background: var(--paper);
  color: var(--ink);
}

.bubble::before {
  content: "";
  position: absolute;
  top: calc(50% - 6px);
  left: -6px;
  width: 12px;
  height: 12px;
  background: var(--paper);
  rotate: 45deg;
}

.bubble h2 { display: flex; justify-content: space-between }
.bubble small { color: inherit; font: inherit }
.bubble p { margin: 0.2rem 0 0; font: 1.02rem/1.28 var(--font-heading) }
.bubble strong { color: var(--red-ink) }

.refusals ol { margin: 0; padding: 0; list-style: none }
.refusals li { margin: 0 }

.refusals button {
  display: grid;
  grid-template-columns: 1.2rem 42px 1fr;
  gap: 0.6rem;
  width: 100%;
  padding: 3px;
  border-radius: 6px;
  text-align: start;
}

.refusals button:hover { background: var(--baize-light) }
.number { color: var(--faded); text-align: center }
.words { font: italic 1rem var(--font-heading) }

@media (max-height: 820px) and (orientation: landscape) {
  h1 { font-size: 1.3rem }
  .customer-panel { grid-template-columns: 3.8rem 1fr; min-height: 6.1rem }
  .bubble { padding: 0.4rem 0.7rem }
  .bubble p { margin-top: 0.1rem; font-size: 0.92rem; line-height: 1.18 }
  .refusals button { padding-block: 1px }
}

@media (max-aspect-ratio: 1 / 1), (max-width: 600px) {
  h1 { font-size: 1.3rem }
  .customer-panel { grid-template-columns: 4rem 1fr; min-height: 6.6rem }
  .bubble { padding: 0.5rem 0.7rem }
  .bubble p { font-size: 0.95rem; line-height: 1.2 }
}

@media (max-width: 600px) {
  .customer-panel:has(+ :global(.day-panel)) { min-height: 5.5rem }
}
