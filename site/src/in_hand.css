.in-hand { display: grid; grid-template-columns: 8.5rem 1fr; gap: 0.9rem; align-items: center }
.ticket { display: grid; gap: 0.3rem }
h2 { font-size: 1.15rem }
.place { margin: 0; color: var(--faded); font-variant-numeric: tabular-nums }
button, .prompt { min-height: 2.4rem; margin: 0.3rem 0 0 }

.prompt {
  display: grid;
  place-items: center;
  border: 1px dashed var(--brass);
  border-radius: var(--radius);
  color: var(--brass);
}

@media (max-height: 820px) and (orientation: landscape) {
  .in-hand { grid-template-columns: 6.2rem 1fr }
  .ticket { gap: 0.1rem }
  h2 { font-size: 1.05rem }
  button, .prompt { min-height: 2rem; margin-top: 0.1rem; padding-block: 0 }
}

/* During a day on a phone, this makes room for the gauges. */
@media (max-width: 600px) {
  :global(.day-panel) ~ .in-hand {
    grid-template-columns: 4.2rem 1fr;
    gap: 0.6rem;

    .ticket { grid-template-columns: 1fr 9.5rem; gap: 0.1rem 0.3rem; align-items: center }
    h2 { grid-column: 1 / -1; font-size: 1.05rem }
    .place, .prompt { font-size: 0.85rem }
    button, .prompt { min-height: 2.25rem; margin: 0; padding-block: 0 }
  }
}
