.gauges { display: grid; gap: 3px }
.aside { margin-top: 0.2rem; font-size: 0.78rem }

.gauge {
  display: grid;
  grid-template-columns: 4rem 2.7rem 1fr 2.8rem;
  gap: 0.35rem;
  align-items: center;
  color: var(--faded);
  font-size: 0.78rem;
}

button { min-height: 1.55rem; padding-block: 0 }
.gauge.mapped button { background: var(--brass); color: var(--ink) }
.low { text-align: end }

.scale { display: grid; grid-template-columns: repeat(10, 1fr); gap: 2px }

.scale span {
  display: grid;
  place-items: center;
  height: 1rem;
  border-radius: 2px;
  transition: box-shadow 0.4s;
}

.ruled-out { box-shadow: inset 0 0 0 1rem #1c2f29eb }
.held::after { content: ""; width: 9px; height: 9px; border-radius: 50%; background: var(--baize) }
.held.ruled-out::after { background: #ff7a6b }

/* A high-contrast theme would drop every background and shadow. So there a step that's left is
   solid and one that's ruled out is hollow, in the theme's own two colors. */
@media (forced-colors: active) {
  .scale span { forced-color-adjust: none; border: 1px solid CanvasText; transition: none }
  .scale span:not(.ruled-out) { box-shadow: inset 0 1rem CanvasText }
  .ruled-out { box-shadow: inset 0 1rem Canvas }
  .held::after { background: Canvas }
  .held.ruled-out::after { background: CanvasText }

  /* A strip of each step's own color is left, as the key to the map. */
  .mapped .scale span:not(.ruled-out) { box-shadow: inset 0 calc(1rem - 4px) CanvasText }
}

@media (max-height: 820px) and (orientation: landscape) {
  .gauges { gap: 2px }
  .aside { margin-top: 0 }
  button { min-height: 1.35rem; line-height: 1.2 }
}

/* During a day on a phone, they go two abreast, each with its words under the ends of its scale. */
@media (max-width: 600px) {
  :global(.day-panel) ~ .gauges {
    grid-template-columns: 1fr 1fr;
    gap: 4px 0.6rem;

    .aside { grid-column: 1 / -1 }
    .gauge { grid-template-columns: 3.3rem 1fr auto; gap: 0 0.25rem; font-size: 0.72rem; line-height: 1.2 }
    button { grid-row: 1 / 3; align-self: stretch; padding-inline: 0 }
    .scale { grid-area: 1 / 2 / 2 / 4; gap: 1px }
    .low { text-align: start }
    .held::after { width: 7px; height: 7px }
  }
}
