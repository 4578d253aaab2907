.shop { display: grid; grid-template-columns: minmax(0, 1fr) 23rem; height: 100dvh }

/* The wall is set in a wooden case. */
.cabinet {
  min-height: 0;
  padding: 10px;
  background: linear-gradient(#5a371f, #3d2414);
  box-shadow: inset 0 0 0 1px #0008, inset 0 0 0 3px #ffffff12;
}

.counter {
  display: flex;
  flex-direction: column;
  gap: 0.9rem;
  padding: 0.9rem 1.25rem;
  overflow-y: auto;
}

.counter > :global(*) { flex-shrink: 0 }

/* In a low window, each part of the counter tightens so that the latest refusals are in view. */
@media (max-height: 820px) and (orientation: landscape) {
  .counter { gap: 0.4rem; padding: 0.35rem 0.9rem }
}

/* In an upright window, the wall goes between the customer and the rest of the counter. */
@media (max-aspect-ratio: 1 / 1), (max-width: 600px) {
  .shop { display: flex; flex-direction: column; gap: 0.6rem; height: auto; padding-block: 0.5rem }
  .counter { display: contents }
  .counter > :global(*) { order: 2; width: min(100% - 1.5rem, 36rem); margin-inline: auto }
  .counter > :global(:is(.masthead, .customer-panel, .day-panel)) { order: 0 }
  .cabinet { order: 1; height: min(105vw, 56svh); padding: 5px }
  .shop:has(:global(.day-panel)) .cabinet { height: min(105vw, 46svh) }
}

/* During a day on a phone, the parts tighten so that all six gauges are in view. */
@media (max-width: 600px) {
  .shop:has(:global(.day-panel)) { gap: 0.3rem; padding-top: 0.25rem }
}
