.summary { width: min(30rem, 100vw - 1.5rem) }
h2 { margin-bottom: 0.5rem; outline: none }
.summary :global(:is(th, td)) { height: auto; padding: 0.2rem 0.4rem; background: var(--paper) }

.served { display: grid; grid-template-columns: 48px 1fr; gap: 0.6rem; align-items: center; line-height: 1.2 }
.served small { display: block }
em { color: var(--red-ink) }

.totals { display: grid; grid-template-columns: 1fr 1fr; text-align: center }
dd { margin: 0; font: 1.5rem var(--font-heading) }
footer { justify-content: center }
