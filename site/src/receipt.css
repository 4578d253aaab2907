.receipt { width: min(24rem, 100vw - 2rem); text-align: center }
.receipt > :global(.showcase) { width: min(100%, 36dvh); margin-inline: auto }
footer { justify-content: center }

h2 { margin-bottom: 0.5rem; outline: none }

.stamp {
  position: absolute;
  top: 1.5rem;
  right: 1.2rem;
  padding: 0.1rem 0.7rem;
  border: 3px double;
  border-radius: 6px;
  background: var(--paper);
  color: var(--red-ink);
  font: 700 1.5rem var(--font-heading);
  letter-spacing: 0.1em;
  text-transform: uppercase;
  rotate: 12deg;
}

@media (prefers-reduced-motion: no-preference) {
  .stamp { animation: stamp 0.3s 0.2s ease-in backwards }
}

@keyframes stamp { from { opacity: 0; scale: 1.8 } }

.thanks { display: grid; grid-template-columns: 4rem 1fr; gap: 0.8rem; align-items: center }
.thanks p { margin: 0; font: italic 1.05rem/1.3 var(--font-heading); text-align: start }

.rating p { margin: 0 }
.stars { color: #c98a14; font-size: 1.8rem; line-height: 1.1; letter-spacing: 0.1em }

.compared { display: grid; grid-template-columns: 1fr 1fr; gap: 0.8rem }
figure { display: grid; gap: 0.2rem; align-content: start; margin: 0 }

.earlier { display: flex; flex-wrap: wrap; gap: 4px; justify-content: center }
.earlier h3 { width: 100% }
.earlier :global(.showcase) { width: 14% }

@media (max-height: 450px) {
  .receipt > :global(.showcase) { width: 22dvh }
  .earlier { display: none }
}
