.day-panel {
  display: grid;
  grid-template-columns: auto 1fr auto;
  gap: 0.25rem 1rem;
  align-items: center;
  padding: 0.35rem 0.6rem;
  border-radius: 8px;
  background: #0c1714;
  color: var(--faded);
  font-size: 0.78rem;
  line-height: 1.25;
}

.memory { display: flex; flex-wrap: wrap; grid-column: 1 / -1; gap: 0 0.7rem }
.memory h2 { color: var(--brass); font: inherit }
.memory strong { color: var(--paper); font-weight: 600 }

p { display: grid; margin: 0 }
p strong { color: var(--brass); font: 1.3rem/1 var(--font-heading) }
.short strong { color: #ff7a6b }

.lamp { min-height: 2.1rem; padding-inline: 0.6rem; background: var(--baize-light) }
.lamp.lit { background: #ffe9a8; box-shadow: 0 0 12px #ffe9a888; color: var(--ink); opacity: 1 }

.day-button { min-height: 1.7rem; padding: 0 0.6rem; background: var(--baize-light); font-size: 0.85rem }
