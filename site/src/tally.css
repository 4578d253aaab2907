.tally { display: grid; grid-template-columns: 1fr auto; gap: 0.5rem; align-items: center }
p { margin: 0 }
strong { color: var(--brass); font: 1.5rem/1 var(--font-heading) }
label { grid-column: 1 / -1; color: var(--faded); font-weight: 400 }

@media (max-height: 820px) and (orientation: landscape) {
  .tally { gap: 0.25rem 0.5rem }
}
