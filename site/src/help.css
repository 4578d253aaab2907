.help { width: min(32rem, 100vw - 2rem) }
h2 { outline: none }
ol { display: grid; gap: 0.5rem; margin: 0 }
