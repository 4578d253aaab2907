.help { width: min(32rem, 100vw - 2rem) }
h2 { margin-bottom: 1rem; outline: none }
ol, ul { display: grid; gap: 0.5rem }
.help :global(dl.shortcuts) { columns: 2 13rem; display: block }
