.portrait { width: 100%; border: 2px solid var(--brass); border-radius: 50%; background: #8fb5a6 }
.cheeks { fill: #e0503c; opacity: 0.25 }
.features { fill: none; stroke: #3a2018; stroke-width: 2; stroke-linecap: round }
.open { fill: #fff; stroke-linejoin: round }
