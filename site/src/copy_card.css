.copy { display: grid; grid-template-columns: repeat(auto-fit, minmax(min(24rem, 100%), 1fr)); gap: 1rem 1.5rem; align-items: start; overflow-wrap: anywhere }
.copy > div { display: grid; gap: 1rem; min-width: 0 }
.copy > .below { grid-column: 1 / -1; gap: 1.5rem }
.stack { --gap: .625rem }
h2 { margin: 0; font-size: 1.0625rem }
dl { display: block; margin: 0; border: 1px solid var(--border); border-radius: var(--radius); background: var(--card) }
dl > div { display: grid; grid-template-columns: minmax(0, 3fr) minmax(0, 2fr); gap: 1rem; padding: .5rem .875rem; break-inside: avoid }
dl > div + div { border-top: 1px solid var(--border) }
.heading > div { grid-template-columns: 5rem minmax(0, 1fr) }
dt, dd { margin: 0 }
dd { white-space: pre-line }
.answers dt { color: var(--foreground) }
