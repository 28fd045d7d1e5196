.stack { --gap: .5rem }
h2 { margin: 0; font-size: 1.0625rem }
.condition { display: grid; grid-template-columns: 1fr auto; align-items: center; gap: .25rem; padding: .5rem .5rem .75rem .875rem; border-radius: var(--radius); background: var(--muted) }
.condition > button { grid-area: 1 / 2 }
.condition > .alert { grid-column: 1 / -1; margin: 0 0 .25rem; overflow-wrap: anywhere }
.test { grid-column: 1 / -1; display: flex; flex-wrap: wrap; align-items: baseline; gap: .375rem .875rem }
.test input:not([type=checkbox]) { width: 7.5rem }
.test small { flex-basis: 100% }
.test label { font-weight: 400 }
